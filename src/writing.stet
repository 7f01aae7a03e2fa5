// Multiplies out a structure's polynomial.

import ./budget { Budget }
import ./estimates
import ./polynomial { Polynomial }
import ./shapes
import ./structure { Structure }
import ./written_out { WrittenOut, average }

pub fn write_out(structure: Structure, root: Size) -> WrittenOut {
  var budget = Budget.unlimited()
  write_out_within(structure, root, edit budget) catch _ { panic("the budget has no limit") }
}

pub fn write_out_within(structure: Structure, root: Size, edit budget: Budget) -> WrittenOut {
  var written = Map<Size, WrittenOut>()
  for visit in structure.visits(root) {
    part = structure.part(visit.at)
    written[visit.at] = match part.step {
      :listed(terms) => average(Polynomial.of(terms), part.most)
      :unordered => {
        budget.spend(estimates.to_list_reorderings(part.most))
        average(shapes.reorderings(part.most), part.most)
      }
      :sum(left, right) => {
        budget.spend(estimates.to_add(written[left].numerator, written[right].numerator))
        written[left].plus(written[right])
      }
      :product(left, right) => {
        budget.spend(estimates.to_multiply(written[left].numerator, written[right].numerator))
        written[left].beside(written[right])
      }
      :nest(outer, inner) => {
        holder = write_out_within(structure, outer, edit budget)
        budget.spend(estimates.to_nest(holder.numerator, written[inner].numerator))
        holder.of(written[inner])
      }
    }

    for at in visit.finished { written.swap_remove(at) }
  }

  written.swap_remove(root) else panic("the root is the last part to be visited")
}
