// Multiplies out a structure's polynomial.

import ./polynomial { Polynomial }
import ./shapes
import ./structure { Structure }
import ./written_out { WrittenOut, average }

pub fn write_out(structure: Structure, root: Size) -> WrittenOut {
  var written = Map<Size, WrittenOut>()
  for visit in structure.visits(root) {
    part = structure.part(visit.at)
    written[visit.at] = match part.step {
      :listed(terms) => average(Polynomial.of(terms), part.most)
      :unordered => average(shapes.reorderings(part.most), part.most)
      :sum(left, right) => written[left].plus(written[right])
      :product(left, right) => written[left].beside(written[right])
      :nest(outer, inner) => write_out(structure, outer).of(written[inner])
    }

    for at in visit.finished { written.swap_remove(at) }
  }

  written.swap_remove(root) else panic("the root is the last part to be visited")
}
