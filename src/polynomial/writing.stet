// Multiplies out a structure's polynomial.

part proofs/writing

import big { power }
import ../arithmetic/numbers { falling }
import ../specs/reorderings { reordered_on }
import ../specs/substitution { Point, sum_on, uniform_point }
import ../specs/tree { Tree, more_colors_count_more }
import ../structure/listing { Listing }
import ../structure/shapes
import ../structure/structure { Structure }
import ../work/budget { Budget }
import ../work/estimates
import ./polynomial { sum_at, uniform_sum }
import ./written_out { WrittenOut, average }

pub fn write_out(structure: Structure, root: Size) -> WrittenOut {
  claim identical(written(structure.tree_at(root)), some(result))

  var budget = Budget.unlimited()
  write_out_within(structure, root, edit budget) catch _ { panic("the budget has no limit") }
}

pub fn write_out_within(structure: Structure, root: Size, edit budget: Budget) -> WrittenOut {
  claim if succeeds { identical(written(structure.tree_at(root)), some(result)) }

  var found = Map<Size, WrittenOut>()
  for visit in structure.visits(root) {
    invariant every at, index in found { identical(written(structure.tree_at(at)), some(index)) }

    index = match structure.part(visit.at).step {
      :listed(listing) => write_listed(listing)
      :unordered(size) => {
        budget.spend(estimates.to_list_reorderings(size))
        write_unordered(size)
      }
      :sum(left, right) => {
        budget.spend(estimates.to_add(found[left].numerator, found[right].numerator))
        found[left].plus(found[right])
      }
      :product(left, right) => {
        budget.spend(estimates.to_multiply(found[left].numerator, found[right].numerator))
        found[left].beside(found[right])
      }
      :nest(outer, inner) => {
        // allow(may-not-terminate): The outer part comes earlier in the list.
        holder = write_out_within(structure, outer, edit budget)
        budget.spend(estimates.to_nest(holder.numerator, found[inner].numerator))
        holder.of(found[inner])
      }
    }

    prove identical(written(structure.tree_at(visit.at)), some(index))
    found[visit.at] = index
    for at in visit.finished { found.swap_remove(at) }
  }

  found.swap_remove(root) else panic("the root is the last part to be visited")
}

fn write_listed(listing: Listing) -> WrittenOut { average(listing.tally(), listing.size) }

fn write_unordered(size: Size) -> WrittenOut { average(shapes.reorderings(size), size) }

// The polynomial that writing a structure out gives, however long that would take. It's none if
// that would never return, as for a polynomial with more terms than a Map can hold.
pub spec fn written(tree: Tree) -> WrittenOut? {
  match tree {
    :listed(listing) => listed_if_returns(listing)
    :unordered(size) => unordered_if_returns(size)
    :sum(left, right) => sum_if_returns(try written(left), try written(right))
    :product(left, right) => product_if_returns(try written(left), try written(right))
    :nest(outer, inner) => nest_if_returns(try written(outer), try written(inner))
  }
}

// To a proof, an optional result is none if the call doesn't return.
fn listed_if_returns(listing: Listing) -> WrittenOut? { write_listed(listing) }

fn unordered_if_returns(size: Size) -> WrittenOut? { write_unordered(size) }

fn sum_if_returns(left: WrittenOut, right: WrittenOut) -> WrittenOut? { left.plus(right) }

fn product_if_returns(left: WrittenOut, right: WrittenOut) -> WrittenOut? { left.beside(right) }

fn nest_if_returns(outer: WrittenOut, inner: WrittenOut) -> WrittenOut? { outer.of(inner) }
