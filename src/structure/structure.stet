// A description's parts, laid out for a question to go through.
//
// The parts are in one list, where each comes after those that it's made of, and none comes twice.
// So a part that's used many times is worked out once, and a long chain needs no recursion.

import ../specs/tree { Tree }
import ./description { Description, Fingerprint, parts_of_parts }
import ./listing { Listing }

// A number is the index of an earlier part.
pub type Step =
  | listed(Frozen<Listing>)
  | unordered(Size)
  | sum(Size, Size)
  | product(Size, Size)
  | nest(Size, Size)  // The outer part, and then the inner one

// `fewest` and `most` are the positions in its smallest and largest alternatives.
pub data Part { step: Step, fewest: Size, most: Size }

pub fn Part.can_fill(self, positions: Size) -> Bool { @fewest <= positions <= @most }

// The outer part of a nest isn't an input, since its positions hold something else.
pub fn Part.inputs(self) -> List<Size> {
  match @step {
    :listed(_) | :unordered(_) => []
    :sum(left, right) | :product(left, right) => [left, right]
    :nest(_, inner) => [inner]
  }
}

pub type Structure { parts: List<Part>, pub readonly root: Size }
  claim @root < @parts.size and are_sound(@parts)

pub fn Structure.new(whole: Description) -> Structure {
  claim result.tree().fewest() == whole.fewest and result.tree().positions() == whole.most
  claim if whole.has_distinct_fingerprints() { result.tree() == whole.tree() }

  var parts = List<Part>(), known = Known(), pending: List<Description> = [whole]
  while pending.pop() is some(next) {
    invariant are_sound(parts) and are_known(known, parts, whole)
    invariant every waiting in pending { whole.has(waiting) }

    if known.has(next.fingerprint) { continue }

    step: Step = match next.join.value {
      :listed(listing) => :listed(listing)
      :unordered(size) => :unordered(size)
      :sum(left, right) | :product(left, right) | :nest(left, right) => {
        proof parts_of_parts(whole, next, left)
        proof parts_of_parts(whole, next, right)
        sides = (
          index_of(left, known, proof_only(parts), proof_only(whole)),
          index_of(right, known, proof_only(parts), proof_only(whole)),
        )
        (some(first), some(second)) = sides else {
          // The deeper side goes first, so that a long chain has few values waiting to be used.
          pending.extend(
            if left.depth >= right.depth { [next, right, left] } else { [next, left, right] }
          )
          continue
        }

        match next.join.value {
          :sum(_, _) => :sum(first, second)
          :product(_, _) => :product(first, second)
          else => :nest(first, second)
        }
      }
    }

    part = Part { step, fewest: next.fewest, most: next.most }
    proof part_is_added(parts, part)
    known[next.fingerprint] = (next, parts.size)
    parts.push(part)
  }

  root = index_of(whole, known, proof_only(parts), proof_only(whole))
    else panic("the whole is the last part")
  Structure { parts, root }
}

// The descriptions that have a part so far, and the index of each one's.
type Known = Map<Fingerprint, (Description, Size)>

fn index_of(
  wanted: Description,
  known: Known,
  parts: ProofOnly<List<Part>>,
  whole: ProofOnly<Description>,
) -> Size? {
  proved require are_known(known, parts, whole), whole.has(wanted)
  claim if result is some(at) { stands_for(parts, at, wanted, whole) }

  (found, at) = try known.get(wanted.fingerprint)
  wanted.check_same_as(found)
  at
}

pub fn Structure.part(self, at: Size) -> read Part {
  claim result.most == @tree_at(at).positions() and result.fewest == @tree_at(at).fewest()
  claim @tree_at(at) == match result.step {
    :listed(listing) => Tree.listed(listing.value)
    :unordered(size) => Tree.unordered(size)
    :sum(left, right) => Tree.sum(@tree_at(left), @tree_at(right))
    :product(left, right) => Tree.product(@tree_at(left), @tree_at(right))
    :nest(outer, inner) => Tree.nest(@tree_at(outer), @tree_at(inner))
  }

  @parts[at]
}

pub fn Structure.part_count(self) -> Size { @parts.size }

pub fn Structure.positions(self) -> Size {
  claim result == @tree().positions()

  @part(@root).most
}

// Says whether it has at most this many positions, and no unordered group of more.
pub fn Structure.is_within(self, most: Size) -> Bool {
  claim result == @tree().is_within(most)

  var groups = List<Size>()
  for at in 0..@root + 1 {
    invariant groups.size == at and every i in 0..at { groups[i] == @tree_at(i).largest_group() }

    groups.push(match @part(at).step {
      :listed(_) => 0
      :unordered(size) => size
      :sum(left, right) | :product(left, right) | :nest(left, right) =>
        max(groups[left], groups[right])
    })
  }

  @positions() <= most and groups[@root] <= most
}

// How many nests are one inside another's outer part, which is how deep a count has to recurse.
pub fn Structure.levels(self) -> Int {
  claim result == @tree().levels()

  var levels = List<Int>()
  for at in 0..@root + 1 {
    invariant levels.size == at and every i in 0..at { levels[i] == @tree_at(i).levels() }

    levels.push(match @part(at).step {
      :listed(_) | :unordered(_) => 0
      :sum(left, right) | :product(left, right) => max(levels[left], levels[right])
      :nest(outer, inner) => max(levels[outer] + 1, levels[inner])
    })
  }

  levels[@root]
}

// A part to work out, and the parts whose values aren't needed after it.
pub data Visit { at: Size, finished: List<Size> }

// Returns the values that were found for a sum's sides, with the larger first, to be added to. That
// one is moved out if it's finished with, so a long sum isn't copied for each alternative.
pub fn Visit.take_sides<Value: Owned + Copy>(
  self,
  left: Size,
  right: Size,
  edit found: Map<Size, Value>,
  size_of: fn(Value) -> Int,
) -> (Value, Value) {
  spec ours = (old found)[left]
  spec theirs = (old found)[right]

  claim (old found).has(left) and (old found).has(right)
  claim identical(result, (ours, theirs)) or identical(result, (theirs, ours))
  claim every at, value in found { identical((old found).get(at), some(value)) }

  (larger, smaller) = if size_of(found[left]) > size_of(found[right]) {
    (left, right)
  } else {
    (right, left)
  }

  added = copy found[smaller]
  if @finished.has(larger) and found.swap_remove(larger) is some(value) { return (value, added) }
  (copy found[larger], added)
}

// Returns the parts that `root` needs, and then `root`, each after its inputs.
pub fn Structure.visits(self, root: Size) -> List<Visit> { @visits_from(root, _ => true) }

// The same, but it only goes on to the inputs of the parts that it `looks_inside`.
pub fn Structure.visits_from(self, root: Size, looks_inside: fn(Size) -> Bool) -> List<Visit> {
  var visits = List<Visit>(), seen = Set<Size>(), pending = Heap<Size>()
  pending.push(root, is_later)
  while pending.pop(is_later) is some(at) {
    inputs: List<Size> = if looks_inside(at) { @part(at).inputs() } else { [] }
    var finished = List<Size>()
    for input in inputs {
      if seen.add(input) {
        finished.push(input)
        pending.push(input, is_later)
      }
    }

    visits.push(Visit { at, finished })
  }

  visits.reverse()
  visits
}

fn is_later(a: Size, b: Size) -> Bool { a > b }

// The claims are written in terms of these definitions, which are never compiled.

pub spec fn Structure.tree(self) -> Tree { @tree_at(@root) }

pub spec fn Structure.tree_at(self, at: Int) -> Tree { tree_in(@parts, at) }

spec fn tree_in(parts: [Part], at: Int) -> Tree {
  opaque

  decreases at

  part = parts.get(at) else return :unordered(0)
  if not part.comes_after(at) { return :unordered(0) }
  match part.step {
    :listed(listing) => :listed(listing.value)
    :unordered(size) => :unordered(size)
    :sum(left, right) => :sum(tree_in(parts, left), tree_in(parts, right))
    :product(left, right) => :product(tree_in(parts, left), tree_in(parts, right))
    :nest(outer, inner) => :nest(tree_in(parts, outer), tree_in(parts, inner))
  }
}

// The tree that a part would have among these.
spec fn tree_for(part: Part, parts: [Part]) -> Tree {
  match part.step {
    :listed(listing) => :listed(listing.value)
    :unordered(size) => :unordered(size)
    :sum(left, right) => :sum(tree_in(parts, left), tree_in(parts, right))
    :product(left, right) => :product(tree_in(parts, left), tree_in(parts, right))
    :nest(outer, inner) => :nest(tree_in(parts, outer), tree_in(parts, inner))
  }
}

// Its inputs are among the first `count` parts.
spec fn Part.comes_after(self, count: Int) -> Bool {
  match @step {
    :listed(_) | :unordered(_) => true
    :sum(left, right) | :product(left, right) | :nest(left, right) => left < count and right < count
  }
}

spec fn Part.has_sizes_of(self, tree: Tree) -> Bool {
  @fewest == tree.fewest() and @most == tree.positions()
}

spec fn fits(part: Part, parts: [Part]) -> Bool {
  part.comes_after(parts.size) and part.has_sizes_of(tree_for(part, parts))
}

spec fn are_sound(parts: [Part]) -> Bool {
  every at, part in parts {
    part.comes_after(at)
      and tree_in(parts, at) == tree_for(part, parts)
      and part.has_sizes_of(tree_in(parts, at))
  }
}

spec fn stands_for(parts: [Part], at: Int, part: Description, whole: Description) -> Bool {
  0 <= at < parts.size
    and tree_in(parts, at).fewest() == part.fewest
    and tree_in(parts, at).positions() == part.most
    and if whole.has_distinct_fingerprints() { tree_in(parts, at) == part.tree() }
}

spec fn are_known(known: Known, parts: [Part], whole: Description) -> Bool {
  every fingerprint, entry in known {
    entry.0.fingerprint == fingerprint
      and whole.has(entry.0)
      and stands_for(parts, entry.1, entry.0, whole)
  }
}

proof fn part_is_added(parts: [Part], added: Part) {
  require are_sound(parts), fits(added, parts)
  claim every at in 0..parts.size { tree_in(parts + [added], at) == tree_in(parts, at) }
  claim tree_in(parts + [added], parts.size) == tree_for(added, parts)
  claim are_sound(parts + [added])
}
