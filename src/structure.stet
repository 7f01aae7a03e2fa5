// A structure as it was described: shapes, and the ways in which they were joined.
//
// The parts are in one list, where each comes after those that it's made of, and none comes twice.
// So a part that's used many times is worked out once, and a long chain needs no recursion.

import ./polynomial { Terms }
import ./tree { Tree }

// A number is the index of an earlier part.
pub type Step =
  | listed(Frozen<Terms>)  // How many of the shape's symmetries have each cycle type
  | unordered
  | sum(Size, Size)
  | product(Size, Size)
  | nest(Size, Size)  // The outer part, and then the inner one

// `fewest` and `most` are the positions in its smallest and largest alternatives.
pub data Part { step: Step, fewest: Size, most: Size }

pub type Structure { parts: Set<Part>, pub readonly root: Size }

pub fn listed(take terms: Terms, size: Size) -> Structure { shape(:listed(Frozen.of(terms)), size) }

pub fn unordered(size: Size) -> Structure { shape(:unordered, size) }

fn shape(take step: Step, size: Size) -> Structure {
  var parts = Set<Part>()
  parts.put(Part { step, fewest: size, most: size })
  Structure { parts, root: 0 }
}

pub fn Structure.part(self, at: Size) -> read Part { @parts.key_at(at) }

pub fn Structure.positions(self) -> Size { @part(@root).most }

pub fn Structure.plus(take self, take other: Structure) -> Structure {
  Pair { both, left, right } = take pair(self, other)
  fewest = min(both.part(left).fewest, both.part(right).fewest)
  most = max(both.part(left).most, both.part(right).most)
  both.topped(Part { step: :sum(left, right), fewest, most })
}

pub fn Structure.beside(take self, take other: Structure) -> Structure {
  Pair { both, left, right } = take pair(self, other)
  fewest = both.part(left).fewest + both.part(right).fewest
  most = both.part(left).most + both.part(right).most
  both.topped(Part { step: :product(left, right), fewest, most })
}

pub fn Structure.of(take self, take inner: Structure) -> Structure {
  // With no positions there's nowhere for `inner` to go, and its count might be too large to work
  // out. A shape with one position changes nothing, and would only deepen the recursion.
  if @positions() == 0 or (inner.parts.size == 1 and inner.positions() == 1) { return self }

  Pair { both, left, right } = take pair(self, inner)
  fewest = both.part(left).fewest * both.part(right).fewest
  most = both.part(left).most * both.part(right).most
  both.topped(Part { step: :nest(left, right), fewest, most })
}

// The parts of two structures, and where each one's root is among them.
data Pair { both: Structure, left: Size, right: Size }

// Only the smaller structure's parts are moved, so adding to a long chain takes constant time.
fn pair(take first: Structure, take second: Structure) -> Pair {
  if first.parts.size >= second.parts.size {
    var both = first
    right = both.absorb(second)
    Pair { left: both.root, right, both }
  } else {
    var both = second
    left = both.absorb(first)
    Pair { left, right: both.root, both }
  }
}

// Adds the other structure's parts, and returns the index that its root has here.
fn Structure.absorb(edit self, other: Structure) -> Size {
  var moved = List<Size>()
  for part in other.parts {
    step: Step = match part.step {
      :listed(_) | :unordered => part.step
      :sum(left, right) => :sum(moved[left], moved[right])
      :product(left, right) => :product(moved[left], moved[right])
      :nest(outer, inner) => :nest(moved[outer], moved[inner])
    }

    moved.push(@index_for(Part { ..part, step }))
  }

  moved[other.root]
}

fn Structure.topped(take self, take part: Part) -> Structure {
  var whole = self
  whole.root = whole.index_for(part)
  whole
}

// Adds the part, unless it's there already.
fn Structure.index_for(edit self, take part: Part) -> Size {
  if @parts.position(part) is some(at) { return at }
  @parts.put(part)
  @parts.size - 1
}

// A part to work out, and the parts whose values aren't needed after it.
pub data Visit { at: Size, finished: List<Size> }

// Returns the parts that `root` needs, and then `root`, each after its inputs. The outer part of a
// nest isn't one, since its positions hold something else, so it needs visits of its own.
pub fn Structure.visits(self, root: Size) -> List<Visit> {
  visits_through(root, at => match @part(at).step {
    :listed(_) | :unordered => []
    :sum(left, right) | :product(left, right) => [left, right]
    :nest(_, inner) => [inner]
  })
}

// The same, but it only looks inside sums.
pub fn Structure.visits_to_alternatives(self) -> List<Visit> {
  visits_through(@root, at => if @part(at).step is :sum(left, right) { [left, right] } else { [] })
}

fn visits_through(root: Size, inputs_of: fn(Size) -> List<Size>) -> List<Visit> {
  var visits = List<Visit>(), seen = Set<Size>(), pending = Heap<Size>()
  pending.push(root, is_later)
  while pending.pop(is_later) is some(at) {
    var finished = List<Size>()
    for input in inputs_of(at) {
      if seen.add(input) {
        finished.push(input)
        pending.push(input, is_later)
      }
    }

    visits.push(Visit { at, finished })
  }

  visits.reverse()
  visits
}

fn is_later(a: Size, b: Size) -> Bool { a > b }

pub spec fn Structure.tree(self) -> Tree { @tree_at(@root) }

pub spec fn Structure.tree_at(self, at: Int) -> Tree { tree_in(@parts.keys(), at) }

spec fn tree_in(parts: [Part], at: Int) -> Tree {
  decreases at

  part = parts.get(at) else return :unordered(0)
  match part.step {
    :listed(terms) => :listed(terms.value, part.most)
    :sum(left, right) if left < at and right < at =>
      :sum(tree_in(parts, left), tree_in(parts, right))
    :product(left, right) if left < at and right < at =>
      :product(tree_in(parts, left), tree_in(parts, right))
    :nest(outer, inner) if outer < at and inner < at =>
      :nest(tree_in(parts, outer), tree_in(parts, inner))
    else => :unordered(part.most)
  }
}
