// A structure as it was described: shapes, and the ways in which they were joined.
//
// The parts are in one list, where each comes after those that it's made of, and none comes twice.
// So a part that's used many times is worked out once, and a long chain needs no recursion.

import ./listing { Listing }
import ./tree { Tree }

// A number is the index of an earlier part.
pub type Step =
  | listed(Frozen<Listing>)
  | unordered(Size)
  | sum(Size, Size)
  | product(Size, Size)
  | nest(Size, Size)  // The outer part, and then the inner one

// `fewest` and `most` are the positions in its smallest and largest alternatives.
pub data Part { step: Step, fewest: Size, most: Size }

pub fn Part.can_fill(self, positions: Size) -> Bool { @fewest <= positions <= @most }

// The outer part of a nest isn't an input, since its positions hold something else.
pub fn Part.inputs(self) -> List<Size> {
  match @step {
    :listed(_) | :unordered(_) => []
    :sum(left, right) | :product(left, right) => [left, right]
    :nest(_, inner) => [inner]
  }
}

pub type Structure { parts: Set<Part>, pub readonly root: Size }
  claim @root < @parts.size and are_sound(@parts.keys())

pub fn listed(take listing: Listing) -> Structure {
  claim result.tree() == :listed(old listing)

  size = listing.size
  shape(Part { step: :listed(Frozen.of(listing)), fewest: size, most: size })
}

pub fn unordered(size: Size) -> Structure {
  claim result.tree() == :unordered(size)

  shape(Part { step: :unordered(size), fewest: size, most: size })
}

fn shape(take part: Part) -> Structure {
  proved require fits(part, [])
  claim result.tree() == tree_for(old part, [])

  var parts = Set<Part>()
  parts.put(part)
  Structure { parts, root: 0 }
}

pub fn Structure.part(self, at: Size) -> read Part {
  claim result.most == @tree_at(at).positions() and result.fewest == @tree_at(at).fewest()
  claim @tree_at(at) == match result.step {
    :listed(listing) => Tree.listed(listing.value)
    :unordered(size) => Tree.unordered(size)
    :sum(left, right) => Tree.sum(@tree_at(left), @tree_at(right))
    :product(left, right) => Tree.product(@tree_at(left), @tree_at(right))
    :nest(outer, inner) => Tree.nest(@tree_at(outer), @tree_at(inner))
  }

  @parts.key_at(at)
}

pub fn Structure.positions(self) -> Size {
  claim result == @tree().positions()

  @part(@root).most
}

pub fn Structure.plus(take self, take other: Structure) -> Structure {
  claim result.tree() == :sum((old self).tree(), (old other).tree())

  Pair { both, left, right } = take pair(self, other)
  fewest = min(both.part(left).fewest, both.part(right).fewest)
  most = max(both.part(left).most, both.part(right).most)
  both.topped(Part { step: :sum(left, right), fewest, most })
}

pub fn Structure.beside(take self, take other: Structure) -> Structure {
  claim result.tree() == :product((old self).tree(), (old other).tree())

  Pair { both, left, right } = take pair(self, other)
  fewest = both.part(left).fewest + both.part(right).fewest
  most = both.part(left).most + both.part(right).most
  both.topped(Part { step: :product(left, right), fewest, most })
}

pub fn Structure.of(take self, take inner: Structure) -> Structure {
  spec nested = Tree.nest((old self).tree(), (old inner).tree())

  claim result.tree().positions() == nested.positions()
    and result.tree().fewest() == nested.fewest()
  claim every colors: Int {
    if colors >= 0 { result.tree().count_in(colors) == nested.count_in(colors) }
  }

  // With no positions there's nowhere for `inner` to go, and its count might be too large to work
  // out. A shape with one position changes nothing, and would only deepen the recursion.
  if @positions() == 0 or (inner.parts.size == 1 and inner.positions() == 1) {
    prove every colors: Int {
      if colors >= 0 { @tree().count_in(colors) == nested.count_in(colors) }
    } by {
      if @tree().positions() == 0 {
        tree.no_positions_ignore_colors(@tree(), colors, inner.tree().count_in(colors))
      } else if colors >= 0 {
        tree.one_position_counts_colors(inner.tree(), colors)
      }
    }

    return self
  }

  Pair { both, left, right } = take pair(self, inner)
  fewest = both.part(left).fewest * both.part(right).fewest
  most = both.part(left).most * both.part(right).most
  both.topped(Part { step: :nest(left, right), fewest, most })
}

// The parts of two structures, and where each one's root is among them.
data Pair { both: Structure, left: Size, right: Size }

// Only the smaller structure's parts are moved, so adding to a long chain takes constant time.
fn pair(take first: Structure, take second: Structure) -> Pair {
  claim result.left < result.both.parts.size and result.right < result.both.parts.size
  claim result.both.tree_at(result.left) == (old first).tree()
  claim result.both.tree_at(result.right) == (old second).tree()

  if first.parts.size >= second.parts.size {
    var both = first
    right = both.absorb(second)
    Pair { left: both.root, right, both }
  } else {
    var both = second
    left = both.absorb(first)
    Pair { left, right: both.root, both }
  }
}

// Adds the other structure's parts, and returns the index that its root has here.
fn Structure.absorb(edit self, other: Structure) -> Size {
  claim @root == old @root and @tree() == (old self).tree()
  claim result < @parts.size and @tree_at(result) == other.tree()

  var moved = List<Size>()
  for at in 0..other.parts.size {
    invariant @root == old @root and @tree() == (old self).tree() and moved.size == at
    invariant every i in 0..at {
      moved[i] < @parts.size and @tree_at(moved[i]) == other.tree_at(i)
    }

    part = other.part(at)
    step: Step = match part.step {
      :listed(_) | :unordered(_) => part.step
      :sum(left, right) => :sum(moved[left], moved[right])
      :product(left, right) => :product(moved[left], moved[right])
      :nest(outer, inner) => :nest(moved[outer], moved[inner])
    }

    moved.push(@index_for(Part { ..part, step }))
  }

  moved[other.root]
}

fn Structure.topped(take self, take part: Part) -> Structure {
  proved require fits(part, @parts.keys())
  claim result.tree() == tree_for(old part, (old self).parts.keys())

  var whole = self
  whole.root = whole.index_for(part)
  whole
}

// Adds the part, unless it's there already.
fn Structure.index_for(edit self, take part: Part) -> Size {
  spec before = (old @parts).keys()

  proved require fits(part, before)
  claim result < @parts.size and @tree_at(result) == tree_for(old part, before)
  claim @root == old @root and @parts.size >= before.size
  claim every at in 0..before.size { @tree_at(at) == tree_in(before, at) }

  if @parts.position(part) is some(at) { return at }
  proof part_is_added(before, part)
  @parts.put(part)
  @parts.size - 1
}

// A part to work out, and the parts whose values aren't needed after it.
pub data Visit { at: Size, finished: List<Size> }

// Returns the parts that `root` needs, and then `root`, each after its inputs.
pub fn Structure.visits(self, root: Size) -> List<Visit> { @visits_from(root, only_sums: false) }

// The same, but it only looks inside sums.
pub fn Structure.visits_to_alternatives(self) -> List<Visit> {
  @visits_from(@root, only_sums: true)
}

fn Structure.visits_from(self, root: Size, only_sums: Bool) -> List<Visit> {
  var visits = List<Visit>(), seen = Set<Size>(), pending = Heap<Size>()
  pending.push(root, is_later)
  while pending.pop(is_later) is some(at) {
    part = @part(at)
    inputs: List<Size> = if only_sums and part.step is not :sum(_, _) { [] } else { part.inputs() }
    var finished = List<Size>()
    for input in inputs {
      if seen.add(input) {
        finished.push(input)
        pending.push(input, is_later)
      }
    }

    visits.push(Visit { at, finished })
  }

  visits.reverse()
  visits
}

fn is_later(a: Size, b: Size) -> Bool { a > b }

// The claims are written in terms of these definitions, which are never compiled.

pub spec fn Structure.tree(self) -> Tree { @tree_at(@root) }

pub spec fn Structure.tree_at(self, at: Int) -> Tree { tree_in(@parts.keys(), at) }

spec fn tree_in(parts: [Part], at: Int) -> Tree {
  opaque

  decreases at

  part = parts.get(at) else return :unordered(0)
  if not part.comes_after(at) { return :unordered(0) }
  match part.step {
    :listed(listing) => :listed(listing.value)
    :unordered(size) => :unordered(size)
    :sum(left, right) => :sum(tree_in(parts, left), tree_in(parts, right))
    :product(left, right) => :product(tree_in(parts, left), tree_in(parts, right))
    :nest(outer, inner) => :nest(tree_in(parts, outer), tree_in(parts, inner))
  }
}

// The tree that a part would have among these.
spec fn tree_for(part: Part, parts: [Part]) -> Tree {
  match part.step {
    :listed(listing) => :listed(listing.value)
    :unordered(size) => :unordered(size)
    :sum(left, right) => :sum(tree_in(parts, left), tree_in(parts, right))
    :product(left, right) => :product(tree_in(parts, left), tree_in(parts, right))
    :nest(outer, inner) => :nest(tree_in(parts, outer), tree_in(parts, inner))
  }
}

// Its inputs are among the first `count` parts.
spec fn Part.comes_after(self, count: Int) -> Bool {
  match @step {
    :listed(_) | :unordered(_) => true
    :sum(left, right) | :product(left, right) | :nest(left, right) => left < count and right < count
  }
}

spec fn Part.has_sizes_of(self, tree: Tree) -> Bool {
  @fewest == tree.fewest() and @most == tree.positions()
}

spec fn fits(part: Part, parts: [Part]) -> Bool {
  part.comes_after(parts.size) and part.has_sizes_of(tree_for(part, parts))
}

spec fn are_sound(parts: [Part]) -> Bool {
  every at, part in parts {
    part.comes_after(at)
      and tree_in(parts, at) == tree_for(part, parts)
      and part.has_sizes_of(tree_in(parts, at))
  }
}

proof fn part_is_added(parts: [Part], added: Part) {
  require are_sound(parts), fits(added, parts)
  claim every at in 0..parts.size { tree_in(parts + [added], at) == tree_in(parts, at) }
  claim tree_in(parts + [added], parts.size) == tree_for(added, parts)
  claim are_sound(parts + [added])
}
