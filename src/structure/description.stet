// A structure as it was described: shapes, and the ways in which they were joined.
//
// A join points to its two sides and copies nothing of them, so it takes constant time. A side may
// be used so often that the whole is far too large to go through, and a program can't tell that two
// pointers are the same. So each description has a fingerprint, by which it's known again.

import sha256
import ../specs/tree { Tree }
import ./listing { Listing }

pub type Join =
  | listed(Frozen<Listing>)
  | unordered(Size)
  | sum(Description, Description)
  | product(Description, Description)
  | nest(Description, Description)  // The outer structure, and then the inner one

// The SHA-256 of a shape, or of a join and the fingerprints of its sides.
pub type Fingerprint = [u8; 32]

// `fewest` and `most` are the positions in its smallest and largest alternatives, and `depth` is
// the most joins on the way to any of its shapes.
pub type Description {
  pub readonly join: Frozen<Join>,
  pub readonly fewest: Size,
  pub readonly most: Size,
  pub readonly depth: Size,
  pub readonly fingerprint: Fingerprint,
}
  claim @fewest == tree_of(@join.value).fewest() and @most == tree_of(@join.value).positions()
  claim @depth == depth_of(@join.value)

pub fn listed(take listing: Listing) -> Description {
  claim result.tree() == :listed(old listing)

  size = listing.size
  described(:listed(Frozen.of(listing)), size, size)
}

pub fn unordered(size: Size) -> Description {
  claim result.tree() == :unordered(size)

  described(:unordered(size), size, size)
}

pub fn Description.plus(take self, take other: Description) -> Description {
  claim result.tree() == :sum((old self).tree(), (old other).tree())
  claim result.has(old self) and result.has(old other)

  (fewest, most) = (min(@fewest, other.fewest), max(@most, other.most))
  described(:sum(self, other), fewest, most)
}

pub fn Description.beside(take self, take other: Description) -> Description {
  claim result.tree() == :product((old self).tree(), (old other).tree())
  claim result.has(old self) and result.has(old other)

  (fewest, most) = (@fewest + other.fewest, @most + other.most)
  described(:product(self, other), fewest, most)
}

pub fn Description.of(take self, take inner: Description) -> Description {
  spec nested = Tree.nest((old self).tree(), (old inner).tree())

  claim result.most == nested.positions() and result.fewest == nested.fewest()
  claim every colors: Int {
    if colors >= 0 { result.tree().count_in(colors) == nested.count_in(colors) }
  }

  claim result.has(old self)
    and ((old self).most == 0 or (old inner).depth == 0 or result.has(old inner))

  // With no positions there's nowhere for `inner` to go, and its count might be too large to work
  // out. A shape with one position changes nothing, and would only deepen the recursion.
  if @most == 0 or (inner.depth == 0 and inner.most == 1) {
    prove every colors: Int {
      if colors >= 0 { @tree().count_in(colors) == nested.count_in(colors) }
    } by {
      if @tree().positions() == 0 {
        tree.no_positions_ignore_colors(@tree(), colors, inner.tree().count_in(colors))
      } else if colors >= 0 {
        tree.one_position_counts_colors(inner.tree(), colors)
      }
    }

    return self
  }

  (fewest, most) = (@fewest * inner.fewest, @most * inner.most)
  described(:nest(self, inner), fewest, most)
}

fn described(take join: Join, fewest: Size, most: Size) -> Description {
  proved require fewest == tree_of(join).fewest(), most == tree_of(join).positions()
  claim result.join.value == old join

  depth = match join {
    :listed(_) | :unordered(_) => 0
    :sum(left, right) | :product(left, right) | :nest(left, right) =>
      1 + max(left.depth, right.depth)
  }

  fingerprint = sha256.sha256(spelled_out(join))
  Description { join: Frozen.of(join), fewest, most, depth, fingerprint }
}

// No two joins may be spelled alike, so each list has its size first.
fn spelled_out(join: Join) -> List<u8> {
  var bytes = List<u8>()
  match join {
    :listed(listing) => {
      bytes.push('l')
      for term in listing.terms {
        bytes.put_le64(u64(term.key.size))
        for cycles in term.key {
          bytes.put_le64(u64(cycles.length))
          bytes.put_le64(u64(cycles.count))
        }

        bytes.put_le64(u64(term.value.limbs.size))
        for limb in term.value.limbs { bytes.put_le64(limb) }
      }
    }
    :unordered(size) => bytes = concat(["u", u64(size).le_bytes()])
    :sum(left, right) => bytes = concat(["+", left.fingerprint, right.fingerprint])
    :product(left, right) => bytes = concat(["*", left.fingerprint, right.fingerprint])
    :nest(outer, inner) => bytes = concat(["o", outer.fingerprint, inner.fingerprint])
  }

  bytes
}

// Comparing two descriptions in full may take twice as long for each level of joins.
const deepest_compared = 10

// For two descriptions that have the same fingerprint. It panics if it can see that they differ.
pub fn Description.check_same_as(self, other: Description) {
  claim @fewest == other.fewest and @most == other.most
  claim if @depth <= deepest_compared { @tree() == other.tree() }

  if @fewest != other.fewest
      or @most != other.most
      or (@depth <= deepest_compared and self != other) {
    panic("two different structures have the same SHA-256")
  }
}

// The claims are written in terms of these definitions, which are never compiled.

pub spec fn Description.tree(self) -> Tree { tree_of(@join.value) }

spec fn tree_of(join: Join) -> Tree {
  match join {
    :listed(listing) => :listed(listing.value)
    :unordered(size) => :unordered(size)
    :sum(left, right) => :sum(tree_of(left.join.value), tree_of(right.join.value))
    :product(left, right) => :product(tree_of(left.join.value), tree_of(right.join.value))
    :nest(outer, inner) => :nest(tree_of(outer.join.value), tree_of(inner.join.value))
  }
}

spec fn depth_of(join: Join) -> Int {
  match join {
    :listed(_) | :unordered(_) => 0
    :sum(left, right) | :product(left, right) | :nest(left, right) =>
      1 + max(left.depth, right.depth)
  }
}

pub spec fn Description.has(self, part: Description) -> Bool {
  claim if result { part.depth <= @depth }

  self == part or match @join.value {
    :listed(_) | :unordered(_) => false
    :sum(left, right) | :product(left, right) | :nest(left, right) =>
      left.has(part) or right.has(part)
  }
}

// Those of its parts that are too deep to compare in full only share a fingerprint if they're
// alike.
pub spec fn Description.has_distinct_fingerprints(self) -> Bool {
  opaque

  claim if @depth <= deepest_compared { result }

  every ours: Description {
    every theirs: Description {
      if @has(ours) and @has(theirs) and ours.fingerprint == theirs.fingerprint {
        ours.depth <= deepest_compared or ours.tree() == theirs.tree()
      }
    }
  }
}

pub proof fn parts_of_parts(whole: Description, part: Description, piece: Description) {
  require whole.has(part), part.has(piece)
  claim whole.has(piece)

  if whole != part
      and whole.join.value is :sum(left, right) | :product(left, right) | :nest(left, right) {
    if left.has(part) {
      parts_of_parts(left, part, piece)
    } else {
      parts_of_parts(right, part, piece)
    }
  }
}

pub proof fn parts_have_distinct_fingerprints(whole: Description, part: Description) {
  claim if whole.has(part) and whole.has_distinct_fingerprints() {
    part.has_distinct_fingerprints()
  }

  if not whole.has(part) { return }
  prove every piece: Description {
    if part.has(piece) { whole.has(piece) }
  } by {
    parts_of_parts(whole, part, piece)
  }
}
