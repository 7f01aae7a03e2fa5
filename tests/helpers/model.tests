// The slow, obvious way to count: list every symmetry and every coloring. It shares no code with
// the package, and knows nothing of cycles.

// A structure, with every one of its symmetries written out.
pub data Layout { size: Int, symmetries: List<List<Int>> }

pub fn row(size: Int) -> Layout { Layout { size, symmetries: [List.filled_by(size, i => i)] } }

pub fn ring(size: Int) -> Layout {
  if size == 0 { return row(0) }
  Layout {
    size,
    symmetries: List.filled_by(size, turn => List.filled_by(size, i => (i + turn) % size)),
  }
}

pub fn flippable_ring(size: Int) -> Layout {
  turns = ring(size).symmetries
  Layout { size, symmetries: turns + turns.map(turn => turn.reversed()) }
}

pub fn unordered(size: Int) -> Layout {
  Layout { size, symmetries: sequences(size, size).filter(moves => Set.of(moves).size == size) }
}

// Each side is moved by any of its own symmetries.
pub fn beside(left: Layout, right: Layout) -> Layout {
  var symmetries = List<List<Int>>()
  for ours in left.symmetries {
    for theirs in right.symmetries { symmetries.push(ours + theirs.map(i => left.size + i)) }
  }

  Layout { size: left.size + right.size, symmetries }
}

// Each outer position holds a copy of one of the inner alternatives. Returns a layout for each
// distinct way to choose them.
pub fn nested(outer: Layout, alternatives: [Layout]) -> List<Layout> {
  outer.distinct_colorings(alternatives.size).map(choice => {
    keeping_choice = outer.symmetries.filter(moves => moves.map(at => choice[at]) == choice)
    holding(keeping_choice, choice.map(chosen => alternatives[chosen]))
  })
}

// The copies are moved by an outer symmetry, and each is rearranged by any of its own.
fn holding(outer_symmetries: [List<Int>], copies: [Layout]) -> Layout {
  var symmetries = Set<List<Int>>()
  for moves in outer_symmetries {
    var partial: List<List<Int>> = [[]]
    for at, inner in copies {
      start = copies[..moves[at]].sum(earlier => earlier.size)
      partial = partial.flat_map(
        so_far => inner.symmetries.map(within => so_far + within.map(position => start + position))
      )
    }

    symmetries.extend(partial)
  }

  Layout { size: copies.sum(inner => inner.size), symmetries: symmetries.keys() }
}

// Returns one coloring from each set of colorings that the symmetries turn into each other.
pub fn Layout.distinct_colorings(self, colors: Int) -> List<List<Int>> {
  var distinct = List<List<Int>>(), crossed_out = Set<List<Int>>()
  for coloring in sequences(@size, colors) {
    if crossed_out.has(coloring) { continue }
    distinct.push(coloring)
    for moves in @symmetries { crossed_out.add(moves.map(position => coloring[position])) }
  }

  distinct
}

// The same when the colors come in families of these sizes, which may be renamed among themselves.
pub fn Layout.distinct_in_families(self, sizes: [Int]) -> List<List<Int>> {
  var renamings = row(0)
  for size in sizes { renamings = beside(renamings, unordered(size)) }

  var distinct = List<List<Int>>(), crossed_out = Set<List<Int>>()
  for coloring in sequences(@size, renamings.size) {
    if crossed_out.has(coloring) { continue }
    distinct.push(coloring)
    for moved in Set.of(@symmetries.map(moves => moves.map(position => coloring[position]))) {
      for names in renamings.symmetries { crossed_out.add(moved.map(color => names[color])) }
    }
  }

  distinct
}

pub fn amounts_in(coloring: [Int], colors: Int) -> List<Int> {
  List.filled_by(colors, color => coloring.count(used => used == color))
}

pub fn uses_every_color(coloring: [Int], colors: Int) -> Bool { Set.of(coloring).size == colors }

// Parts the amounts into families of these sizes, each in rising order.
pub fn in_families(amounts: [Int], sizes: [Int]) -> List<List<Int>> {
  List.filled_by(sizes.size, at => amounts[sizes[..at].sum()..sizes[..at + 1].sum()].sorted())
}

// Returns every list of this size whose items are from 0 up to, but not including, `choices`.
pub fn sequences(size: Int, choices: Int) -> List<List<Int>> {
  var all: List<List<Int>> = [[]]
  for _ in 0..size {
    all = all.flat_map(start => List.filled_by(choices, last => start + [last]))
  }

  all
}

pub fn followed_by(first: [Int], second: [Int]) -> List<Int> {
  List.filled_by(first.size, i => second[first[i]])
}

pub fn is_closed(symmetries: [List<Int>]) -> Bool {
  all = Set.of(symmetries)
  symmetries.all(first => symmetries.all(second => all.has(followed_by(first, second))))
}

// Returns every symmetry that can be made by applying the generators any number of times.
pub fn generated_by(size: Int, generators: [List<Int>]) -> Layout {
  var found = Set.of(row(size).symmetries), at = 0
  while at < found.size {
    for generator in generators { found.add(followed_by(found.key_at(at), generator)) }
    at += 1
  }

  Layout { size, symmetries: found.keys() }
}
