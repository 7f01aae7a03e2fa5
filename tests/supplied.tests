// Symmetries that the caller supplies.

import random
import symmetry { CycleIndex, Missing, from_symmetries, unordered }
import ./helpers/model

test "the symmetries of a rectangle's corners are accepted" {
  corners = from_symmetries([[0, 1, 2, 3], [1, 0, 3, 2], [3, 2, 1, 0], [2, 3, 0, 1]])
  expect "{corners}" == "(a1^4 + 3 a2^2) / 4"
  expect corners.positions == 4 and corners.count(2) == 7
}

// The 24 rotations of a cube's six faces.
fn cube() -> CycleIndex {
  from_symmetries(model.generated_by(6, [[1, 2, 3, 0, 4, 5], [4, 1, 5, 3, 2, 0]]).symmetries)
}

test "a cube's faces answer each kind of question" {
  faces = cube()
  expect "{faces.denominator()}" == "24"
  expect faces.count(3) == 57 and faces.count_with([2, 2, 2]) == 6
  expect faces.count_families([3]) == 15 and faces.count_families_with([[2, 2, 2]]) == 4
  expect faces.count_using_all(3) == 30 and faces.count_families_using_all([3]) == 9
}

test "so does an unordered pair of cubes" {
  dice = unordered(2).of(cube())
  expect dice.count(2) == 55 and dice.count_families([2]) == 31
  expect dice.count_families_with([[3, 3], [3, 3]]) == 136
  expect dice.count_using_all(12) == 415_800 and dice.count_families_using_all([10]) == 18
}

test "the pairs among five points count the graphs on them" {
  pairs = model.sequences(2, 5).filter(pair => pair[0] < pair[1])
  symmetries = model.unordered(5).symmetries.map(moves => pairs.map(pair => {
    pairs.find(pair.map(point => moves[point]).sorted()) else panic("every pair is listed")
  }))

  graphs = from_symmetries(symmetries)
  expect graphs.positions == 10 and "{graphs.denominator()}" == "120"
  expect graphs.count(2) == 34 and graphs.count_families([2]) == 18
  expect graphs.count_with([5, 5]) == 6 and graphs.count_families_with([[5, 5]]) == 4
}

test "order and repeats make no difference" {
  expect from_symmetries([[1, 2, 0], [2, 0, 1], [1, 2, 0], [0, 1, 2]]) == symmetry.ring(3)
}

test "a structure may have no positions" { expect from_symmetries([[]]) == symmetry.row(0) }

test "a missing symmetry is named, with two that compose to it" {
  expect from_symmetries([[0, 1, 2], [1, 2, 0]]) fails :not_closed(Missing {
    first: 1,
    second: 1,
    symmetry: [2, 0, 1],
  })

  expect from_symmetries([[1, 0]]) fails :not_closed(Missing {
    first: 0,
    second: 0,
    symmetry: [0, 1],
  })

  message = "{from_symmetries([[0, 1, 2], [1, 0, 2], [0, 2, 1]])}" catch e { "{e}" }
  expect message == "symmetry 2 followed by symmetry 1 gives [1, 2, 0], which is missing"
}

test "lists that aren't symmetries of one structure are refused" {
  expect from_symmetries([]) fails :empty
  expect from_symmetries([[0, 1], [0]]) fails :different_size(1)
  expect from_symmetries([[0, 1], [1, 1]]) fails :not_a_permutation(1)
  expect from_symmetries([[1, 2]]) fails :not_a_permutation(0)
  expect from_symmetries([[0, -1]]) fails :not_a_permutation(0)
}

// Expects what trying every pair would say.
fn expect_right_verdict(symmetries: [List<Int>]) {
  _ = from_symmetries(symmetries) catch :not_closed(missing) {
    expect missing.symmetry
      == model.followed_by(symmetries[missing.first], symmetries[missing.second])
    expect not symmetries.has(missing.symmetry)
    return
  }

  expect model.is_closed(symmetries)
}

test "every set of symmetries of three positions gets the right verdict" {
  all = model.unordered(3).symmetries
  for is_chosen in model.sequences(all.size, 2)[1..] {
    chosen =
      all.filter(symmetry => is_chosen[all.find(symmetry) else panic("it's from this list")] == 1)
    expect_right_verdict(chosen)
    expect_right_verdict(chosen.reversed())
  }
}

// Random sets are nearly always far from closed, so this starts from a group.
test "a group that's shuffled and slightly changed gets the right verdict" (
  picks: [u8; 3],
  seed: u64,
) {
  all = model.unordered(5).symmetries
  chosen = picks.map(pick => all[Int(pick) % all.size])
  var group = model.generated_by(5, chosen[..2]).symmetries, rng = random.new(seed)
  rng.shuffle(edit group)

  expect_right_verdict(group)
  expect_right_verdict(group + [chosen[2]])
  expect_right_verdict(group + group.map(symmetry => model.followed_by(symmetry, chosen[2])))
  if group.size > 1 { expect_right_verdict(group[1..]) }
}
