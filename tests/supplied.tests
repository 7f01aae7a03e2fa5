import random
import symmetry { Missing, from_symmetries }
import ./model

test "the symmetries of a rectangle's corners are accepted" {
  corners = from_symmetries([[0, 1, 2, 3], [1, 0, 3, 2], [3, 2, 1, 0], [2, 3, 0, 1]])
  expect "{corners}" == "(a1^4 + 3 a2^2) / 4"
  expect corners.positions == 4 and corners.count(2) == 7
}

test "order and repeats make no difference" {
  expect from_symmetries([[1, 2, 0], [2, 0, 1], [1, 2, 0], [0, 1, 2]]) == symmetry.ring(3)
}

test "a structure may have no positions" { expect from_symmetries([[]]) == symmetry.row(0) }

test "a missing symmetry is named, with two that compose to it" {
  expect from_symmetries([[0, 1, 2], [1, 2, 0]]) fails :not_closed(Missing {
    first: 1,
    second: 1,
    symmetry: [2, 0, 1],
  })

  expect from_symmetries([[1, 0]]) fails :not_closed(Missing {
    first: 0,
    second: 0,
    symmetry: [0, 1],
  })

  message = "{from_symmetries([[0, 1, 2], [1, 0, 2], [0, 2, 1]])}" catch e { "{e}" }
  expect message == "symmetry 2 followed by symmetry 1 gives [1, 2, 0], which is missing"
}

test "lists that aren't symmetries of one structure are refused" {
  expect from_symmetries([]) fails :empty
  expect from_symmetries([[0, 1], [0]]) fails :different_size(1)
  expect from_symmetries([[0, 1], [1, 1]]) fails :not_a_permutation(1)
  expect from_symmetries([[1, 2]]) fails :not_a_permutation(0)
  expect from_symmetries([[0, -1]]) fails :not_a_permutation(0)
}

// Expects what trying every pair would say.
fn expect_right_verdict(symmetries: [List<Int>]) {
  _ = from_symmetries(symmetries) catch :not_closed(missing) {
    expect missing.symmetry
      == model.followed_by(symmetries[missing.first], symmetries[missing.second])
    expect not symmetries.has(missing.symmetry)
    return
  }

  expect model.is_closed(symmetries)
}

test "every set of symmetries of three positions gets the right verdict" {
  all = model.unordered(3).symmetries
  for is_chosen in model.sequences(all.size, 2)[1..] {
    chosen =
      all.filter(symmetry => is_chosen[all.find(symmetry) else panic("it's from this list")] == 1)
    expect_right_verdict(chosen)
    expect_right_verdict(chosen.reversed())
  }
}

// Random sets are nearly always far from closed, so this starts from a group.
test "a group that's shuffled and slightly changed gets the right verdict" (
  picks: [u8; 3],
  seed: u64,
) {
  all = model.unordered(5).symmetries
  chosen = picks.map(pick => all[Int(pick) % all.size])
  var group = model.generated_by(5, chosen[..2]).symmetries, rng = random.new(seed)
  rng.shuffle(edit group)

  expect_right_verdict(group)
  expect_right_verdict(group + [chosen[2]])
  expect_right_verdict(group + group.map(symmetry => model.followed_by(symmetry, chosen[2])))
  if group.size > 1 { expect_right_verdict(group[1..]) }
}
