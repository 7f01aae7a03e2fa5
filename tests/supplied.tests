import symmetry { Missing, from_symmetries }

test "the symmetries of a rectangle's corners are accepted" {
  corners = from_symmetries([[0, 1, 2, 3], [1, 0, 3, 2], [3, 2, 1, 0], [2, 3, 0, 1]])
  expect "{corners}" == "(a1^4 + 3 a2^2) / 4"
  expect corners.positions == 4 and corners.count(2) == 7
}

test "order and repeats make no difference" {
  expect from_symmetries([[1, 2, 0], [2, 0, 1], [1, 2, 0], [0, 1, 2]]) == symmetry.ring(3)
}

test "a structure may have no positions" { expect from_symmetries([[]]) == symmetry.row(0) }

test "a missing symmetry is named, with two that compose to it" {
  expect from_symmetries([[0, 1, 2], [1, 2, 0]]) fails :not_closed(Missing {
    first: 1,
    second: 1,
    symmetry: [2, 0, 1],
  })

  expect from_symmetries([[1, 0]]) fails :not_closed(Missing {
    first: 0,
    second: 0,
    symmetry: [0, 1],
  })

  message = "{from_symmetries([[0, 1, 2], [1, 0, 2], [0, 2, 1]])}" catch e { "{e}" }
  expect message == "symmetry 2 followed by symmetry 1 gives [1, 2, 0], which is missing"
}

test "lists that aren't symmetries of one structure are refused" {
  expect from_symmetries([]) fails :empty
  expect from_symmetries([[0, 1], [0]]) fails :different_size(1)
  expect from_symmetries([[0, 1], [1, 1]]) fails :not_a_permutation(1)
  expect from_symmetries([[1, 2]]) fails :not_a_permutation(0)
  expect from_symmetries([[0, -1]]) fails :not_a_permutation(0)
}
