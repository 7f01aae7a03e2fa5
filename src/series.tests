const everything = Bounds { amounts: cell(9, 9, 9), slack: 9 }

fn pair() -> Series {
  var budget = Budget.unlimited()
  Series.position().times(Series.position(), everything, edit budget)
}

test "each order of the amounts is listed once" {
  sorted = cell(each(0..3), each(0..3), each(0..3)).sorted()
  orders = sorted.orders()
  expect Set.of(orders).size == orders.size and orders.all(order => order.sorted() == sorted)
  expect orders.size == [1, 3, 6][Set.of([sorted.red, sorted.green, sorted.blue]).size - 1]
}

test "a product counts the ways to share each color between its two sides" {
  var budget = Budget.unlimited()
  four = pair().times(pair(), everything, edit budget)
  expect four.at(cell(4, 0, 0)) == nat(1) and four.at(cell(1, 0, 3)) == nat(4)
  expect four.at(cell(2, 2, 0)) == nat(6) and four.at(cell(1, 2, 1)) == nat(12)
}

test "averaging a pair with two copies that are alike makes it unordered" {
  both = pair().plus(Series.position().stretched(2, everything), everything).divided_by(nat(2))
  expect both.at(cell(2, 0, 0)) == nat(1) and both.at(cell(1, 0, 1)) == nat(1)
}

test "only the cells that can be part of the whole are worked out" {
  var budget = Budget.unlimited()
  either = pair().plus(Series.position(), everything)
  whole = either.times(either, Bounds { amounts: cell(1, 1, 2), slack: 0 }, edit budget)
  expect whole.ways.keys() == [cell(1, 1, 2)] and whole.at(cell(1, 1, 2)) == nat(12)
}
