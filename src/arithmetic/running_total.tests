test "a running total is the sum of its products" (pairs: List<(List<u64>, List<u64>)>) {
  var running = RunningTotal(), plain = Nat.zero()
  for (left, right) in pairs {
    running.add_product(Nat.from_limbs(left), Nat.from_limbs(right))
    plain = plain.add(Nat.from_limbs(left).mul(Nat.from_limbs(right)))
  }

  expect running.total() == plain
}

test "a carry can go past the last column" {
  largest = Nat.from_limbs([u64.max_value(); 3])
  var running = RunningTotal()
  for _ in 0..1000 { running.add_product(largest, largest) }
  expect running.total() == largest.mul(largest).mul(Nat.from_u64(1000))
}
