fn plan_for(slack: Size, surplus: Size) -> Plan {
  Plan { slack, surplus, rounding: Rounding { is_up: each(true, false), effort: 2 } }
}

fn Rounded.is_about(self, number: Nat) -> Bool {
  rounding = Rounding { is_up: false, effort: 1 }
  close = number.shr(20).add(nat(1))
  @plus(exactly(close), rounding)
      .times(exactly(number).inverse(rounding), rounding)
      .is_at_least_one()
    and not @times(exactly(number.add(close)).inverse(rounding), rounding).is_at_least_one()
}

test "a power of one more than the variable has the binomial coefficients" {
  chosen = each(0, 1, 30, 100)
  var binomials = numbers.Binomials()
  plan = plan_for(100 - chosen, chosen)
  either = Shares.position(plan).plus(Shares.whole(nat(1), plan))
  expect either.raised(100).at(chosen).is_about(binomials.choose(100, chosen))
}

test "a huge power only works out the sizes that are near enough to its fewest" {
  plan = plan_for((1 << 50) - 2, 2)
  either = Shares.position(plan).plus(Shares.whole(nat(1), plan))
  expect either.raised(1 << 50).at(2).is_about(nat(1 << 49).mul(nat((1 << 50) - 1)))
}
