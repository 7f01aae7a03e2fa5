// Lemmas that show that a group of two kinds of copy is a group of each kind, side by side.

part of reorderings

// The share in which fewer than `limit` of the positions hold the first kind.
pub spec fn of_two_kinds(size: Int, limit: Int, first: [Item], second: [Item]) -> [Item] {
  opaque

  decreases limit

  if limit <= 0 { return [] }
  count = limit - 1
  both = times(reordered(count, first), reordered(size - count, second))
  plus(of_two_kinds(size, count, first, second), scaled(both, binomial(size, count)))
}

pub proof fn kinds_can_be_split(size: Int, first: [Item], second: [Item], probe: Probe) {
  require size >= 0
  claim value(reordered(size, plus(first, second)), probe)
    == value(of_two_kinds(size, size + 1, first, second), probe)
  decreases (size, size + 1)

  kinds = Kinds { first, second, probe }
  if size == 0 {
    kinds.one_more_count(0, 0)
  } else {
    kinds.each_position_is_marked(size, size + 1)
    marking_either_kind(size, size, kinds)
    newton_holds(size, size, kinds.either())
    cancel(reordered_on(size, kinds.either()), kinds.share(size, size + 1), size)
  }
}

spec data Kinds { first: List<Item>, second: List<Item>, probe: Probe }

spec fn Kinds.ours(self) -> Point { Point { held: @first, probe: @probe } }

spec fn Kinds.theirs(self) -> Point { Point { held: @second, probe: @probe } }

spec fn Kinds.either(self) -> Point { Point { held: plus(@first, @second), probe: @probe } }

spec fn Kinds.share(self, size: Int, limit: Int) -> Int {
  value(of_two_kinds(size, limit, @first, @second), @probe)
}

proof fn Kinds.one_more_count(self, size: Int, count: Int) {
  claim if count < 0 {
    @share(size, count + 1) == 0 and @share(size, count) == 0
  } else {
    @share(size, count + 1)
      == @share(size, count) + binomial(size, count) * (
        reordered_on(count, @ours()) * reordered_on(size - count, @theirs())
      )
  }

  unfold of_two_kinds(size, count + 1, @first, @second)
}

proof fn Kinds.no_more_fit(self, size: Int, limit: Int) {
  require limit >= size + 1
  claim @share(size, limit) == @share(size, size + 1)
  decreases limit - size

  if limit > size + 1 { @no_more_fit(size, limit - 1) }
}

// The reorderings, once for each position that's in a cycle of at most `marked`.
spec fn newton_sum(size: Int, marked: Int, point: Point) -> Int {
  decreases marked

  if marked <= 0 { return 0 }
  newton_sum(size, marked - 1, point)
    + falling(size, marked) * point.variable(marked) * reordered_on(size - marked, point)
}

proof fn newton_holds(size: Int, marked: Int, point: Point) {
  require size >= 0, marked >= 0
  claim newton_sum(size, marked, point) == size * by_first_cycle_on(size, min(marked, size), point)
  decreases marked

  if marked > 0 {
    newton_holds(size, marked - 1, point)
    falling_runs_out(size, marked)
    if marked <= size { one_more_length(size, marked, point) }
  }
}

// The same for a share of two kinds.
spec fn Kinds.marked(self, size: Int, marked: Int, limit: Int) -> Int {
  decreases marked

  if marked <= 0 { return 0 }
  ours = @ours().variable(marked) * @share(size - marked, limit - marked)
  theirs = @theirs().variable(marked) * @share(size - marked, limit)
  @marked(size, marked - 1, limit) + falling(size, marked) * (ours + theirs)
}

proof fn chosen_before_or_after(size: Int, count: Int, picked: Int) {
  require 0 <= count <= size, picked >= 0
  claim binomial(size, count) * falling(size - count, picked)
    == falling(size, picked) * binomial(size - picked, count)

  picked_before_or_after(size, 1, count, picked)
}

proof fn Kinds.marking_one_count(self, size: Int, marked: Int, count: Int) {
  require 0 <= count <= size, marked >= 0
  claim @marked(size, marked, count + 1)
    == @marked(size, marked, count) + binomial(size, count) * (
      newton_sum(count, marked, @ours()) * reordered_on(size - count, @theirs())
        + reordered_on(count, @ours()) * newton_sum(size - count, marked, @theirs())
    )
  decreases marked

  if marked > 0 {
    @marking_one_count(size, marked - 1, count)
    @marking_ours(size, marked, count)
    @marking_theirs(size, marked, count)
  }
}

proof fn Kinds.marking_ours(self, size: Int, marked: Int, count: Int) {
  require 0 <= count <= size, marked >= 1
  claim falling(size, marked)
      * (@share(size - marked, count + 1 - marked) - @share(size - marked, count - marked))
    == binomial(size, count) * falling(count, marked)
      * (reordered_on(count - marked, @ours()) * reordered_on(size - count, @theirs()))

  @one_more_count(size - marked, count - marked)
  falling_runs_out(count, marked)
  if count >= marked {
    chosen_before_or_after(size, size - count, marked)
    binomial_is_symmetric(size, count)
  }
}

proof fn Kinds.marking_theirs(self, size: Int, marked: Int, count: Int) {
  require 0 <= count <= size, marked >= 1
  claim falling(size, marked) * (@share(size - marked, count + 1) - @share(size - marked, count))
    == binomial(size, count) * falling(size - count, marked)
      * (reordered_on(count, @ours()) * reordered_on(size - count - marked, @theirs()))

  @one_more_count(size - marked, count)
  chosen_before_or_after(size, count, marked)
}

proof fn Kinds.nothing_is_marked(self, size: Int, marked: Int) {
  claim @marked(size, marked, 0) == 0
  decreases marked

  if marked > 0 {
    @nothing_is_marked(size, marked - 1)
    @one_more_count(size - marked, -1)
    @one_more_count(size - marked, 0 - marked)
  }
}

proof fn Kinds.each_position_is_marked(self, size: Int, limit: Int) {
  require size >= 0, 0 <= limit <= size + 1
  claim size * @share(size, limit) == @marked(size, size, limit)
  decreases limit

  count = limit - 1
  @one_more_count(size, count)
  if limit == 0 {
    @nothing_is_marked(size, size)
  } else {
    @each_position_is_marked(size, count)
    @marking_one_count(size, size, count)
    newton_holds(count, size, @ours())
    newton_holds(size - count, size, @theirs())
  }
}

proof fn marking_either_kind(size: Int, marked: Int, kinds: Kinds) {
  require 0 <= marked <= size
  claim kinds.marked(size, marked, size + 1) == newton_sum(size, marked, kinds.either())
  decreases (size, marked)

  if marked > 0 {
    marking_either_kind(size, marked - 1, kinds)
    kinds_can_be_split(size - marked, kinds.first, kinds.second, kinds.probe)
    kinds.no_more_fit(size - marked, size + 1)
  }
}
