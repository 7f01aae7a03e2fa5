// Amounts of three named colors.

import ../polynomial/cycle_type { Positive }
import ../specs/formal_series { Powers }
import ../work/budget { Budget }
import ./bounds { Amounts, Bounds }

// An amount for each of three colors, which is the monomial x^red y^green z^blue.
pub data Cell { red: Size, green: Size, blue: Size }

pub Cell is Amounts {
  fn size(self) -> Int { @red + @green + @blue }

  fn is_within(self, other: Cell) -> Bool {
    @red <= other.red and @green <= other.green and @blue <= other.blue
  }

  fn shrunk(self, factor: Positive) -> Cell {
    Cell { red: @red / factor, green: @green / factor, blue: @blue / factor }
  }
}

pub fn Cell.plus(self, other: Cell) -> Cell {
  Cell { red: @red + other.red, green: @green + other.green, blue: @blue + other.blue }
}

// Returns none if that leaves an amount that no structure could have. Blue is given `more_blue`
// first, which may take it past the most positions for a moment.
pub fn Cell.minus(self, other: Cell, more_blue: Size = 0) -> Cell? {
  Cell {
    red: try Size.of(@red - other.red),
    green: try Size.of(@green - other.green),
    blue: try Size.of(@blue + more_blue - other.blue),
  }
}

pub fn Cell.stretched(self, factor: Size) -> Cell {
  Cell { red: @red * factor, green: @green * factor, blue: @blue * factor }
}

// Returns the same amounts, with the least for red and the most for blue.
pub fn Cell.sorted(self) -> Cell {
  claim result.powers() == @powers().sorted()

  low = min(@red, @green)
  high = max(@red, @green)
  Cell { red: min(low, @blue), green: max(low, min(high, @blue)), blue: max(high, @blue) }
}

// Swaps green with red, or else with blue.
pub fn Cell.swapped(self, with_red: Bool) -> Cell {
  if with_red { cell(@green, @red, @blue) } else { cell(@red, @blue, @green) }
}

// Returns each distinct order of the same amounts. They have to be sorted.
pub fn Cell.orders(self) -> List<Cell> {
  claim every order in result { order.size() == @size() }
  claim if @is_sorted() {
    every at: Powers {
      result.count(order => order.powers() == at) == Int(at.sorted() == @powers())
    }
  }

  (a, b, c) = (@red, @green, @blue)
  if a == c { return [self] }
  if a == b or b == c { return [self, cell(b, c, a), cell(c, a, b)] }
  [self, cell(b, c, a), cell(c, a, b), cell(c, b, a), cell(b, a, c), cell(a, c, b)]
}

pub fn cell(red: Size, green: Size, blue: Size) -> Cell { Cell { red, green, blue } }

// Returns the sorted cells of one size that are within `limit`, by rising red and then green. It
// first pays for filling them in, which takes `work` for each, since there may be too many to list.
pub fn sorted_cells(size: Size, limit: Cell, work: Int, edit budget: Budget) -> List<Cell> {
  claim if succeeds { are_sorted_cells(result, size, limit) }

  fewest_red = max(size - limit.green - limit.blue, 0)
  most_red = min(limit.red, size / 3)
  greens = min(limit.green, size / 2) - max(size - limit.red - limit.blue, 0) + 1
  budget.spend(F64(max(most_red - fewest_red + 1, 0)) * F64(max(greens, 0)) * F64(work + 10) / 2.0)

  var cells = List<Cell>()
  for red in fewest_red..most_red + 1 {
    for green in max(red, size - red - limit.blue)..min(limit.green, (size - red) / 2) + 1 {
      invariant are_cells_before(cells, size, limit, red, green)

      cells.push(Cell { red, green, blue: size - red - green })
    }
  }

  cells
}

// The claims are written in terms of these definitions, which are never compiled.

pub spec fn Cell.powers(self) -> Powers { formal_series.powers(@red, @green, @blue) }

pub spec fn Cell.is_sorted(self) -> Bool { @red <= @green <= @blue }

pub spec fn admits(bounds: Bounds, sorted: Powers, most: Int) -> Bool {
  sorted.is_within(bounds.amounts.powers()) and sorted.size() >= most - bounds.slack
}

pub proof fn admit_is_right(bounds: Bounds, cell: Cell, most: Size) {
  claim bounds.admit(cell, most) == admits(bounds, cell.powers(), most)
}

// What each copy has, if copies that are alike can make up this cell.
pub spec fn Cell.share_of(self, copies: Int) -> Cell? {
  require copies >= 1

  if @powers().is_multiple_of(copies) { cell_for(@powers().shrunk(copies)) } else { none }
}

pub spec fn cell_for(at: Powers) -> Cell? {
  Cell { red: try Size.of(at.red), green: try Size.of(at.green), blue: try Size.of(at.blue) }
}

pub spec fn Cell.comes_before(self, red: Int, green: Int) -> Bool {
  @red < red or (@red == red and @green < green)
}

pub spec fn Cell.belongs(self, size: Int, limit: Cell) -> Bool {
  @is_sorted() and @powers().size() == size and @powers().is_within(limit.powers())
}

pub spec fn are_sorted_cells(cells: [Cell], size: Int, limit: Cell) -> Bool {
  are_in_order(cells) and every cell: Cell { cells.has(cell) == cell.belongs(size, limit) }
}

spec fn are_cells_before(cells: [Cell], size: Int, limit: Cell, red: Int, green: Int) -> Bool {
  are_in_order(cells) and every cell: Cell {
    cells.has(cell) == (cell.belongs(size, limit) and cell.comes_before(red, green))
  }
}

pub spec fn are_in_order(cells: [Cell]) -> Bool {
  every later in 0..cells.size {
    every earlier in 0..later {
      cells[earlier].comes_before(cells[later].red, cells[later].green)
    }
  }
}
