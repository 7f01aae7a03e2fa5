// Amounts of three colors, and which of them matter to a question.

import ./budget { Budget }

// An amount for each of three colors, which is the monomial x^red y^green z^blue.
pub data Cell { red: Size, green: Size, blue: Size }

pub fn Cell.size(self) -> Int { @red + @green + @blue }

pub fn Cell.is_within(self, other: Cell) -> Bool {
  @red <= other.red and @green <= other.green and @blue <= other.blue
}

// The other cell has to be within this one.
pub fn Cell.minus(self, other: Cell) -> Cell {
  Cell { red: @red - other.red, green: @green - other.green, blue: @blue - other.blue }
}

pub fn Cell.stretched(self, factor: Size) -> Cell {
  Cell { red: @red * factor, green: @green * factor, blue: @blue * factor }
}

// Returns the same amounts, with the least for red and the most for blue.
pub fn Cell.sorted(self) -> Cell {
  low = min(@red, @green)
  high = max(@red, @green)
  Cell { red: min(low, @blue), green: max(low, min(high, @blue)), blue: max(high, @blue) }
}

// Returns each distinct order of the same amounts. They have to be sorted.
pub fn Cell.orders(self) -> List<Cell> {
  (a, b, c) = (@red, @green, @blue)
  if a == c { return [self] }
  if a == b or b == c { return [self, cell(b, c, a), cell(c, a, b)] }
  [self, cell(b, c, a), cell(c, a, b), cell(c, b, a), cell(b, a, c), cell(a, c, b)]
}

pub fn cell(red: Size, green: Size, blue: Size) -> Cell { Cell { red, green, blue } }

// A piece of an arrangement can't have more of a color than the whole has. Nor can it fall short of
// its own most positions by more than the whole does, which is the `slack`. The amounts are sorted.
pub data Bounds { amounts: Cell, slack: Size }

// Says whether a sorted cell matters, in a piece that has at most `most` positions.
pub fn Bounds.admit(self, cell: Cell, most: Size) -> Bool {
  cell.is_within(@amounts) and cell.size() >= most - @slack
}

// Returns the sorted cells of one size that are within `limit`, by rising red and then green. It
// first pays for filling them in, which takes `work` for each, since there may be too many to list.
pub fn sorted_cells(size: Size, limit: Cell, work: Int, edit budget: Budget) -> List<Cell> {
  fewest_red = max(size - limit.green - limit.blue, 0)
  most_red = min(limit.red, size / 3)
  greens = min(limit.green, size / 2) - max(size - limit.red - limit.blue, 0) + 1
  budget.spend(F64(max(most_red - fewest_red + 1, 0)) * F64(max(greens, 0)) * F64(work + 10) / 2.0)

  var cells = List<Cell>()
  for red in fewest_red..most_red + 1 {
    for green in max(red, size - red - limit.blue)..min(limit.green, (size - red) / 2) + 1 {
      cells.push(Cell { red, green, blue: size - red - green })
    }
  }

  cells
}
