// A program that uses the package, on bracelets, test layouts and teams of teams.
import symmetry { flippable_ring, from_symmetries, ring, row, unordered }

fn bracelets() {
  bracelet = flippable_ring(6)
  Console.print("A bracelet of 6 beads has the cycle index {bracelet}")
  Console.print("  In 3 colors: {bracelet.count(3)}")
  Console.print("  With 2 beads of each color: {bracelet.count_with([2, 2, 2])}")

  long = flippable_ring(100)
  Console.print("A bracelet of 100 beads")
  Console.print("  In 2 colors: {long.count(2)}") catch overflow {
    Console.print("  In 2 colors, {overflow}. It is {long.big_count(2)}")
  }
}

fn test_layouts() {
  bench = ring(4).of(row(2)).beside(unordered(2))
  Console.print("A turntable of 4 racks with 2 slots each, beside 2 interchangeable spares")
  Console.print("  With 7 samples and 3 controls: {bench.count_with([7, 3])}")

  // The wells are numbered  0 1 2
  //                         3 4 5
  still: List<Int> = [0, 1, 2, 3, 4, 5]
  mirrored: List<Int> = [2, 1, 0, 5, 4, 3]
  upside_down: List<Int> = [3, 4, 5, 0, 1, 2]
  Console.print("A plate of 6 wells that can be flipped either way")
  plate = from_symmetries([still, mirrored, upside_down]) catch :not_closed(missing) {
    Console.print("  The symmetry {missing.symmetry} was missing")
    from_symmetries([still, mirrored, upside_down, missing.symmetry])
  }

  Console.print("  With 4 samples and 2 controls: {plate.count_with([4, 2])}")
}

fn teams() {
  league = unordered(3).of(unordered(4))
  Console.print("3 teams of 4")
  Console.print("  From 6 seniors and 6 juniors: {league.count_with([6, 6])}")
  Console.print("  From 12 named people: {league.count_with(List.filled(12, 1))}")
}

fn main() {
  bracelets()
  test_layouts()
  teams()
}
