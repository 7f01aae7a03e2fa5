// Chooses how to count an unordered group for given amounts.
//
// Named colors and colors that trade places have different arithmetic, but both take the method
// that's chosen here, so that neither is much slower than the other. Every method gives the same
// count, and the numbers below only weigh what each one costs.

// The group has `count` copies of a structure, each of which has at most `most` positions and one
// of these `sizes`. `terms` is how many counts are kept for a copy.
//
// The commonest color, or the one that a renaming leaves alone, is the plain one. A copy is mixed
// if it has any other, and no more than `most_mixed` of them can be.
pub data Group {
  count: Size,
  most: Size,
  sizes: read Set<Int>,
  terms: Size,
  most_mixed: Int,
  has_one_plain_copy: Bool,  // Just one arrangement of `most` positions isn't mixed.
}

pub type Method =
  | few_mixed        // Count the mixed copies apart from the plain ones.
  | two_halves(Int)  // Group the copies of less than this size apart from the others.
  | newton           // Use Newton's identity.
  | crowd(Size)      // Add this many copies one at a time, and then the rest, all plain, at once.

// The whole arrangement has `total` positions, which is `slack` fewer than it could have.
pub fn Group.method(self, total: Int, slack: Int) -> Method {
  claim if result is :crowd(grown) {
    grown == @count or (grown < @count and @is_plain_past(grown))
  }

  most = @most * @count
  sizes_needed = min(most, total) - max(most - slack, 0) + 1
  if @has_few_mixed(sizes_needed) { return :few_mixed }
  if @middle_size(sizes_needed) is some(middle) { return :two_halves(middle) }
  if is_crowd(@count, @terms) { :crowd(@copies_to_grow()) } else { :newton }
}

// With one or two sizes, two halves are quicker, since each then has just one. The plain copies are
// grown as a crowd, whose terms are their sizes, so there have to be enough copies for that.
//
// The work rises steeply with the mixed copies. On teams of two to four, it passes that of the
// other methods at about 45 of 100 copies, and 100 of 300. The cube and the square stop at about
// half of that, which is 21 and 44.
//
// It also goes through every size that's needed, even those in gaps. Ten for each copy lets in
// small teams, and keeps out copies whose sizes are far apart.
fn Group.has_few_mixed(self, sizes_needed: Int) -> Bool {
  @sizes.size > 2
    and is_crowd(@count, @sizes.size)
    and F64(@most_mixed).powi(3) <= F64(@count).powi(2)
    and sizes_needed <= 10 * @count
}

// Copies of different sizes make every smaller group's series far larger, so they're grouped in two
// halves, unless putting those together would have too many sizes to work out. Returns the size at
// which the second half starts.
fn Group.middle_size(self, sizes_needed: Int) -> Int? {
  if @sizes.size == 2 or (@sizes.size > 2 and sizes_needed <= 1) {
    @sizes.keys().sorted()[@sizes.size / 2]
  } else {
    none
  }
}

// For each copy, Newton's identity goes back over every smaller group. A crowd doesn't, but it
// keeps a number for each of a copy's terms in every cell, so it waits until the copies outnumber
// those.
// The 24 is a margin, and needn't be exact: on a few dozen small teams, either takes milliseconds.
pub fn is_crowd(count: Size, terms: Size) -> Bool { count > 24 + terms }

// If the plain copies have one arrangement, or no others are needed, then only as many as may be
// mixed have to be added one at a time.
fn Group.copies_to_grow(self) -> Size {
  if @most == 0 { return 0 }
  has_one_size = @sizes.size == 1 and @sizes.has(@most)
  if has_one_size and (@most_mixed == 0 or @has_one_plain_copy) {
    min(@most_mixed, @count)
  } else {
    @count
  }
}

// Past this many, the copies are all plain and of one size, and leave nothing else to choose.
pub spec fn Group.is_plain_past(self, grown: Int) -> Bool {
  if @most == 0 { return grown == 0 }
  @sizes.size == 1
    and @sizes.has(@most)
    and grown >= @most_mixed
    and (grown == 0 or @has_one_plain_copy)
}
