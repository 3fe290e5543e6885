// Ranges of articles' numbers.

const max_ranges = 1000  // that are noted for one catch-up

// Consecutive numbers, with both ends included.
pub data NumberRange { from: Int, to: Int } where from <= to

// The numbers of the new articles that a catch-up has to go back for.
pub type NotedNumbers { ranges: List<NumberRange> = [] }

pub fn NotedNumbers.new() -> NotedNumbers { NotedNumbers {} }

pub spec fn NotedNumbers.has(self, number: Int) -> Bool {
  any range in @ranges { range.from <= number <= range.to }
}

// Once there are many ranges, the last one grows to take in articles that the reader doesn't want.
// That only costs its catch-up some time.
pub fn NotedNumbers.add(edit self, number: Int) {
  claim @has(number)
  claim every earlier: Int {
    if (old self).has(earlier) { @has(earlier) }
  }

  if @ranges.last() is some(last)
      and last.to < number
      and (last.to + 1 == number or @ranges.size >= max_ranges) {
    @ranges[@ranges.size - 1] = NumberRange { ..last, to: number }
  } else {
    @ranges.push(NumberRange { from: number, to: number })
  }
}

pub fn NotedNumbers.take_first(edit self) -> NumberRange? {
  if @ranges.is_empty() { none } else { @ranges.remove(0) }
}
