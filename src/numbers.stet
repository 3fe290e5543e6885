// Ranges of articles' numbers.

const max_ranges = 1000  // that are noted for one catch-up

// Consecutive numbers, with both ends included.
pub data NumberRange { from: Int, to: Int } where from <= to

// The numbers of the new articles that a catch-up has to go back for.
pub type NotedNumbers { ranges: List<NumberRange> = [] }
  // They're in order, so taking one range never jumps over another.
  claim every later in 0..@ranges.size {
    every earlier in 0..later { @ranges[earlier].to < @ranges[later].from }
  }

pub fn NotedNumbers.new() -> NotedNumbers { NotedNumbers {} }

pub spec fn NotedNumbers.has(self, number: Int) -> Bool {
  any range in @ranges { range.from <= number <= range.to }
}

pub spec fn NotedNumbers.ends_by(self, last: Int) -> Bool {
  every range in @ranges { range.to <= last }
}

pub fn NotedNumbers.is_empty(self) -> Bool {
  claim if result {
    every number: Int { not @has(number) }
  }

  @ranges.is_empty()
}

// Once there are many ranges, the last one grows to take in articles that the reader doesn't want.
// That only costs its catch-up some time.
pub fn NotedNumbers.add(edit self, number: Int) {
  require @ranges.last() is not some(previous) or previous.to < number
  claim @has(number) and @ends_by(number)
  claim every earlier: Int {
    if (old self).has(earlier) { @has(earlier) }
  }

  if @ranges.last() is some(last) and (last.to + 1 == number or @ranges.size >= max_ranges) {
    @ranges[@ranges.size - 1] = NumberRange { ..last, to: number }
  } else {
    @ranges.push(NumberRange { from: number, to: number })
  }
}

// Takes the first range that's left once the numbers below `from` are dropped.
pub fn NotedNumbers.take_from(edit self, from: Int) -> NumberRange? {
  claim match result {
    some(taken) => taken.from >= from
    none => @is_empty()
  }

  claim every last: Int {
    if (old self).ends_by(last) {
      @ends_by(last) and (result is not some(taken) or taken.to <= last)
    }
  }

  // Each of the others is either taken, or still noted and beyond those that are.
  claim every number: Int {
    if number >= from and (old self).has(number) {
      result is some(taken) and taken.from <= number and (number <= taken.to or @has(number))
    }
  }

  while not @ranges.is_empty() {
    first = @ranges.remove(0)
    if first.to >= from { return NumberRange { ..first, from: max(first.from, from) } }
  }

  none
}
