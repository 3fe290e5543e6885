import random

test "a turn in one lane holds up no other, and passes on even if it's given up" {
  var lanes = Lanes {}, tx = Tx.for_test()
  first = lanes.join(edit tx, :large, 1)
  second = lanes.join(edit tx, :large, 2)
  small = lanes.join(edit tx, :small, 3)
  expect lanes.waiting.keys() == [second] and lanes.holders.get(:small) == small
  for _ in 0..2 { lanes.leave(edit tx, :large, first) }  // A cleanup may run twice.
  expect lanes.waiting.is_empty() and lanes.holders.get(:large) == second
}

test "a crowd takes at most three turns for each article, wherever they start" (seed: u64) {
  var rng = random.new(seed), lanes = Lanes {}, tx = Tx.for_test()
  newest = 40
  var places = Map<Int, Int>()  // by ticket
  for _ in 0..=rng.below(30) {
    number = 1 + rng.below(newest)
    places[lanes.join(edit tx, :small, number)] = number
  }

  var turns = 0
  while lanes.holders.get(:small) is some(holder) {
    turns += 1
    number = places.get(holder) else panic("it joined")
    lanes.call_served(edit tx, [number])
    for ticket in places.keys().filter(ticket => not lanes.waiting.has(ticket)) {
      expect places.swap_remove(ticket) == number
      if number < newest { places[lanes.join(edit tx, :small, number + 1)] = number + 1 }
    }

    lanes.leave(edit tx, :small, holder)
  }

  expect places.is_empty() and turns <= 3 * newest + 1
}

test "a catch-up in the middle gets its turn, however many keep coming at both ends" {
  var lanes = Lanes {}, tx = Tx.for_test()
  for number in [1, 1, 100] { _ = lanes.join(edit tx, :small, number) }
  middle = lanes.join(edit tx, :small, 50)
  for _ in 0..9 {
    for number in [1, 100] { _ = lanes.join(edit tx, :small, number) }
    lanes.leave(edit tx, :small, lanes.holders.at(:small))
  }

  expect not lanes.waiting.has(middle)
}
