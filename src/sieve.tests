import random

fn kept_of(chains: [List<Int>], links_left: Int) -> List<List<Int>> {
  var sieve = Sieve(), steps_tried = 0, kept = List<List<Int>>()
  for equals in chains {
    if sieve.admits((0, Course {}), equals, links_left, edit steps_tried) { kept.push(equals) }
  }

  kept
}

expect kept_of([[], [1]], 7) == [[]]
expect kept_of([[1], [1, 2], [2]], 7) == [[1], [2]]
expect kept_of([[1], [2], [3], [4]], 2) == [[1], [2], [3]]

// Every choice of `size` among the senses below `count`.
fn choices(count: Int, size: Int) -> List<List<Int>> {
  if size == 0 { return [[]] }
  if count < size { return [] }
  choices(count - 1, size) + choices(count - 1, size - 1).map(rest => rest + [count - 1])
}

fn is_open(way_on: [Int], chains: [List<Int>]) -> Bool {
  chains.any(equals => not equals.any(sense => way_on.has(sense)))
}

test "a way on that's open to any chain is open to one of the few that are kept" (seed: u32) {
  var rng = random.new(seed)
  passed = rng.below(8)
  var chains = choices(9, passed)
  rng.shuffle(edit chains)
  chains.truncate(1 + rng.below(chains.size))

  kept = kept_of(chains, 7 - passed)
  expect kept.size <= 35
  for way_on in choices(9, 7 - passed) { expect is_open(way_on, kept) == is_open(way_on, chains) }
}
