fn corrected(boardings: List<Size>, exits: List<Size>, seed: u64 = 0) -> (List<Size>, List<Size>) {
  counts = correct(Counts { boardings, exits }, seed)
  (counts.boardings, counts.exits)
}

test "possible counts are left alone" {
  expect corrected([3, 2, 0], [0, 1, 4]) == ([3, 2, 0], [0, 1, 4])
  expect corrected([0, 0], [0, 0]) == ([0, 0], [0, 0])
}

test "missed boardings go before the shortfall, in proportion to the counts" {
  expect corrected([30, 10, 0, 50, 0], [0, 0, 44, 0, 50]) == ([33, 11, 0, 50, 0], [0, 0, 44, 0, 50])
}

test "missed exits go after the bus was last empty, in proportion to the counts" {
  expect corrected([50, 44, 0, 0], [0, 50, 10, 30]) == ([50, 44, 0, 0], [0, 50, 11, 33])
}

test "whatever the seed, shares that are whole aren't rounded" (seed: u64) {
  expect corrected([66, 0, 0, 0], [0, 10, 20, 30], seed) == ([66, 0, 0, 0], [0, 11, 22, 33])
}

test "whatever the seed, the earliest stop takes them if none counted anyone" (seed: u64) {
  expect corrected([1, 0, 0, 0], [0, 0, 0, 0], seed) == ([1, 0, 0, 0], [0, 1, 0, 0])
  expect corrected([0, 0, 0, 0], [0, 0, 0, 1], seed) == ([1, 0, 0, 0], [0, 0, 0, 1])
}

test "someone who boards at a stop can't explain an exit there" {
  expect corrected([1, 5, 0], [0, 2, 4]) == ([2, 5, 0], [0, 2, 5])
}

test "exits at the first stop and boardings at the last are removed" {
  expect corrected([5, 1], [1, 5]) == ([5, 0], [0, 5])
}

test "a trip may be corrected by a tenth of its counts, or by two" {
  expect corrected([55, 0], [0, 45]) == ([55, 0], [0, 55])
  expect corrected([60, 0], [0, 49]) fails TooMuchCorrection { needed: 11, allowed: 10 }
  expect corrected([0, 0], [0, 2]) == ([2, 0], [0, 2])
  expect corrected([0, 0], [0, 3]) fails TooMuchCorrection { needed: 3, allowed: 2 }
}

test "totals that agree don't hide a bus that carried fewer than nobody" {
  expect corrected([0, 0, 20, 0], [0, 20, 0, 0]) fails TooMuchCorrection { needed: 40, allowed: 4 }
}
