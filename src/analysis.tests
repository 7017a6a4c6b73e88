import ./samples

// Counts are small and stops are few, since that's where rounding matters most.
type Few = Int where 0 <= it <= 4
type FewStops = List<(Few, Few)> where 1 <= it.size <= 4

// Part of an id, which is the same for many trips.
type Affix = Text where it.size <= 30 and it.bytes.all(c => c is '!'..='~')

const copy_count = 500

// Analyzes the same counts under many ids, which differ only by a number.
fn analyze_copies(counted: Counts, prefix: Affix, suffix: Affix) -> List<Analysis> {
  ids: List<TripId> = List.filled_by(copy_count, i => "{prefix}{i}{suffix}")
  ids.map(id => analyze(id, counted).found)
}

// Expects each figure to be the sum of these shares, each rounded up or down, and their errors to
// add up as those of coin tosses do. Fair rounding fails this less than once in ten million times.
fn expect_fair_rounding(figures: [Int], shares: [F64]) {
  least = shares.sum(share => share.floor())
  most = shares.sum(share => share.ceil())
  expect figures.all(figure => least <= F64(figure) <= most)

  variance = shares.sum(share => (share - share.floor()) * (share.ceil() - share))
  error = F64(figures.sum()) - F64(figures.size) * shares.sum()
  expect error.abs() <= 6.0 * (F64(figures.size) * variance).sqrt() + 12.0
}

test "over many trips with the same counts and like ids, rounding favors no ride" (
  first: Few,
  stops: FewStops,
  prefix: Affix,
  suffix: Affix,
) {
  counts = samples.driven(first, stops.map(((boardings, exits)) => {
    samples.SampleStop { boardings, exits }
  }))

  tables = analyze_copies(counts, prefix, suffix).map(found => {
    :accepted(_, rides) = found else panic("possible counts are accepted")
    rides.arrivals
  })

  for to, origins in samples.exact_table(counts) {
    for from, exact in origins {
      expect_fair_rounding(tables.map(it => it[to][from]), [exact])
    }
  }
}

// Gives each of the stops in `start..end` its exact share of the missed people.
fn add_shares(edit shares: List<List<F64>>, counted: [Size], start: Size, end: Size, missed: Int) {
  whole = counted[start..end].sum()
  if whole == 0 { return shares[start].push(F64(missed)) }
  for stop in start..end { shares[stop].push(F64(missed * counted[stop]) / F64(whole)) }
}

// Returns the shares that each stop's boardings are due, and those for its exits.
fn exact_shares(counted: Counts) -> (List<List<F64>>, List<List<F64>>) {
  end = counted.stop_count()
  var on = List.filled(end, List<F64>()), off = copy on, added_on = 0, added_off = 0
  for stop in 1..end {
    missed = counted.exits[..stop + 1].sum() - counted.boardings[..stop].sum() - added_on
    if missed <= 0 { continue }
    add_shares(edit on, counted.boardings, 0, stop, missed)
    added_on += missed
  }

  for stop in reverse 1..end {
    missed = counted.boardings[stop - 1..].sum() - counted.exits[stop..].sum() - added_off
    if missed <= 0 { continue }
    add_shares(edit off, counted.exits, stop, end, missed)
    added_off += missed
  }

  (on, off)
}

// How many got on and off at a stop. Some of each may have been missed.
type Busy = Int where 0 <= it <= 30
data MiscountedStop { boardings: Busy, exits: Busy, missed_on: Few, missed_off: Few }
type MiscountedStops = List<MiscountedStop> where 3 <= it.size <= 6

fn miscounted(stops: MiscountedStops) -> Counts {
  between = stops[1..stops.size - 1].map(stop => {
    samples.SampleStop { boardings: stop.boardings, exits: stop.exits }
  })

  real = samples.driven(stops[0].boardings, between)
  Counts {
    boardings: List.filled_by(stops.size, at => max(real.boardings[at] - stops[at].missed_on, 0)),
    exits: List.filled_by(stops.size, at => max(real.exits[at] - stops[at].missed_off, 0)),
  }
}

test "over many trips with the same counts and like ids, corrections favor no stop" (
  stops: MiscountedStops,
  prefix: Affix,
  suffix: Affix,
) {
  counted = miscounted(stops)
  copies = analyze_copies(counted, prefix, suffix).filter_map(found => {
    if found is :accepted(corrected, _) { corrected } else { none }
  })

  expect copies.is_empty() or copies.size == copy_count

  (on, off) = exact_shares(counted)
  for stop in 0..stops.size {
    expect_fair_rounding(copies.map(it => it.boardings[stop] - counted.boardings[stop]), on[stop])
    expect_fair_rounding(copies.map(it => it.exits[stop] - counted.exits[stop]), off[stop])
  }
}

// These were copied from a run. If they change, servers of different versions will disagree.
test "each id keeps its draws from one version to the next" {
  missed = Counts { boardings: [10, 0, 0, 0], exits: [0, 3, 3, 3] }
  quiet = Counts { boardings: [1, 1, 0, 0], exits: [0, 0, 1, 1] }
  for i, stop in [1, 2, 1, 1, 1, 1, 2, 1, 3, 1, 2, 3] {
    expect analyze("e{i}", missed).found is :accepted(corrected, _) and corrected.exits[stop] == 4
  }

  for i, riders in [1, 1, 1, 0, 1, 1, 0, 0, 0, 1, 1, 1] {
    expect analyze("q{i}", quiet).found is :accepted(_, rides) and rides.arrivals[2][0] == riders
  }
}
