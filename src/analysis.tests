import ./samples

// Counts are small and stops are few, since that's where rounding matters most.
type Few = Int where 0 <= it <= 4
type FewStops = List<(Few, Few)> where 1 <= it.size <= 4

// Part of an id, which is the same for many trips.
type Affix = Text where it.size <= 30 and it.bytes.all(c => c is '!'..='~')

const copy_count = 500

// Analyzes the same counts under many ids, which differ only by a number.
fn analyze_copies(counted: Counts, prefix: Affix, suffix: Affix) -> List<Analysis> {
  ids: List<TripId> = List.filled_by(copy_count, i => "{prefix}{i}{suffix}")
  ids.map(id => analyze(id, counted).found)
}

// Expects each figure to be `exact` rounded up or down, and their errors to add up as those of coin
// tosses do. Fair rounding breaks this bound less than once in ten million times.
fn expect_fair_rounding(figures: [Size], exact: F64) {
  expect figures.all(figure => (F64(figure) - exact).abs() < 1.0)

  fraction = exact - exact.floor()
  deviation = (F64(figures.size) * fraction * (1.0 - fraction)).sqrt()
  expect (F64(figures.sum()) - F64(figures.size) * exact).abs() <= 6.0 * deviation + 12.0
}

test "over many trips with the same counts and like ids, rounding favors no ride" (
  first: Few,
  stops: FewStops,
  prefix: Affix,
  suffix: Affix,
) {
  counts = samples.driven(first, stops.map(((boardings, exits)) => {
    samples.SampleStop { boardings, exits }
  }))

  tables = analyze_copies(counts, prefix, suffix).map(found => {
    :accepted(_, rides) = found else panic("possible counts are accepted")
    rides.arrivals
  })

  for to, origins in samples.exact_table(counts) {
    for from, exact in origins { expect_fair_rounding(tables.map(it => it[to][from]), exact) }
  }
}
