// Corrects a trip's counts by as little as it takes to make them possible.
//
// Counters miss people, so a correction adds the boardings and exits that must have been missed.
// The only counts that it removes are those that nothing could explain: exits at the first stop,
// and boardings at the last.
import random
import ./correction_sizes { correction_size, correction_size_before, least_correction, shortfall }
import ./counts { Counts, max_total }

const allowed_percent = 10
const always_allowed = 2  // Otherwise one missed person would reject a quiet trip.

// Both figures are numbers of boardings and exits to add or remove.
pub data TooMuchCorrection { needed: Int, allowed: Int }

// The seed only decides which way each stop's share of the missed people is rounded.
pub fn correct(counted: Counts, seed: u64) -> Counts {
  proved require counted.total() <= max_total
  claim if succeeds { result.total() <= 2 * max_total }
  claim if succeeds {
    result.is_possible() and result.boardings.size == counted.boardings.size
  }

  // **Small corrections.** See `none_is_smaller` for why nothing smaller would do.
  spec least = least_correction(counted)
  claim if succeeds { correction_size(counted, result) == least }
  claim fails == (least > 2 and 10 * least > counted.total())
  claim if fails TooMuchCorrection(reason) {
    reason.needed == least and reason.allowed == max(counted.total() / 10, 2)
  }

  needed = correction_needed(counted)
  allowed = correction_allowed(counted)
  if needed > allowed { fail TooMuchCorrection { needed, allowed } }

  trimmed = without_impossible_ends(counted)
  var rng = random.new(seed)
  boarded = with_missed_boardings(trimmed, edit rng)
  corrected = with_missed_exits(boarded, edit rng)
  proof trimming_lowers_shortfall(counted, trimmed, counted.boardings.size)
  proof correction_size_from_totals(counted, trimmed, corrected, counted.boardings.size)
  corrected
}

fn correction_allowed(counted: Counts) -> Int {
  proved require counted.total() <= max_total

  max((counted.boardings.sum() + counted.exits.sum()) * allowed_percent / 100, always_allowed)
}

// Returns how many boardings and exits have to be added or removed.
fn correction_needed(counted: Counts) -> Int {
  proved require counted.total() <= max_total
  claim result == least_correction(counted)

  var aboard = 0, unexplained_exits = 0
  for stop in 0..counted.stop_count() {
    invariant unexplained_exits == shortfall(counted, stop)
    invariant aboard == counted.load_after(stop - 1) + unexplained_exits

    missed = max(counted.exits[stop] - aboard, 0)
    unexplained_exits += missed
    aboard += missed - counted.exits[stop] + counted.boardings[stop]
  }

  unexplained_exits + aboard
}

fn without_impossible_ends(take counts: Counts) -> Counts {
  claim is_trimmed(old counts, result)

  counts.exits[0] = 0
  counts.boardings[counts.stop_count() - 1] = 0
  counts
}

// Wherever more people get off than are aboard, adds boardings at the stops before.
fn with_missed_boardings(counts: Counts, edit rng: random.Rng) -> Counts {
  proved require counts.exits[0] == 0 and counts.total() <= max_total
  claim result.exits == counts.exits
  claim every stop in 0..counts.exits.size { result.staying_at(stop) >= 0 }
  claim is_raised(counts.boardings, result.boardings, 0, counts.exits.size - 1)
  claim result.boardings.sum() == counts.boardings.sum() + shortfall(counts, counts.exits.size)

  var boardings = counts.boardings, aboard = 0
  for stop, exiting in counts.exits {
    invariant is_raised(counts.boardings, boardings, 0, stop - 1)
    invariant aboard == counts.load_after(stop - 1) + shortfall(counts, stop)
    invariant aboard == boardings[..stop].sum() - counts.exits[..stop].sum()

    // Boardings are only added, so a stop that has been mended stays that way.
    invariant every done in 0..stop { boardings[..done].sum() >= counts.exits[..done + 1].sum() }

    missed = max(exiting - aboard, 0)
    spec before = boardings
    add_missed(edit boardings, counts.boardings, 0, stop, missed, edit rng)

    // The later stops are untouched, so the earlier ones got all the missed boardings.
    prove boardings[stop..] == before[stop..]
    prove boardings[..stop].sum() == before[..stop].sum() + missed
    aboard += missed - exiting + boardings[stop]
  }

  Counts { boardings, exits: counts.exits }
}

// Wherever more people board than get off later, adds exits at the stops after.
fn with_missed_exits(counts: Counts, edit rng: random.Rng) -> Counts {
  proved require counts.boardings.last() == some(0) and counts.boardings.sum() <= max_total
  proved require every stop in 0..counts.exits.size { counts.staying_at(stop) >= 0 }
  claim result.boardings == counts.boardings and result.is_possible()
  claim is_raised(counts.exits, result.exits, 1, counts.exits.size)

  var exits = counts.exits, aboard = 0
  for stop, boarding in reverse counts.boardings {
    invariant is_raised(counts.exits, exits, stop + 1, counts.exits.size)
    invariant aboard == exits[stop..].sum() - counts.boardings[stop..].sum()
    invariant exits.sum() <= counts.boardings.sum()
    invariant every done in stop..exits.size {
      exits[done + 1..].sum() >= counts.boardings[done..].sum()
    }

    missed = max(boarding - aboard, 0)
    spec before = exits
    add_missed(edit exits, counts.exits, stop + 1, exits.size, missed, edit rng)

    // The earlier stops are untouched, so the later ones got all the missed exits.
    prove exits[..stop + 1] == before[..stop + 1]
    prove exits[stop + 1..].sum() == before[stop + 1..].sum() + missed
    aboard += missed - boarding + exits[stop]
  }

  Counts { boardings: counts.boardings, exits }
}

// Shares `missed` people among the stops in `start..end`, in proportion to what was counted there,
// since a busy door misses more people than a quiet one.
fn add_missed(
  edit corrected: List<Size>,
  counted: [Size],
  start: Size,
  end: Size,
  missed: Size,
  edit rng: random.Rng,
) {
  proved require start <= end <= corrected.size and corrected.size == counted.size
  proved require start < end or missed == 0
  proved require corrected.sum() + missed <= max_total and counted.sum() <= max_total
  claim is_raised(old corrected, corrected, start, end)
  claim corrected.sum() == (old corrected).sum() + missed

  // **Shares.** Each stop gets its own, rounded up or down. If none counted anyone, the earliest
  // takes them all.
  spec whole = counted[start..end].sum()
  claim every stop in start..end {
    added = corrected[stop] - (old corrected)[stop]
    if whole > 0 {
      is_share(added, missed, counted[stop], whole)
    } else {
      added == if stop == start { missed } else { 0 }
    }
  }

  if missed == 0 { return }

  total = counted[start..end].sum()
  if total == 0 {
    corrected[start] += missed
    return
  }

  // Each stop passes its fraction of a person on to the next. The first starts with a random one,
  // so every stop's is equally random, and a share of 0.3 goes up three times in ten.
  var carry = rng.below(total)
  spec drawn = carry
  for stop in start..end {
    invariant 0 <= carry < total
    invariant is_raised(old corrected, corrected, start, stop)
    invariant (corrected.sum() - (old corrected).sum()) * total + carry
      == missed * counted[start..stop].sum() + drawn
    invariant every done in start..stop {
      is_share(corrected[done] - (old corrected)[done], missed, counted[done], total)
    }

    // So the product can't overflow.
    prove missed <= max_total and counted[stop] <= total <= max_total
    due = missed * counted[stop] + carry
    corrected[stop] += due / total
    carry = due % total
  }
}

// ## Proofs

// `added` is `missed * part / whole`, rounded up or down.
spec fn is_share(added: Int, missed: Int, part: Int, whole: Int) -> Bool {
  (added * whole - missed * part).abs() < whole
}

// No count has gone down, and only those in `start..end` have gone up.
spec fn is_raised(before: [Size], after: [Size], start: Int, end: Int) -> Bool {
  after.size == before.size and every stop in 0..before.size {
    if start <= stop < end { after[stop] >= before[stop] } else { after[stop] == before[stop] }
  }
}

spec fn is_trimmed(counted: Counts, trimmed: Counts) -> Bool {
  trimmed.exits == counted.exits.with_item_at(0, 0)
    and trimmed.boardings == counted.boardings.with_item_at(counted.boardings.size - 1, 0)
}

proof fn trimming_lowers_shortfall(counted: Counts, trimmed: Counts, end: Int) {
  require is_trimmed(counted, trimmed), 1 <= end <= counted.boardings.size
  claim shortfall(trimmed, end) == shortfall(counted, end) - counted.exits[0]
  claim trimmed.staying_at(end - 1) == counted.staying_at(end - 1) + counted.exits[0]

  if end > 1 { trimming_lowers_shortfall(counted, trimmed, end - 1) }
}

// Trimming only lowers counts, and the rest only raises others, so the totals give the size.
proof fn correction_size_from_totals(
  counted: Counts,
  trimmed: Counts,
  corrected: Counts,
  end: Int,
) {
  require is_trimmed(counted, trimmed), 0 <= end <= counted.boardings.size
  require is_raised(trimmed.boardings, corrected.boardings, 0, counted.boardings.size - 1)
  require is_raised(trimmed.exits, corrected.exits, 1, counted.boardings.size)

  spec removed = total_before(counted, end) - total_before(trimmed, end)
  spec added = total_before(corrected, end) - total_before(trimmed, end)
  claim correction_size_before(counted, corrected, end) == removed + added

  if end > 0 {
    correction_size_from_totals(counted, trimmed, corrected, end - 1)
  }
}

spec fn total_before(counts: Counts, end: Int) -> Int {
  counts.boardings[..end].sum() + counts.exits[..end].sum()
}
