// All the work that's done for one trip.
import random
import xxh
import ./correction_sizes { correction_size, least_correction }
import ./counts { Counts, max_total }
import ./repair { TooMuchCorrection }
import ./ride_tables { RideTable }
import ./trips { TripId }

pub type Analysis = accepted(corrected: Counts, rides: RideTable) | rejected(TooMuchCorrection)

// The limit as README.md gives it. It doesn't use the repair's constants, so that it checks them.
pub spec fn allowance(counted: Counts) -> Int { max(counted.total() / 10, 2) }

pub spec fn is_right_to_accept(counted: Counts, corrected: Counts, rides: RideTable) -> Bool {
  least_correction(counted) <= allowance(counted)
    and corrected.boardings.size == counted.boardings.size
    and corrected.is_possible()
    and correction_size(counted, corrected) == least_correction(counted)
    and rides.matches(corrected)
}

pub spec fn is_right_to_reject(counted: Counts, reason: TooMuchCorrection) -> Bool {
  reason.needed == least_correction(counted)
    and reason.allowed == allowance(counted)
    and reason.needed > reason.allowed
}

pub spec fn Analysis.is_right_for(self, counted: Counts) -> Bool {
  match self {
    :accepted(corrected, rides) => is_right_to_accept(counted, corrected, rides)
    :rejected(reason) => is_right_to_reject(counted, reason)
  }
}

// Some counts and their analysis. Only this module can make one, so the claim still holds when a
// job hands it to the store.
pub type Analyzed { pub readonly counted: Counts, pub readonly found: Analysis }
  claim @found.is_right_for(@counted)

// It uses no clock, randomness or saved data, so the same id and counts always get the same result.
pub fn analyze(id: TripId, counted: Counts) -> Analyzed uses nothing {
  // This is `total()`, spelled out so that it's tested on the counts that come from the store.
  require counted.boardings.sum() + counted.exits.sum() <= max_total
  claim result.counted == counted

  // **Every trip finishes.** A job that panicked would be retried, and waited for, forever.
  claim terminates
  claim never panics

  var seeds = random.new(seed_for(id, counted))
  corrected = repair.correct(counted, seeds.next()) catch reason {
    return Analyzed { counted, found: :rejected(reason) }
  }

  Analyzed { counted, found: :accepted(corrected, ride_tables.estimate(corrected, seeds.next())) }
}

// Each trip gets draws of its own, even if many have the same counts and nearly the same id.
// Servers have to agree on a trip's result, so neither this nor how the draws are used may change
// lightly.
fn seed_for(id: TripId, counted: Counts) -> u64 {
  var seed: u64 = 0
  for stop, boarding in counted.boardings {
    seed = (seed *% 1_000_003 +% u64(boarding)) *% 1_000_003 +% u64(counted.exits[stop])
  }

  xxh.xxh64(id, seed)
}
