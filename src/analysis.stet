// All the work that's done for one trip.
import ./counts { Counts, max_total }
import ./distances { distance, least_correction }
import ./repair { TooMuchCorrection }
import ./travel { TravelTable }

pub type Analysis = accepted(corrected: Counts, rides: TravelTable) | rejected(TooMuchCorrection)

pub fn analyze(counted: Counts) -> Analysis {
  require counted.boardings.sum() + counted.exits.sum() <= max_total

  // **Every trip finishes.** A job that panicked would be retried, and waited for, forever.
  claim terminates
  claim never panics

  spec least = least_correction(counted)
  claim (result is :rejected(_))
    == (least > 2 and 10 * least > counted.boardings.sum() + counted.exits.sum())
  claim if result is :accepted(corrected, rides) {
    corrected.boardings.size == counted.boardings.size
      and corrected.is_possible()
      and distance(counted, corrected) == least
      and rides.matches(corrected)
  }

  corrected = repair.correct(counted) catch reason { return :rejected(reason) }
  :accepted(corrected, travel.estimate(corrected))
}
