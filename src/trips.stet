// A trip, as an analyst sends it.
import ./counts { Counts }

// These limits are well beyond any real bus. They bound the work and memory that one call can take.
pub const max_stops = 250
pub const max_door_count = 999
pub const max_name_size = 64

pub type TripId = Text where is_name(it)
pub type StopName = Text where is_name(it)

pub fn is_name(text: Str) -> Bool {
  1 <= text.size <= max_name_size and text.bytes.all(c => c is '!'..='~')
}

// A stop may appear more than once, as it does on a circular route.
pub data Trip { stops: List<StopName>, counted: Counts }
  where stops.size == counted.boardings.size and stops.size <= max_stops
