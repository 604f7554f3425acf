import time { Date }
import ./bands { Band }
import ./calls { Call }
import ./modes { Mode }
import ./places { Places }

// One station's account of a contact: an entry in the log, or a confirmation. In both, `call` is
// the other station's, and not the operator's own.
pub data Record { call: Call, band: Band, mode: Mode, at: Moment, places: Places = Places() }

// The date in UTC.
pub fn Record.date(self) -> Date { time.date(@at) }

// How far apart two records' times are.
pub fn Record.gap(self, other: Record) -> Duration { (@at - other.at).abs() }

// Orders records by call sign, band and mode, and then by time.
pub fn Record.sort_key(self) -> (Str, Int, Int, Moment) { (@call, Int(@band), Int(@mode), @at) }

// Whether two records are the same but for their places.
pub fn Record.repeats(self, other: Record) -> Bool {
  @call == other.call and @band == other.band and @mode == other.mode and @at == other.at
}
