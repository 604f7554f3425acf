import time
import ./bands { Band }
import ./calls { Call }
import ./modes { Mode }
import ./records { Record }

// `when` is written as 2024-03-01 12:00.
pub fn record(call: Call, when: Str, band: Band = :m20, mode: Mode = :cw) -> Record {
  at = time.parse("{when.replace(" ", "T")}:00Z") else panic("that's a time")
  Record { call, band, mode, at }
}
