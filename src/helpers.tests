// What the tests of several modules share. The command's own setup is in main.tests.
import time
import ./awards { Placed }
import ./bands { Band }
import ./calls { Call }
import ./modes { Mode }
import ./places { Places }
import ./records { Record }
import ./territories { Territory }

pub const noon = "2024-03-01 12:00"

// `when` is written as 2024-03-01 12:00.
pub fn record(call: Call, when: Str, band: Band = :m20, mode: Mode = :cw) -> Record {
  at = time.parse("{when.replace(" ", "T")}:00Z") else panic("that's a time")
  Record { call, band, mode, at }
}

pub fn placed(territory: Territory, contact: Record = record("W1AW", noon)) -> Placed {
  Placed { contact, territory }
}

// A contact that's judged by these places.
pub fn giving(territory: Territory?, given: Places) -> Placed {
  Placed { contact: record("W1AW", noon), territory, places: given }
}
