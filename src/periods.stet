import time { Date }

// A run of days that includes both of its ends. Either end may be open.
pub data Period { from: Date? = none, to: Date? = none } where is_in_order(from, to)

pub fn is_in_order(from: Date?, to: Date?) -> Bool {
  if from is some(first) and to is some(last) { first <= last } else { true }
}

pub fn Period.covers(self, date: Date) -> Bool {
  claim result
    == not ((@from is some(first) and date < first) or (@to is some(last) and date > last))

  is_in_order(@from, date) and is_in_order(date, @to)
}

pub fn Period.overlaps(self, other: Period) -> Bool {
  claim every date: Date {
    if @covers(date) and other.covers(date) { result }
  }

  // Periods that overlap do share a day, as one of their own ends shows.
  claim if result and (@from else other.from else @to else other.to) is not none {
    any date in [@from, other.from, @to, other.to] {
      date is some(day) and @covers(day) and other.covers(day)
    }
  }

  is_in_order(@from, other.to) and is_in_order(other.from, @to)
}
