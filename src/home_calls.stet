// The rule for when two call signs share a home call, and so are forms of one another.
import time { Date }
import ./calls { Call, Parts }
import ./territories { Atlas }

// A call sign on one day. Each contact is tried against many confirmations, so its side of the rule
// is worked out just once.
pub type Station {
  pub readonly call: read Call,
  parts: Parts,
  home_call: Str?,
  atlas: read Atlas,
  date: Date,
}

pub fn Station.new(call: Call, atlas: Atlas, date: Date) -> Station {
  claim never panics
  claim terminates

  parts = calls.take_apart(call)
  Station { call, parts, home_call: home_call(parts, atlas, date), atlas, date }
}

// W1AW, W1AW/P, VP2E/W1AW and VK9X/W1AW all share one. Suffixes such as /4 and /MM say where a
// station is and not whose it is, so they play no part.
pub fn Station.shares_home(self, other: Call) -> Bool {
  claim never panics
  claim terminates

  // A call sign with no slash is all home call, whatever it looks like.
  if not @call.has('/') { return other.has('/') and other.split('/').has(@call) }
  if not other.has('/') { return @call.split('/').has(other) }

  theirs = calls.take_apart(other)
  has_whole_calls_of(@parts, theirs)
    or has_whole_calls_of(theirs, @parts)
    or (@home_call is some(home) and home_call(theirs, @atlas, @date) == home)
}

// This needs no tables. A prefix may look like a whole call, so every such name has to be there.
fn has_whole_calls_of(parts: Parts, other: Parts) -> Bool {
  other.names.any(calls.is_whole_call)
    and other.names.all(name => not calls.is_whole_call(name) or parts.names.has(name))
}

// The home call that shapes can't show: an only name such as DL2024, or one of two look-alikes.
fn home_call(parts: Parts, atlas: Atlas, date: Date) -> Str? {
  // Of two names that look alike, it's the unlisted one, if just one is listed letter for letter.
  claim if parts.look_alikes() is some(pair) {
    (result is none)
        == (atlas.knows(:prefix, pair.first, date) == atlas.knows(:prefix, pair.second, date))
      and if result is some(home) {
        (home == pair.first or home == pair.second) and not atlas.knows(:prefix, home, date)
      }
  }

  if parts.names is [only] { return only }
  (try atlas.tell_apart(try parts.look_alikes(), date)).home_call
}
