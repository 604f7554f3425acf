// Call signs, and what a portable one says about where its station is.

// A call sign in capitals, with any parts that slashes add, as in DL/W1AW/P.
pub type Call = Text where is_call(it)

pub fn is_call(text: Str) -> Bool {
  not text.is_empty()
    and text.bytes.all(byte => byte is 'A'..='Z' | '0'..='9' | '/')
    and not text.starts_with("/")
    and not text.ends_with("/")
    and not text.contains("//")
}

// Accepts any case, and spaces around the call sign.
pub fn parse(text: Str) -> Call? { Call.of(text.trim().upper_ascii()) }

pub type Whereabouts =
  | under(Text)         // The station is in the territory of the prefix that fits this best.
  | exactly(Text)       // It's in this very prefix's territory, and a shorter prefix won't do.
  | either(Text, Text)  // One is a prefix and the other the home call, but they look alike.
  | at_sea_or_aloft
  | unclear

pub spec fn Whereabouts.has_mark(self) -> Bool {
  match self {
    :under(text) | :exactly(text) => text.has('?')
    :either(a, b) => a.has('?') or b.has('?')
    :at_sea_or_aloft | :unclear => false
  }
}

pub fn whereabouts(call: Call) -> Whereabouts {
  // Nothing that's looked up can be taken for a prefix with question marks.
  claim not result.has_mark()

  parts = call.split('/').list()

  // The first part is never a note: in MM/W1AW, MM is Scotland.
  suffixes = parts[1..]
  if suffixes.any(is_at_sea_or_aloft) { return :at_sea_or_aloft }

  first = parts[0]
  match suffixes.filter(suffix => not is_note(suffix)) {
    [] => :under(first)
    [second] => whereabouts_of_two(first, second)
    else => :unclear
  }
}

fn whereabouts_of_two(first: Str, second: Str) -> Whereabouts {
  if is_call_area(second) { return in_call_area(first, second) }

  match (is_whole_call(first), is_whole_call(second)) {
    // Two letters may not be a place at all: DL1ABC/FF is in a nature reserve, and not France (F).
    (true, false) if second.bytes is ['A'..='Z', 'A'..='Z'] => :exactly(second)
    (true, false) => :under(second)
    (false, true) => :under(first)
    else => :either(first, second)
  }
}

// A lone digit replaces the home call's own number, so UA1ABC/9 and UA100AB/9 are in UA9.
fn in_call_area(home: Str, area: Str) -> Whereabouts {
  // In the United States it means the mainland, so KH6ABC/4 isn't in KH4, which is Midway.
  if home[0] is 'K' | 'N' | 'W' { return :under("{home[..1]}{area}") }
  if home.size > 1 and home[0] == 'A' and home[1] is 'A'..='L' { return :under("AA{area}") }

  country = country_prefix(home) else return :unclear
  :under("{country}{area}")
}

// Returns what stands before the call's number. A country has all the call signs that begin with
// one of a few letters, and otherwise its prefix has two characters at least, as S5 and C4 have.
fn country_prefix(home: Str) -> Str? {
  shortest = if home[0] is 'B' | 'F' | 'G' | 'I' | 'K' | 'M' | 'N' | 'R' | 'W' { 1 } else { 2 }
  for at in shortest..home.size {
    if home[at].is_digit() { return home[..at] }
  }

  // A call such as C4A has no number of its own.
  if home.size > 1 and home[1].is_digit() { home[..2] } else { none }
}

fn is_at_sea_or_aloft(suffix: Str) -> Bool { suffix is "MM" | "MM1" | "MM2" | "MM3" | "AM" }
fn is_call_area(suffix: Str) -> Bool { suffix.size == 1 and suffix[0].is_digit() }

const short_notes: [Str] = ["P", "M", "A", "B", "J", "R", "T", "LH", "YL", "AE", "AG", "KT"]

// A note says how a station operates or what it celebrates, and not where it is. No prefix is a
// long word or a number, so DL1ABC/YOTA isn't in Romania (YO).
fn is_note(suffix: Str) -> Bool {
  short_notes.has(suffix)
    or (suffix.size >= 3 and suffix.bytes.all(byte => byte.is_letter()))
    or (suffix.size >= 2 and suffix.bytes.all(byte => byte.is_digit()))
}

// Whether a part has a letter, a later digit and a final letter, as W1AW has and 9A and KH6 don't.
fn is_whole_call(part: Str) -> Bool {
  letter_at = part.bytes.find_where(byte => byte.is_letter()) else return false
  part.bytes[letter_at..].any(byte => byte.is_digit()) and part[part.size - 1].is_letter()
}

// Returns the call sign, and then what's left as each of its final notes is dropped.
pub fn forms(call: Call) -> List<Text> {
  claim result.size > 0 and result[0] == call

  // Each form is the one before it less a slash and a note, and the last has no note to drop.
  claim every at in 1..result.size { without_note(result[at - 1]) == result[at] }
  claim without_note(result[result.size - 1]) is none
  claim every later in 0..result.size {
    every earlier in 0..later { result[later].size < result[earlier].size }
  }

  var found: List<Text> = [call], rest: Str = call
  while rest.cut_last('/') is (shorter, some(suffix)) and is_note(suffix) {
    invariant found.size > 0 and found[0] == call and found[found.size - 1] == rest

    found.push(shorter)
    rest = shorter
  }

  found
}

spec fn without_note(form: Str) -> Str? {
  if form.cut_last('/') is (shorter, some(suffix)) and is_note(suffix) { shorter } else { none }
}

// What's left of a call sign once suffixes such as /P, /4 and /MM are set aside.
pub type Core =
  | one(Str)
  | alike(Str, Str)  // One is a prefix and the other the home call, and only the tables can tell.
  | other

pub fn core(call: Call) -> Core {
  claim never panics
  claim terminates

  (first, some(suffixes)) = call.cut('/') else return :one(call)
  match suffixes.split('/').filter(suffix => not is_set_aside(suffix)) {
    [] => :one(first)
    [second] if is_whole_call(first) == is_whole_call(second) => :alike(first, second)
    else => :other
  }
}

fn is_set_aside(suffix: Str) -> Bool {
  is_note(suffix) or is_call_area(suffix) or is_at_sea_or_aloft(suffix)
}

// Whether their shapes alone show that two call signs have the same home call, as those of W1AW,
// W1AW/P and VP2E/W1AW do.
pub fn plainly_share_home(a: Call, b: Call) -> Bool {
  claim never panics
  claim terminates

  has_home_of(a, b) or has_home_of(b, a)
}

fn has_home_of(call: Call, other: Call) -> Bool {
  if not call.has('/') { return false }

  // A prefix may look like a whole call, so every such part has to be there.
  var has_one = false
  for part in other.split('/') {
    if not is_whole_call(part) and part != other { continue }
    if not call.split('/').has(part) { return false }
    has_one = true
  }

  has_one
}

// Whether one character was changed, added or dropped, or two neighbors were swapped.
pub fn differ_by_one_slip(a: Call, b: Call) -> Bool {
  claim never panics
  claim terminates

  var x = a.bytes, y = b.bytes
  while not x.is_empty() and x.first() == y.first() {
    x = x[1..]
    y = y[1..]
  }

  while not x.is_empty() and x.last() == y.last() {
    x = x[..x.size - 1]
    y = y[..y.size - 1]
  }

  max(x.size, y.size) == 1 or (x.size == 2 and y.size == 2 and x[0] == y[1] and x[1] == y[0])
}
