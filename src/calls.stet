// Call signs, and what a portable one says about where its station is.

// A call sign in capitals, with any parts that slashes add, as in DL/W1AW/P.
pub type Call = Text where is_call(it)

pub fn is_call(text: Str) -> Bool {
  not text.is_empty()
    and text.bytes.all(byte => byte is 'A'..='Z' | '0'..='9' | '/')
    and not text.starts_with("/")
    and not text.ends_with("/")
    and not text.contains("//")
}

// Accepts any case, and spaces around the call sign.
pub fn parse(text: Str) -> Call? { Call.of(text.trim().upper_ascii()) }

// A call sign's parts, by what they're for. Notes such as /P are left out.
pub data Parts {
  names: List<Str>,       // The home call and any prefixes, in the order that they're written.
  call_areas: List<Str>,  // The lone digits, as in UA1ABC/9.
  is_at_sea_or_aloft: Bool,
}

// The first part is always a name: in MM/W1AW, MM is Scotland.
pub fn take_apart(call: Call) -> Parts {
  claim never panics
  claim terminates
  claim result.names.size > 0 and result.names[0] == call.split('/').list()[0]
  claim every name in result.names { call.split('/').list().has(name) and not name.has('?') }
  claim every area in result.call_areas { is_call_area(area) }

  var parts = Parts { names: [], call_areas: [], is_at_sea_or_aloft: false }
  for part in call.split('/') {
    if parts.names.is_empty() {
      parts.names.push(part)
    } else if is_at_sea_or_aloft(part) {
      parts.is_at_sea_or_aloft = true
    } else if is_call_area(part) {
      parts.call_areas.push(part)
    } else if not is_note(part) {
      parts.names.push(part)
    }
  }

  parts
}

// One is a prefix and the other the home call, as in VP2E/K1A, and only the tables can tell which.
pub data LookAlikes { first: Str, second: Str }

pub fn Parts.look_alikes(self) -> LookAlikes? {
  [first, second] = @names else return none
  if is_whole_call(first) == is_whole_call(second) { LookAlikes { first, second } } else { none }
}

pub type Whereabouts =
  | under(Text)         // The station is in the territory of the prefix that fits this best.
  | exactly(Text)       // It's in this very prefix's territory, and a shorter prefix won't do.
  | either(LookAlikes)  // It's in the territory of the one that's a prefix.
  | at_sea_or_aloft
  | unclear

pub spec fn Whereabouts.has_wildcard(self) -> Bool {
  match self {
    :under(text) | :exactly(text) => text.has('?')
    :either(pair) => pair.first.has('?') or pair.second.has('?')
    :at_sea_or_aloft | :unclear => false
  }
}

pub fn whereabouts(call: Call) -> Whereabouts {
  // Nothing that's looked up can be taken for a prefix with wildcards.
  claim not result.has_wildcard()

  parts = take_apart(call)
  if parts.is_at_sea_or_aloft { return :at_sea_or_aloft }

  match (parts.names[..], parts.call_areas[..]) {
    ([home], []) => :under(home)
    ([home], [area]) => in_call_area(home, area)
    ([_, _], []) if parts.look_alikes() is some(pair) => :either(pair)
    ([first, second], []) => if is_whole_call(first) { by_suffix(second) } else { :under(first) }
    else => :unclear
  }
}

// Two letters may not be a place at all: DL1ABC/FF is in a nature reserve, and not France (F).
fn by_suffix(suffix: Str) -> Whereabouts {
  if suffix.bytes is ['A'..='Z', 'A'..='Z'] { :exactly(suffix) } else { :under(suffix) }
}

// A lone digit replaces the home call's own number, so UA1ABC/9 and UA100AB/9 are in UA9.
fn in_call_area(home: Str, area: Str) -> Whereabouts {
  // In the United States it means the mainland, so KH6ABC/4 isn't in KH4, which is Midway.
  if home[0] is 'K' | 'N' | 'W' { return :under("{home[..1]}{area}") }
  if home.size > 1 and home[0] == 'A' and home[1] is 'A'..='L' { return :under("AA{area}") }

  country = country_prefix(home) else return :unclear
  :under("{country}{area}")
}

// Returns what stands before the call's number. A country has all the call signs that begin with
// one of a few letters, and otherwise its prefix has two characters at least, as S5 and C4 have.
fn country_prefix(home: Str) -> Str? {
  shortest = if home[0] is 'B' | 'F' | 'G' | 'I' | 'K' | 'M' | 'N' | 'R' | 'W' { 1 } else { 2 }
  for at in shortest..home.size {
    if home[at].is_digit() { return home[..at] }
  }

  // A call such as C4A has no number of its own.
  if home.size > 1 and home[1].is_digit() { home[..2] } else { none }
}

fn is_at_sea_or_aloft(suffix: Str) -> Bool { suffix is "MM" | "MM1" | "MM2" | "MM3" | "AM" }
fn is_call_area(suffix: Str) -> Bool { suffix.size == 1 and suffix[0].is_digit() }

const short_notes: [Str] = ["P", "M", "A", "B", "J", "R", "T", "LH", "YL", "AE", "AG", "KT"]

// A note says how a station operates or what it celebrates, and not where it is. No prefix is a
// long word or a number, so DL1ABC/YOTA isn't in Romania (YO).
fn is_note(suffix: Str) -> Bool {
  short_notes.has(suffix)
    or (suffix.size >= 3 and suffix.bytes.all(byte => byte.is_letter()))
    or (suffix.size >= 2 and suffix.bytes.all(byte => byte.is_digit()))
}

// Whether a part has a letter, a later digit and a final letter, as W1AW has and 9A and KH6 don't.
pub fn is_whole_call(part: Str) -> Bool {
  letter_at = part.bytes.find_where(byte => byte.is_letter()) else return false
  part.bytes[letter_at..].any(byte => byte.is_digit()) and part[part.size - 1].is_letter()
}

// Returns the call sign, and then what's left as each of its final notes is dropped.
pub fn forms(call: Call) -> List<Text> {
  claim result.size > 0 and result[0] == call

  // Each form is the one before it less a slash and a note, and the last has no note to drop.
  claim every at in 1..result.size { without_note(result[at - 1]) == result[at] }
  claim without_note(result[result.size - 1]) is none
  claim every later in 0..result.size {
    every earlier in 0..later { result[later].size < result[earlier].size }
  }

  var found: List<Text> = [call], rest: Str = call
  while rest.cut_last('/') is (shorter, some(suffix)) and is_note(suffix) {
    invariant found.size > 0 and found[0] == call and found[found.size - 1] == rest

    found.push(shorter)
    rest = shorter
  }

  found
}

spec fn without_note(form: Str) -> Str? {
  if form.cut_last('/') is (shorter, some(suffix)) and is_note(suffix) { shorter } else { none }
}

// Whether one character was changed, added or dropped, or two neighbors were swapped.
pub fn differ_by_one_slip(a: Call, b: Call) -> Bool {
  claim never panics
  claim terminates

  var x = a.bytes, y = b.bytes
  while not x.is_empty() and x.first() == y.first() {
    x = x[1..]
    y = y[1..]
  }

  while not x.is_empty() and x.last() == y.last() {
    x = x[..x.size - 1]
    y = y[..y.size - 1]
  }

  max(x.size, y.size) == 1 or (x.size == 2 and y.size == 2 and x[0] == y[1] and x[1] == y[0])
}
