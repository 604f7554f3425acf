import random

fn day(text: Str) -> Date { Date.read(text) else panic("that's a date") }

fn sample() -> Atlas {
  var atlas = Atlas.new()
  for (pattern, territory) in [
    ("K", "USA"),
    ("W", "USA"),
    ("KH6", "Hawaii"),
    ("DL", "Germany"),
    ("VP2E", "Anguilla"),
  ] {
    atlas.add(:prefix, Entry { pattern, territory })
  }

  until_1992 = Period { to: day("1992-12-31") }
  from_1993 = Period { from: day("1993-01-01") }
  atlas.add(:prefix, Entry { pattern: "OK", territory: "Czechoslovakia", period: until_1992 })
  atlas.add(:prefix, Entry { pattern: "OK", territory: "Czechia", period: from_1993 })
  atlas.add(:prefix, Entry { pattern: "KZ5", territory: "Canal Zone", period: until_1992 })
  atlas.add(:exception, Entry { pattern: "KH6XX", territory: "USA", period: from_1993 })
  atlas.add(:exception, Entry { pattern: "W1AW/MM", territory: "Hawaii" })
  atlas.add(:exception, Entry { pattern: "DL0BAD", territory: none })
  atlas
}

fn territory_of(call: Call, date: Str = "2020-01-01") -> Territory? {
  sample().locate(call, day(date)).territory()
}

// Each prefix is for a territory of its own name.
fn listing(prefixes: [Text]) -> Atlas {
  var atlas = Atlas.new()
  for prefix in prefixes {
    atlas.add(:prefix, Entry { pattern: Pattern(prefix), territory: Territory(prefix) })
  }

  atlas
}

// The prefix that decides, in a table that `listing` made.
fn decider(atlas: Atlas, call: Str) -> Territory? {
  atlas.locate(Call(call), day("2020-01-01")).territory()
}

const letters: List<Text> = "ABCDEFGHIJKLMNOPQRSTUVWXYZ".chars.map(letter => "{letter}")

// Prefixes

test "the longest prefix decides" {
  expect territory_of("K1ABC") == "USA"
  expect territory_of(each("KH6ABC", "W1AW/KH6", "KH6/DL1ABC/P")) == "Hawaii"
  expect territory_of("KH6ABC/4") == "USA"
}

test "a prefix changes hands from one day to the next" {
  expect territory_of("OK1ABC", "1992-12-31") == "Czechoslovakia"
  expect territory_of("OK1ABC", "1993-01-01") == "Czechia"
  expect territory_of("KZ5A", "1992-12-31") == "Canal Zone"
  expect territory_of("KZ5A", "9999-12-31") == "USA"
}

// Exceptions

test "an exception beats a prefix, on its own days" {
  expect territory_of(each("KH6XX", "KH6XX/P", "KH6XX/P/QRP")) == "USA"
  expect territory_of("KH6XX", "1992-12-31") == "Hawaii"
  expect territory_of("W1AW/MM") == "Hawaii"
  expect territory_of("DL0BAD") is none
}

test "of the exceptions in force, the one that keeps the most suffixes wins" {
  until_1992 = Period { to: day("1992-12-31") }
  fiji = Entry { pattern: "3D2AG", territory: "Fiji" }
  rotuma = Entry { pattern: "3D2AG/P", territory: "Rotuma", period: until_1992 }
  var atlas = Atlas.new()
  for entry in each([fiji, rotuma], [rotuma, fiji]) { atlas.add(:exception, entry) }

  for (call, date, entry) in [
    ("3D2AG/P/QRP", "1992-12-31", rotuma),
    ("3D2AG/P", "1992-12-31", rotuma),
    ("3D2AG/QRP/P", "1992-12-31", fiji),
    ("3D2AG", "1992-12-31", fiji),
    ("3D2AG/P/QRP", "1993-01-01", fiji),
  ] {
    expect atlas.locate(Call(call), day(date)) == :by_exception(entry)
  }
}

test "an exception doesn't cover other call signs" {
  expect territory_of("KH6XXX") == "Hawaii"
  expect territory_of("DL/KH6XX") == "Germany"
}

// Portable call signs

test "the table tells a prefix from a home call that looks like it" {
  expect territory_of(each("VP2E/K1A", "K1A/VP2E", "W1AW/VP2E")) == "Anguilla"
  expect sample().locate(each("DL1ABC/W1AW", "DL/KH6", "DL/W1AW/KH6"), day("2020-01-01"))
    is :unclear
}

test "a station that's away from home isn't credited to its home" {
  expect sample().locate("K1ABC/MM", day("2020-01-01")) is :at_sea_or_aloft
  expect sample().locate("ZL/K1ABC", day("2020-01-01")) is :unlisted
}

test "a call area moves a station whose call sign has a long number, or none" {
  var atlas = Atlas.new()
  for (pattern, territory) in [
    ("EA", "Spain"),
    ("EA8", "Canary Islands"),
    ("R", "European Russia"),
    ("R9", "Asiatic Russia"),
    ("C2", "Nauru"),
    ("C4", "Cyprus"),
  ] {
    atlas.add(:prefix, Entry { pattern, territory })
  }

  date = day("2020-01-01")
  expect atlas.locate("EA100AB/8", date).territory() == "Canary Islands"
  expect atlas.locate("R900AB/1", date).territory() == "European Russia"
  expect atlas.locate("C4A/2", date).territory() == "Cyprus"
}

test "a suffix of any two letters is a place just while those very letters are listed" {
  last_day = day("1999-12-31")
  next_day = day("2000-01-01")
  first = each(letters)
  for second in letters {
    pair = Call(first + second)
    if pair is "AE" | "AG" | "AM" | "KT" | "LH" | "MM" | "YL" { continue }

    var atlas = listing([first, "9A"])
    entry = Entry { pattern: pair, territory: "Listed", period: Period { to: last_day } }
    atlas.add(:prefix, entry)
    for suffixes in ["{pair}", "{pair}/P", "QRP/{pair}"] {
      expect atlas.locate(Call("9A1A/{suffixes}"), last_day) == :by_prefix(entry)
      expect atlas.locate(Call("9A1A/{suffixes}"), next_day) == :unlisted
    }

    expect atlas.locate(Call("{pair}/9A1A"), next_day).territory() == first
    atlas.add(:exception, Entry { pattern: Call("9A1A/{pair}"), territory: "9A" })
    expect atlas.locate(Call("9A1A/{pair}/P"), next_day).territory() == "9A"
  }
}

test "a suffix of any other shape goes by its longest listed prefix" {
  suffix = each("F", "F5", "FF5", "4X", "MM0", "MM4", "MM12", "AM1")
  atlas = listing(letters + ["4"])
  expect atlas.locate(Call("LU1ABC/{suffix}"), day("2020-01-01")).territory() == suffix[..1]
}

test "a ship's region makes no difference, wherever the suffix stands" {
  var atlas = listing(letters + ["MM", "MM1", "MM2", "MM3"])
  atlas.add(:exception, Entry { pattern: "G4ABC", territory: "F" })
  ship = "{each("G4ABC", "DL/G4ABC", "G4ABC/P", "G4ABC/4", "JY1")}/MM{each("", "1", "2", "3")}"
  expect atlas.locate(Call(ship + each("", "/QRP", "/DL")), day("2020-01-01")) == :at_sea_or_aloft

  atlas.add(:exception, Entry { pattern: Call(ship), territory: "K" })
  expect atlas.locate(Call("{ship}/P"), day("2020-01-01")).territory() == "K"
}

// Rows that are refused

test "rows may repeat each other, but not disagree" {
  var atlas = sample()
  atlas.add(:prefix, Entry { pattern: "DL", territory: "Germany" })
  period = Period { from: day("1992-12-31") }
  expect atlas.add(:prefix, Entry {
    pattern: "OK",
    territory: "Czechia",
    period,
  }) fails Conflict.overlap("OK")

  expect atlas.add(:exception, Entry {
    pattern: "DL0BAD",
    territory: "Germany",
  }) fails Conflict.overlap("DL0BAD")
}

test "a prefix with a slash is refused, and leaves the tables as they were" {
  var atlas = sample()
  rotuma = Entry { pattern: "3D2AG/P", territory: "Rotuma" }
  expect atlas.add(:prefix, rotuma) fails Conflict.slash_in_prefix("3D2AG/P")
  expect atlas == sample() and not atlas.lists("Rotuma")

  atlas.add(:exception, rotuma)
  expect atlas.locate("3D2AG/P", day("2020-01-01")) == :by_exception(rotuma)
}

test "a row is accepted just when it would apply to the call sign that it spells" (
  picks: List<u8>,
) {
  pieces = ["/", "/P", "/MM", "F", "4", "KH6", "3D2AG"]
  pattern = calls.parse(picks.map(pick => pieces[Int(pick) % pieces.size]).join("")) else return
  entry = Entry { pattern, territory: "Rotuma" }
  kind = each(EntryKind.all)
  var atlas = Atlas.new()
  atlas.add(kind, entry) catch _ {
    expect kind is :prefix and pattern.has('/') and atlas == Atlas.new()
    return
  }

  expect atlas.locate(pattern, day("2020-01-01")).territory() == "Rotuma"
}

// A territory's spelling

test "a territory has one spelling" {
  var atlas = sample()
  expect atlas.add(:prefix, Entry { pattern: "DK", territory: "GERMANY" }) fails Conflict.respelled(
    "GERMANY",
    "Germany",
  )
}

// These are written out, so that the test doesn't share the code's idea of what can't be seen.
const spaces: [Str] = [" ", "  ", "\t", "\u{a0}", "\u{2009}", "\u{202f}", "\u{3000}"]
const unseen: [Str] = ["", "\u{ad}", "\u{200b}", "\u{200d}", "\u{200e}", "\u{2060}", "\u{feff}"]

test "no change of case, spacing or unseen characters makes a second place" (picks: [u8; 12]) {
  name = "São Tomé Is"
  var respelled = ""
  for at, letter in name.char_list() {
    pick = Int(picks[at])
    respelled.add(unseen[pick % unseen.size])
    respelled.add(
      if letter == ' ' {
        copy spaces[pick / 8 % spaces.size]
      } else if pick >= 128 {
        unicode.upper("{letter}")
      } else {
        "{letter}"
      }
    )
  }

  respelled.add(spaces[Int(picks[11]) % spaces.size])
  var atlas = Atlas.new()
  atlas.add(:prefix, Entry { pattern: "S9", territory: Territory(name) })
  second = Entry { pattern: "CR5", territory: Territory(respelled) }
  expect atlas.add(each(:prefix, :exception), second) fails Conflict.respelled(_, _)
}

test "names that read differently are different places" {
  var atlas = Atlas.new()
  names: List<Territory> = ["Niger", "Nigeria", "Zone 1 1", "Zone 11", "Zone 1.1", "日本", "中国"]
  for at, name in names {
    atlas.add(:prefix, Entry { pattern: "Q{at}", territory: name })
  }

  expect names.all(name => atlas.lists(name))
}

// Wildcards

test "a wildcard stands for one letter, and never for a digit or for nothing" {
  atlas = listing(["J?", "KG4??"])
  expect letters.all(letter => decider(atlas, "J{letter}1AAA") == "J?")
  expect decider(atlas, "J{each(0..10)}8AA") is none
  expect decider(atlas, each("KG4AZ", "KG4ZA", "KG4ABC", "KG4AB1")) == "KG4??"
  expect decider(atlas, each("J", "J/W1AW", "KG4", "KG4A", "KG4A/P", "KG4A1B", "KG44AB")) is none
}

test "the longest prefix wins, counting its wildcards, and then the one with fewer" {
  prefixes: List<Text> = ["K", "KG4", "KG4?", "KG4A", "KG4??", "KG4A?", "KG4AB", "KG4???"]
  atlas = listing(each(prefixes, prefixes.reversed()))
  for (call, prefix) in [
    ("KG4ABC", "KG4???"),
    ("KG4AB", "KG4AB"),
    ("KG4AC", "KG4A?"),
    ("KG4BB", "KG4??"),
    ("KG4A", "KG4A"),
    ("KG4B", "KG4?"),
    ("KG44AB", "KG4"),
    ("KG5AB", "K"),
  ] {
    expect decider(atlas, call) == prefix
  }
}

test "a prefix with wildcards applies to the part of a portable call sign that names the place" {
  atlas = listing(["J?", "W", "UA9", "UA9?"])
  expect decider(atlas, each("JR/W1AW", "W1AW/JA1", "JA1AAA/P", "JA1AAA/2")) == "J?"
  expect decider(atlas, "W4/JA1AAA") == "W"
  expect decider(atlas, "UA1ABC/9") == "UA9"
}

test "a prefix with wildcards doesn't choose between parts that look alike" {
  call = each("VP2E/KG4AB", "KG4AB/VP2E")
  expect decider(listing(["VP2E", "KG4??"]), call) == "VP2E"
  expect listing(each(["VP2?"], ["KG4??"])).locate(Call(call), day("2020-01-01")) is :unclear
}

test "nor does it give a two-letter suffix a place by its first letter" {
  atlas = listing(["DL", "F?", "FG"])
  expect atlas.locate(each("DL1ABC/FF", "DL1ABC/FF/P", "F5ABC/FF"), day("2020-01-01")) is :unlisted
  expect decider(atlas, "DL1ABC/FG") == "FG"
}

test "an exception beats a prefix with wildcards, and can't have any itself" {
  var atlas = listing(["KG4??"])
  refused = Entry { pattern: "KG4A?", territory: "USA" }
  expect atlas.add(:exception, refused) fails Conflict.wildcard_in_exception("KG4A?")
  expect atlas == listing(["KG4??"])

  atlas.add(:exception, Entry { pattern: "KG4AB", territory: "USA" })
  expect decider(atlas, each("KG4AB", "KG4AB/P")) == "USA"
}

test "a prefix with wildcards may have dates or no territory, and only contradicts itself" {
  var atlas = listing(["J", "JW"])
  period = Period { from: day("1993-01-01") }
  nowhere = Entry { pattern: "J?", territory: none, period }
  atlas.add(:prefix, nowhere)
  expect atlas.locate("JA1AAA", day("1992-12-31")).territory() == "J"
  expect atlas.locate("JA1AAA", day("1993-01-01")) == :by_prefix(nowhere)
  expect atlas.add(:prefix, Entry { pattern: "J?", territory: "J" }) fails Conflict.overlap("J?")
}

// A model of which prefix decides

// The characters are few, so that rows often fit a call sign, and tie with each other.
type Pick = Int where 0 <= it <= 2
type Spelling = List<Pick> where 1 <= it.size <= 5

data DrawnRow { kept: Pick, wildcards: Pick, is_other: Bool, territory: Pick, period: Pick }

fn spell(picks: [Pick]) -> Text { picks.map(pick => "AZ4"[pick..pick + 1]).join("") }

// Most rows begin as the call sign does.
fn drawn_entry(row: DrawnRow, call: Str) -> Entry {
  stem = (if row.is_other { "Z4A" } else { call }).first_bytes(row.kept + 1)
  territories: [Territory?] = ["Here", "There", none]
  periods = [Period {}, Period { to: day("1992-12-31") }, Period { from: day("1993-01-01") }]
  Entry {
    pattern: Pattern(stem + "?".repeat(row.wildcards)),
    territory: territories[row.territory],
    period: periods[row.period],
  }
}

// Looks at every row, one character at a time.
fn modeled_row(entries: [Entry], call: Str, date: Date) -> Entry? {
  fitting = entries.filter(entry => {
    if not entry.period.covers(date) or entry.pattern.size > call.size { return false }

    for at, wanted in entry.pattern.bytes {
      if call[at] != wanted and not (wanted == '?' and call[at].is_letter()) { return false }
    }

    true
  })

  fitting.min_by(entry => (-entry.pattern.size, entry.pattern.count("?")))
}

test "the prefix that decides matches a simple model, in any order of rows" (
  spelling: Spelling,
  rows: List<DrawnRow>,
  seed: u64,
) {
  call = Call(spell(spelling))
  var entries = List<Entry>(), atlas = Atlas.new()
  for row in rows {
    entry = drawn_entry(row, call)
    if entries.any(other => other.pattern == entry.pattern and contradicts(other, entry)) {
      expect atlas.add(:prefix, entry) fails Conflict.overlap(_)
    } else {
      atlas.add(:prefix, entry)
      entries.push(entry)
    }
  }

  var rng = random.new(seed), shuffled = Atlas.new()
  rng.shuffle(edit entries)
  for entry in entries { shuffled.add(:prefix, entry) }

  for date in [day("1992-12-31"), day("1993-01-01")] {
    for found in [atlas.locate(call, date), shuffled.locate(call, date)] {
      if modeled_row(entries, call, date) is some(modeled) {
        expect found is :by_prefix(entry)
          and entry.pattern == modeled.pattern
          and entry.territory == modeled.territory
      } else {
        expect found is :unlisted
      }
    }
  }
}
