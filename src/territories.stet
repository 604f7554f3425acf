// Dated tables of prefixes and exceptions, and where they put a call sign on a given day.
import time { Date }
import unicode
import ./calls { Call, LookAlikes, Whereabouts }
import ./patterns { Pattern, fits, wildcard_count }
import ./periods { Period }

part proofs/territories

pub type Territory = Text where not it.is_blank()

// Two names have one key if they differ only in case, in spacing, in characters that can't be seen,
// or in how an accented letter was typed.
pub fn spelling_key(name: Str) -> Text {
  var visible = ""
  for character in name.chars {
    if not unicode.is_default_ignorable(character) { visible.push_char(character) }
  }

  unicode.name_key(unicode.words(visible).join(" "))
}

// One row of a table. An entry with no territory wildcards an operation that counts for none.
pub data Entry { pattern: Pattern, territory: Territory?, period: Period = Period {} }

// Each pattern's entries.
type Index = Map<Text, List<Entry>>

pub type Atlas {
  exceptions: Index = Map(),
  prefixes: Index = Map(),
  most_wildcards: Size = 0,  // No prefix has more wildcards, so a search needn't try more.
  spellings: Map<Text, Territory> = Map(),  // Each territory, under its `spelling_key`.
}
  // The tables never give two answers for one day, so the order of their rows doesn't matter.
  claim every _, entries in @exceptions { is_consistent(entries) }
  claim every _, entries in @prefixes { is_consistent(entries) }

  // Each row is kept under its own pattern.
  claim every pattern, entries in @exceptions {
    every entry in entries { entry.pattern == pattern }
  }
  claim every pattern, entries in @prefixes {
    every entry in entries { entry.pattern == pattern }
  }

  // No prefix spans two parts of a call sign.
  claim every pattern, _ in @prefixes { not pattern.has('/') }

  // An exception is for just one call sign.
  claim every pattern, _ in @exceptions { not pattern.has('?') }

  claim every _, entries in @prefixes {
    every entry in entries { wildcard_count(entry.pattern) <= @most_wildcards }
  }

  // Each territory has one spelling.
  claim is_spelled_as(@exceptions, @spellings) and is_spelled_as(@prefixes, @spellings)

  // No spelling is kept that no row has.
  claim every _, name in @spellings { @has_row_for(name) }

spec fn is_spelled_as(index: Index, spellings: Map<Text, Territory>) -> Bool {
  every _, entries in index {
    every entry in entries {
      if entry.territory is some(name) { spellings.get(spelling_key(name)) == name }
    }
  }
}

spec fn is_consistent(entries: [Entry]) -> Bool {
  every a in entries {
    every b in entries {
      a.territory == b.territory or not a.period.overlaps(b.period)
    }
  }
}

pub type EntryKind = exception | prefix

// A prefix is compared with one part of a call sign, so one with a slash would never apply. An
// exception is for just one call sign.
pub fn EntryKind.allows(self, pattern: Pattern) -> Bool {
  match self {
    :prefix => not pattern.has('/')
    :exception => not pattern.has('?')
  }
}

pub type Conflict =
  | overlap(pattern: Text)
  | respelled(name: Text, known_as: Text)
  | slash_in_prefix(pattern: Text)
  | wildcard_in_exception(pattern: Text)

Conflict is Shown {
  fn text(self) -> LogLine {
    match self {
      :overlap(pattern) => "an earlier row puts {pattern} elsewhere on some of these days"
      :respelled(name, known_as) => "{name} is spelled {known_as} in an earlier row"
      :slash_in_prefix(pattern) => "{pattern} has a slash, so it can only be an exception"
      :wildcard_in_exception(pattern) =>
        "{pattern} has a question mark, so it can't be an exception"
    }
  }
}

// Whether the tables have this row.
pub spec fn Atlas.has(self, kind: EntryKind, entry: Entry) -> Bool {
  @rows(kind, entry.pattern).has(entry)
}

pub spec fn Atlas.has_row_for(self, territory: Str) -> Bool {
  any kind: EntryKind {
    any entry: Entry { @has(kind, entry) and entry.territory == territory }
  }
}

// Whether the tables have a row for this pattern on this day.
pub spec fn Atlas.knows(self, kind: EntryKind, pattern: Str, date: Date) -> Bool {
  any entry in @rows(kind, pattern) { entry.period.covers(date) }
}

pub spec fn Atlas.rows(self, kind: EntryKind, pattern: Str) -> [Entry] {
  if kind is :exception { @exceptions.get(pattern) else [] } else { @prefixes.get(pattern) else [] }
}

pub fn Atlas.new() -> Atlas {
  claim every kind: EntryKind {
    every pattern: Text { result.rows(kind, pattern).is_empty() }
  }

  Atlas {}
}

pub fn Atlas.add(edit self, kind: EntryKind, entry: Entry) {
  // The tables have just the rows that were added, each as the kind that it was given as. So no
  // later row displaces an exception.
  claim every other_kind: EntryKind {
    every other: Entry {
      @has(other_kind, other)
        == ((old self).has(other_kind, other)
          or (succeeds and other_kind == kind and other == entry))
    }
  }

  claim if fails { identical(self, old self) }

  // A row is refused just when it's a prefix with a slash or an exception with a wildcard,
  // respells a territory, or disagrees with a row on some day.
  claim fails
    == ((kind is :prefix and entry.pattern.has('/'))
      or (kind is :exception and entry.pattern.has('?'))
      or (old self).respells(entry)
      or any other in (old self).rows(kind, entry.pattern) {
        other.territory != entry.territory and other.period.overlaps(entry.period)
      })

  if not kind.allows(entry.pattern) {
    fail match kind {
      :prefix => Conflict.slash_in_prefix(entry.pattern)
      :exception => Conflict.wildcard_in_exception(entry.pattern)
    }
  }

  // Two spellings of one territory would count as two places.
  if entry.territory is some(name)
      and @spellings.get(spelling_key(name)) is some(known_as)
      and known_as != name {
    fail Conflict.respelled(name, known_as)
  }

  match kind {
    :exception => insert(edit @exceptions, entry)
    :prefix => {
      insert(edit @prefixes, entry)
      @most_wildcards = max(@most_wildcards, wildcard_count(entry.pattern))
    }
  }

  if entry.territory is some(name) { @spellings[spelling_key(name)] = name }
}

spec fn Atlas.respells(self, entry: Entry) -> Bool {
  entry.territory is some(name)
    and @spellings.get(spelling_key(name)) is some(known_as)
    and known_as != name
}

// No place can count twice under two spellings.
pub proof fn one_spelling(atlas: Atlas, a: Entry, a_kind: EntryKind, b: Entry, b_kind: EntryKind) {
  require atlas.has(a_kind, a), atlas.has(b_kind, b)
  claim if a.territory is some(x)
      and b.territory is some(y)
      and spelling_key(x) == spelling_key(y) {
    x == y
  }
}

// Whether any row names this territory, spelled just so.
pub fn Atlas.lists(self, territory: Str) -> Bool {
  claim result == @has_row_for(territory)

  @spellings.get(spelling_key(territory)) is some(known_as) and known_as == territory
}

fn insert(edit index: Index, entry: Entry) {
  if entries_for(index, entry.pattern).any(other => contradicts(entry, other)) {
    fail Conflict.overlap(entry.pattern)
  }

  index.get_or_insert(entry.pattern, []).push(entry)
}

fn contradicts(a: Entry, b: Entry) -> Bool {
  a.territory != b.territory and a.period.overlaps(b.period)
}

fn entries_for(index: Index, pattern: Str) -> [Entry] { index.get(pattern) else [] }

pub type Finding = by_exception(Entry) | by_prefix(Entry) | at_sea_or_aloft | unclear | unlisted

pub fn Finding.territory(self) -> Territory? {
  claim result
    == if self is :by_exception(entry) | :by_prefix(entry) { entry.territory } else { none }

  match self {
    :by_exception(entry) | :by_prefix(entry) => entry.territory
    :at_sea_or_aloft | :unclear | :unlisted => none
  }
}

pub fn Atlas.locate(self, call: Call, date: Date) -> Finding {
  // An exception for the call sign on that day decides, whatever the prefixes say.
  claim every entry in entries_for(@exceptions, call) {
    if entry.period.covers(date) { result.territory() == entry.territory }
  }

  // So does one for the call sign without its notes.
  claim every form in calls.forms(call) {
    if entries_for(@exceptions, form).any(entry => entry.period.covers(date)) {
      result is :by_exception(_)
    }
  }

  // No row is used outside its dates.
  claim if result is :by_exception(entry) | :by_prefix(entry) { entry.period.covers(date) }

  // An exception is a row of the tables for one of those forms, and no fuller form has one.
  claim if result is :by_exception(entry) {
    @has(:exception, entry)
      and calls.forms(call).has(entry.pattern)
      and every form in calls.forms(call) {
        if @knows(:exception, form, date) { form.size <= entry.pattern.size }
      }
  }

  claim if result is not :by_exception(_) {
    @follows_prefixes(result, calls.whereabouts(call), date)
  }

  // A wildcard stands for just one letter. It's never used for a two-letter suffix, or to
  // choose between parts that look alike.
  claim if result is :by_prefix(entry) and entry.pattern.has('?') {
    calls.whereabouts(call) is :under(text) and fits(entry.pattern, text)
  }

  // A two-letter suffix never earns a place by its first letter alone. A prefix of one character,
  // with or without wildcards, is only used if that begins the call sign, or a suffix of
  // another shape.
  claim if result is :by_prefix(entry) and entry.pattern.size - wildcard_count(entry.pattern) == 1 {
    any at, part in call.split('/').list() {
      part.starts_with(entry.pattern[..1]) and not (at > 0 and part.bytes is ['A'..='Z', 'A'..='Z'])
    }
  }

  for form in calls.forms(call) {
    if in_force(@exceptions, form, date) is some(entry) { return :by_exception(entry) }
  }

  @locate_by_prefix(calls.whereabouts(call), date)
}

pub data ToldApart { prefix: read Entry, home_call: Str }

// The prefix is the one that's listed letter for letter on that day, if just one is.
pub fn Atlas.tell_apart(self, pair: LookAlikes, date: Date) -> ToldApart? {
  match (in_force(@prefixes, pair.first, date), in_force(@prefixes, pair.second, date)) {
    (some(prefix), none) => ToldApart { prefix, home_call: pair.second }
    (none, some(prefix)) => ToldApart { prefix, home_call: pair.first }
    else => none
  }
}

// Tables with the same rows give the same territory, in whatever order the rows were added.
pub proof fn order_is_ignored(a: Atlas, b: Atlas, call: Call, date: Date) {
  require every kind: EntryKind {
    every entry: Entry { a.has(kind, entry) == b.has(kind, entry) }
  }

  claim if a.locate(call, date) returns in_a {
    if b.locate(call, date) returns in_b { in_a.territory() == in_b.territory() }
  }

  same_rows_know_the_same(a, b, date)
  same_rows_know_the_same(b, a, date)
}

// In tables with no wildcards, the longest prefix that begins the text decides.
pub proof fn longest_decides_without_wildcards(atlas: Atlas, call: Call, date: Date) {
  require every entry: Entry {
    if atlas.has(:prefix, entry) { not entry.pattern.has('?') }
  }

  claim if atlas.locate(call, date) returns found {
    if calls.whereabouts(call) is :under(text) {
      match found {
        :by_exception(_) => true
        :by_prefix(entry) =>
          text.starts_with(entry.pattern) and atlas.knows_no_prefix(text, entry.pattern.size, date)
        :unlisted => atlas.knows_no_prefix(text, 0, date)
        else => false
      }
    }
  }

  if calls.whereabouts(call) is :under(text) { plain_prefixes_apply(atlas, text, date) }
}

spec fn Atlas.knows_no_prefix(self, text: Str, longer_than: Int, date: Date) -> Bool {
  every pattern: Text {
    if text.starts_with(pattern) and pattern.size > longer_than {
      not @knows(:prefix, pattern, date)
    }
  }
}

fn Atlas.locate_by_prefix(self, whereabouts: Whereabouts, date: Date) -> Finding {
  proved require not whereabouts.has_wildcard()
  claim @follows_prefixes(result, whereabouts, date)
  claim if result is :by_prefix(entry) { entry.period.covers(date) }

  // Only `:under` lets a wildcard stand for a letter. The others need a row for that very
  // text, or F? would put DL1ABC/FF in France, and KG4?? would make VP2E/KG4AB unclear.
  match whereabouts {
    :under(text) => if @best_prefix(text, date) is some(entry) {
      :by_prefix(entry)
    } else {
      :unlisted
    }
    :exactly(text) => if in_force(@prefixes, text, date) is some(entry) {
      :by_prefix(entry)
    } else {
      :unlisted
    }
    :either(pair) => if @tell_apart(pair, date) is some(told) {
      :by_prefix(told.prefix)
    } else {
      :unclear
    }
    :at_sea_or_aloft => :at_sea_or_aloft
    :unclear => :unclear
  }
}

// What the prefixes say about a station with these whereabouts.
spec fn Atlas.follows_prefixes(self, found: Finding, whereabouts: Whereabouts, date: Date) -> Bool {
  match (whereabouts, found) {
    (:under(text), :by_prefix(entry)) => @is_best(entry, text, date)
    (:under(text), :unlisted) => every other: Pattern { not @applies(other, text, date) }
    (:exactly(text), :by_prefix(entry)) => @has(:prefix, entry) and entry.pattern == text
    (:exactly(text), :unlisted) => not @knows(:prefix, text, date)
    (:either(pair), :by_prefix(entry)) => @has(:prefix, entry)
      and (entry.pattern == pair.first or entry.pattern == pair.second)
      and @knows(:prefix, pair.first, date) != @knows(:prefix, pair.second, date)
    (:either(pair), :unclear) =>
      @knows(:prefix, pair.first, date) == @knows(:prefix, pair.second, date)
    (:at_sea_or_aloft, :at_sea_or_aloft) | (:unclear, :unclear) => true
    else => false
  }
}

spec fn Atlas.is_best(self, entry: Entry, text: Str, date: Date) -> Bool {
  @has(:prefix, entry) and fits(entry.pattern, text) and every other: Pattern {
    if @applies(other, text, date) { other == entry.pattern or beats(entry.pattern, other) }
  }
}

spec fn Atlas.applies(self, prefix: Str, text: Str, date: Date) -> Bool {
  @knows(:prefix, prefix, date) and fits(prefix, text)
}

spec fn beats(a: Pattern, b: Pattern) -> Bool {
  a.size > b.size or (a.size == b.size and wildcard_count(a) < wildcard_count(b))
}

fn in_force(index: Index, pattern: Str, date: Date) -> read Entry? {
  entries_for(index, pattern).first_where(entry => entry.period.covers(date))
}

// Tries the prefixes that fit, best first: KG4AB, KG4A?, KG4??, KG4A, KG4?, KG4 and so on.
fn Atlas.best_prefix(self, text: Str, date: Date) -> Entry? {
  proved require not text.has('?')
  claim if result is some(entry) { entry.period.covers(date) and @is_best(entry, text, date) }
  claim if result is none {
    every other: Pattern { not @applies(other, text, date) }
  }

  prove every other: Pattern {
    if @applies(other, text, date) { @is_tried(other, text) }
  } by {
    if @applies(other, text, date) { applying_prefix_is_tried(self, other, text, date) }
  }

  for size in reverse 1..text.size + 1 {
    invariant every other: Pattern {
      if @applies(other, text, date) { other.size < size }
    }

    if in_force(@prefixes, text[..size], date) is some(entry) { return entry }

    for first_wildcard in reverse max(size - @most_wildcards, 1)..size {
      invariant every at in first_wildcard..size { text[at] is 'A'..='Z' }
      invariant every other: Pattern {
        if @applies(other, text, date) and other.size == size {
          size - wildcard_count(other) < first_wildcard
        }
      }

      if text[first_wildcard] is not 'A'..='Z' { break }

      pattern = text[..first_wildcard] + "?".repeat(size - first_wildcard)
      if in_force(@prefixes, pattern, date) is some(entry) { return entry }
    }
  }

  none
}
