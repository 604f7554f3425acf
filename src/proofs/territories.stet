// Why the search finds the best prefix, and why the rows' order doesn't matter.
part of territories

// Whether `best_prefix` comes to this prefix, unless it finds a better one first.
spec fn Atlas.is_tried(self, prefix: Pattern, text: Str) -> Bool {
  wildcards = wildcard_count(prefix)
  wildcards <= @most_wildcards
    and prefix.size <= text.size
    and prefix.bytes == text.bytes[..prefix.size - wildcards] + "?".repeat(wildcards).bytes
    and every at in prefix.size - wildcards..prefix.size { text[at] is 'A'..='Z' }
}

proof fn applying_prefix_is_tried(atlas: Atlas, prefix: Pattern, text: Str, date: Date) {
  require atlas.applies(prefix, text, date)
  claim atlas.is_tried(prefix, text)
}

proof fn same_rows_know_the_same(a: Atlas, b: Atlas, date: Date) {
  require every kind: EntryKind {
    every entry: Entry { a.has(kind, entry) == b.has(kind, entry) }
  }

  claim every kind: EntryKind {
    every pattern: Text {
      if a.knows(kind, pattern, date) { b.knows(kind, pattern, date) }
    }
  }

  claim every kind: EntryKind {
    every x: Entry {
      every y: Entry {
        if a.has(kind, x)
            and b.has(kind, y)
            and x.pattern == y.pattern
            and x.period.covers(date)
            and y.period.covers(date) {
          x.territory == y.territory
        }
      }
    }
  }
}

proof fn plain_prefixes_apply(atlas: Atlas, text: Str, date: Date) {
  require every entry: Entry {
    if atlas.has(:prefix, entry) { not entry.pattern.has('?') }
  }

  claim every pattern: Text {
    if text.starts_with(pattern) and atlas.knows(:prefix, pattern, date) {
      any other: Pattern {
        other.size == pattern.size and atlas.applies(other, text, date)
      }
    }
  }
}
