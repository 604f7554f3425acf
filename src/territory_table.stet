// Reads a CSV table with the columns match, territory, from and to. A match is a prefix, which may
// end in wildcards, or a whole call sign after an equals sign.
import csv
import time { Date }
import ./patterns
import ./periods { Period }
import ./territories { Atlas, Entry, EntryKind, Territory }

data Row { pattern: Text, territory: Territory?, from: Date?, to: Date? }

Row is csv.Csv { pattern as "match" }

pub data Error { line: Int, problem: Problem }

pub type Problem =
  | missing_column(Text)
  | bad_pattern(Text)
  | backward_dates
  | conflict(territories.Conflict)

Error is Shown {
  fn text(self) -> LogLine {
    match @problem {
      :missing_column(name) => "line {@line}: the header has no column named {name}"
      :bad_pattern(pattern) => "line {@line}: {pattern} is neither a prefix nor = and a call sign"
      :backward_dates => "line {@line}: the dates end before they begin"
      :conflict(conflict) => "line {@line}: {conflict}"
    }
  }
}

// Returns the atlas with the table's rows added, so that several tables can be read into one.
pub fn read(text: Str, take atlas: Atlas = Atlas.new()) -> Atlas {
  var reader = csv.named_reader(text, ','), extended = atlas
  if missing_column(reader.names) is some(name) and not text.is_blank() {
    fail Error { line: reader.line, problem: :missing_column(name) }
  }

  while reader.next() {
    row = reader.decode<Row>(csv.RecordOptions { trim_cells: true })
    add_row(edit extended, row) catch problem { fail Error { line: reader.line, problem } }
  }

  extended
}

// Decoding a row would notice this too, but not if the only row had been taken for the header.
fn missing_column(header: [Text]) -> Text? {
  csv.column_names<Row>().first_where(name => not header.any(cell => cell.trim() == name))
}

fn add_row(edit atlas: Atlas, row: Row) {
  kind: EntryKind = if row.pattern.starts_with("=") { :exception } else { :prefix }
  pattern = patterns.parse(row.pattern.trim_prefix("=")) else fail Problem.bad_pattern(row.pattern)

  // `Atlas.add` would refuse this too. But in a table FR/G is just a match that's badly written, so
  // it's refused in the same words as any other, and before its dates are looked at.
  if not kind.allows(pattern) { fail Problem.bad_pattern(row.pattern) }
  if not periods.is_in_order(row.from, row.to) { fail Problem.backward_dates }

  period = Period { from: row.from, to: row.to }
  atlas.add(kind, Entry { pattern, territory: row.territory, period }) catch conflict {
    fail Problem.conflict(conflict)
  }
}
