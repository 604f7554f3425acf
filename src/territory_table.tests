const header = "match,territory,from,to\n"

test "prefixes, exceptions and dates are read" {
  atlas = read("{header}dl, Germany ,,\n=DL0BAD,,2020-01-01,2020-12-31\nHL,\"Korea, South\",,\n")
  in_2020 = Date { year: 2020, month: 6, day: 1 }
  expect atlas.locate("DL1ABC", in_2020).territory() == "Germany"
  expect atlas.locate("HL1ABC", in_2020).territory() == "Korea, South"
  expect atlas.locate("DL0BAD", in_2020).territory() is none
  expect atlas.locate("DL0BAD", Date { year: 2021, month: 1, day: 1 }).territory() == "Germany"
}

test "a row that makes no sense is refused, with its line" {
  pattern = each("D L", "=", "FR/G", "==DL1A", "K?6", "K?A", "=KG4A?", "?", "??", "=?", "FR/G?")
  expect read("{header}K,USA,,\n{pattern},Germany,,\n") fails Error {
    line: 3,
    problem: :bad_pattern(_),
  }

  expect read("{header}DL,Germany,2020-01-02,2020-01-01\n") fails Error {
    line: 2,
    problem: :backward_dates,
  }

  expect read("{header}DL,Germany,2020-02-30,\n") fails csv.RecordError { line: 2, .. }
}

test "a misspelled date column isn't taken for open dates" {
  expect read("match,territory,from,until\nDL,Germany,,1990-01-01\n") fails Error {
    line: 1,
    problem: :missing_column("to"),
  }
}

test "a second table can't contradict the first" {
  first = read("{header}DL,Germany,,\n")
  expect read("{header}DL,France,2020-01-01,\n", first) fails Error {
    line: 2,
    problem: :conflict(:overlap("DL")),
  }
}

// No line may go unread, so a table needs its header however few rows it has.
test "a table is read just when its first line names every column" {
  names = [
    each("match", " match ", "=DL1A"),
    each("territory", "Germany"),
    each("from", "2020-01-01"),
    each("to", ""),
  ]

  rows = each("", "\n", "\nF,France,,\n", "\nF,France,,\nG,England,,")
  is_read = {
    _ = read(names.join(",") + rows)
    true
  } catch _ {
    false
  }

  expect is_read == (names.map(name => name.trim()) == ["match", "territory", "from", "to"])
}

test "an empty table has no line to lose, and other columns are allowed" {
  text = each("", "\n", "\u{feff}", "note,to,from,territory,match\n")
  expect read(text).locate("DL1A", Date { year: 2020, month: 6, day: 1 }) is :unlisted
}

test "a place doesn't count twice under names that look the same" {
  pasted = each("United\u{a0}States", "United  States", "United States\u{200b}")
  rows = "match,territory,from,to\nK,United States,,\nW,{pasted},,\n"
  expect read(rows) fails Error { line: 3, problem: :conflict(:respelled(_, "United States")) }
}
