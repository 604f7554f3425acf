// Splits a file into headers and records, and refuses one whose lengths or ends are damaged.
part of adif

// Hands each record's fields to `handle`. Headers are checked too, and then passed over.
fn each_record(file: [u8], handle: fn(Fields) fails Problem) {
  // One map holds each section's fields in turn, as a log may have millions of records.
  var fields: Fields = Map(), at: Size = 0
  while at < file.size {
    match look_ahead(file, at) {
      :header => {
        header = read_section(file, at, :header, edit fields) else panic("look_ahead saw its end")
        at = header.end
      }
      :records(until) => while at < until {
        record = read_record(file, at, edit fields) else return
        handle(fields) catch problem { fail error_at(file, record.start, problem) }
        at = record.end
      }
    }
  }
}

fn error_at(file: [u8], at: Size, problem: Problem) -> Error {
  Error { line: 1 + file[..at].count(byte => byte == '\n'), problem }
}

type Ahead =
  | header
  | records(until: Size)  // No header begins before `until`, so none need be looked for again.

// A header has no opening tag, and joined files have several. So one is told by an <EOH> that comes
// before any sign of a record.
fn look_ahead(file: [u8], from: Size) -> Ahead {
  for tag in Walk(file, :header, from) {
    if tag.is_named("eoh") or lengths.takes_in_eoh(tag) { return :header }
    if shows_a_record(tag) { return :records(tag.end) }
  }

  :records(file.size)
}

// A bare <EOR> never comes here, as it's plain text in a header, but one with a length, <EOR:0>,
// does. A place shows nothing, since a header may give the operator's own.
fn shows_a_record(tag: Tag) -> Bool {
  field = field_of(tag) else return tag.is_named("eor")
  field is not :state | :cqz | :gridsquare and not tag.value().trim().is_empty()
}

// Where a header or a record is. An error in it is shown at `start`.
data Extent { start: Size, end: Size, ends_in_eoh: Bool }

// Returns none if only text is left.
fn read_record(file: [u8], from: Size, edit fields: Fields) -> Extent? {
  record = read_section(file, from, :record, edit fields) else {
    if from == 0 and not file.trim().is_empty() { fail Error { line: 1, problem: :not_adif } }
    return none
  }

  if record.ends_in_eoh { fail error_at(file, record.start, :unfinished_record) }
  record
}

// Reads as far as the next <EOH> or <EOR>, into `fields`. Returns none if only text is left.
fn read_section(file: [u8], from: Size, section: Section, edit fields: Fields) -> Extent? {
  fields.clear()
  var walk = Walk(file, section, from), first_field: Size? = none
  while walk.next() is some(tag) {
    start = first_field else tag.start
    if tag.is_named("eor") or tag.is_named("eoh") {
      return Extent { start, end: tag.end, ends_in_eoh: tag.is_named("eoh") }
    }

    if tag.length is not none { first_field = start }
    read_field(edit fields, tag) catch problem { fail error_at(file, start, problem) }
  }

  if first_field is some(start) { fail error_at(file, start, :unfinished_record) }
  if tags.cut_off(file[walk.at..]) is some(open) {
    fail error_at(file, walk.at + open, :unfinished_record)
  }

  none
}

// Checks the tag's length, and keeps its value if it's a field that's read.
fn read_field(edit fields: Fields, tag: Tag) {
  if tag.length is some(length) and length > tag.rest.size { fail Problem.unfinished_record }

  // Only a value with a < in it can have run into a tag, and few have one.
  if tag.value().has('<') {
    if lengths.takes_in_eoh(tag) { fail Problem.hides_eoh(tag.shown()) }
    if lengths.is_harmful_overrun(tag, is_read) { fail Problem.overlong(tag.shown()) }
  }

  field = field_of(tag) else return
  if tag.length is none { fail Problem.bad_length(field) }

  // A header's values are never used, so a short length does no harm there.
  if tag.section is :record and lengths.stops_short(tag) { fail Problem.too_short(field) }

  value = tag.value().trim().utf8_lossy()
  if value.is_empty() { return }
  if fields.has(field) { fail Problem.repeated(field) }
  fields[field] = value
}

fn field_of(tag: Tag) -> Field? { Field.all.first_where(field => tag.is_named(field.name)) }
fn is_read(tag: Tag) -> Bool { tag.is_named("eor") or field_of(tag) is not none }
