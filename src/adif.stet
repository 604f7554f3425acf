// Reads ADIF (.adi), the format that logging programs and confirmation services export. A field is
// written as <CALL:4>W1AW, and a record ends with <EOR>.
import time { Date, TimeOfDay }
import unicode
import ./bands { Band }
import ./calls
import ./modes
import ./places { Places }
import ./records { Record }

// The fields that are read. All others are skipped.
pub type Field =
  | call
  | qso_date
  | time_on
  | band
  | freq
  | mode
  | qsl_rcvd
  | lotw_qsl_rcvd
  | eqsl_qsl_rcvd
  | swl
  | app_eqsl_swl
  | state
  | cqz
  | gridsquare

pub data Error { line: Int, problem: Problem }

pub type Problem =
  | not_adif
  | no_marks
  | unfinished_record
  | bad_length(Field)
  | too_short(Field)
  | overlong(tag: Text)
  | hides_eoh(tag: Text)
  | repeated(Field)
  | missing(Field)
  | invalid(Field, Text)

Error is Shown {
  fn text(self) -> LogLine {
    reason: LogLine = match @problem {
      :not_adif => "this isn't ADIF, as it has no <EOH> or <EOR>"
      :no_marks =>
        "no record has QSL_RCVD, LOTW_QSL_RCVD or EQSL_QSL_RCVD to say whether it's confirmed"
      :unfinished_record => "the record is cut short"
      :bad_length(field) => "the length of {field.tag()} isn't a number"
      :too_short(field) => "the length of {field.tag()} stops short of its value's end"
      :overlong(tag) => "the length of {tag} runs into another field"
      :hides_eoh(tag) => "the value of {tag} takes in part or all of an <EOH>"
      :repeated(field) => "the record has {field.tag()} twice"
      :missing(field) => "the record has no {field.tag()}"
      :invalid(field, value) => "{value} isn't a valid {field.tag()}"
    }

    "line {@line}: {reason}"
  }
}

fn Field.tag(self) -> Text { @name.upper_ascii() }

type Fields = Map<Field, Text>

pub fn read_log(file: [u8]) -> List<Record> {
  read_records(file, fields => not is_from_listener(fields))
}

// A file whose records have no marks at all is refused, since it would confirm nothing in silence.
pub fn read_confirmations(file: [u8]) -> List<Record> {
  var has_records = false, has_marks = false
  found = read_records(file, fields => {
    has_records = true
    has_marks = has_marks or marks.any(mark => fields.has(mark))
    is_confirmation(fields)
  })

  if has_records and not has_marks { fail Error { line: 1, problem: :no_marks } }
  found
}

// Each mark says whether a confirmation was received by one route.
const marks: [Field] = [:qsl_rcvd, :lotw_qsl_rcvd, :eqsl_qsl_rcvd]
const listener_flags: [Field] = [:swl, :app_eqsl_swl]

// A download or an export may also list contacts that nobody has confirmed, and listeners' reports.
fn is_confirmation(fields: Fields) -> Bool {
  marks.any(mark => fields.get(mark) is some("Y" | "y" | "V" | "v"))
    and not is_from_listener(fields)
}

fn is_from_listener(fields: Fields) -> Bool {
  listener_flags.any(flag => fields.get(flag) is some("Y" | "y"))
}

fn read_records(file: [u8], is_wanted: fn(Fields) -> Bool) -> List<Record> {
  var found = List<Record>(), at = 0, looked_to = 0
  loop {
    is_header = at >= looked_to and is_header_at(file, at, edit looked_to)
    section = next_section(file, edit at, is_header) else break
    if is_header or not is_wanted(section.fields) { continue }
    found.push(to_record(section.fields) catch problem {
      fail error_at(file, section.start, problem)
    })
  }

  if at == 0 and not file.trim().is_empty() { fail Error { line: 1, problem: :not_adif } }
  found
}

fn error_at(file: [u8], at: Size, problem: Problem) -> Error {
  Error { line: 1 + file[..at].count(byte => byte == '\n'), problem }
}

// A header is told by an <EOH> that comes before any of a record's fields. Joined files have
// several. If there's none at `from`, then none begins before `looked_to` either, which saves
// searching a long run of records without such fields again for each of them.
fn is_header_at(file: [u8], from: Size, edit looked_to: Int) -> Bool {
  var next = from
  while next_tag(file, next, in_header: true) is some(tag) {
    rest = file[tag.end..]
    value = rest.first_items(tag.length else 0)
    if tag.is_named("eoh") or takes_in_eoh(rest, value.size) { return true }
    if shows_a_record(tag, value) {
      looked_to = tag.end
      return false
    }

    next = tag.end + value.size
  }

  looked_to = file.size
  false
}

// A place doesn't show that, since a header may give the operator's own.
fn shows_a_record(tag: Tag, value: [u8]) -> Bool {
  field = tag.field() else return tag.is_named("eor")
  field is not :state | :cqz | :gridsquare and not value.trim().is_empty()
}

// A header or a record.
data Section { start: Size, fields: Fields }

// Reads as far as the next <EOH> or <EOR>, and moves `at` past it. Returns none if only text is
// left.
fn next_section(file: [u8], edit at: Int, is_header: Bool) -> Section? {
  var fields: Fields = Map(), first_field: Size? = none, next = at
  while next_tag(file, next, is_header) is some(tag) {
    start = first_field else tag.start
    if tag.is_named("eor") or tag.is_named("eoh") {
      if tag.is_named("eoh") and not is_header { fail error_at(file, start, :unfinished_record) }
      at = tag.end
      return Section { start, fields }
    }

    if tag.length is not none { first_field = start }
    length = read_field(edit fields, tag, file[tag.end..], is_header) catch problem {
      fail error_at(file, start, problem)
    }

    next = tag.end + length
  }

  if first_field is some(start) { fail error_at(file, start, :unfinished_record) }
  if cut_off_tag(file[next..]) is some(open) {
    fail error_at(file, next + open, :unfinished_record)
  }

  none
}

// `start..end` is where the tag is, with its angle brackets.
data Tag { name: [u8], length: Size?, start: Size, end: Size }

fn Tag.is_named(self, name: Str) -> Bool { @name.equals_no_case_ascii(name) }
fn Tag.field(self) -> Field? { Field.all.first_where(field => @is_named(field.name)) }
fn Tag.shown(self) -> Text { @name.utf8_lossy().upper_ascii() }
fn Tag.is_read(self) -> Bool { @is_named("eor") or @field() is not none }

fn Tag.is_plain_text(self, in_header: Bool) -> Bool {
  not is_name(@name) or (in_header and @length is none and not @is_named("eoh"))
}

// <14:30> and <at 9:45> don't name fields.
fn is_name(text: [u8]) -> Bool {
  if text.any(byte => byte.is_space()) { return false }
  text.any(byte => byte.is_letter()) or text.utf8_lossy().chars.any(unicode.is_letter)
}

// Any text may stand between fields, even with angle brackets.
fn next_tag(file: [u8], from: Size, in_header: Bool) -> Tag? {
  var next = from
  loop {
    first_open = next + try file[next..].find('<')
    close = first_open + try file[first_open..].find('>')
    start = file[..close].find_last('<') else panic("there's one at first_open")
    (name, details) = file[start + 1..close].cut(':')
    length = if details is some(text) { parse_length(text.cut(':').0) } else { none }
    tag = Tag { name, length, start, end: close + 1 }
    if not tag.is_plain_text(in_header) { return tag }
    next = tag.end
  }
}

// Where a tag begins that the text ends inside. <CAL is one, and so is a lone <, but not <3.
fn cut_off_tag(text: [u8]) -> Size? {
  open = try text.find_last('<')
  rest = text[open + 1..].trim_end()
  if rest.has('>') { return none }
  if rest.is_empty() or is_name(rest.cut(':').0) { open } else { none }
}

fn parse_length(digits: [u8]) -> Size? { Size.of(try digits.parse_digits(10)) }

// Keeps the value at the front of `rest` if it's one that we read, and returns its length.
fn read_field(edit fields: Fields, tag: Tag, rest: [u8], in_header: Bool) -> Size {
  if tag.length is some(length) {
    if length > rest.size { fail Problem.unfinished_record }
    if takes_in_eoh(rest, length) { fail Problem.hides_eoh(tag.shown()) }
    if is_harmful_overrun(tag, rest, length, in_header) { fail Problem.overlong(tag.shown()) }
  }

  field = tag.field() else return tag.length else 0
  size = tag.length else fail Problem.bad_length(field)
  if not in_header and stops_short(rest, size) { fail Problem.too_short(field) }
  value = rest[..size].trim().utf8_lossy()
  if not value.is_empty() {
    if fields.has(field) { fail Problem.repeated(field) }
    fields[field] = value
  }

  size
}

// Whether the value at the front of `rest` plainly goes on past its length. That isn't known of one
// with characters beyond ASCII, since some loggers count those in bytes and some in characters.
fn stops_short(rest: [u8], length: Size) -> Bool {
  byte = rest.get(length) else return false
  goes_on = if byte < 128 {
    byte.is_letter() or byte.is_digit() or byte == '/'
  } else {
    // Qu isn't the whole of Québec, in UTF-8 or in Latin-1, and however its accent was typed.
    next = if rest.decode_char(length) is some((decoded, _)) { decoded } else { Char(byte) }
    unicode.is_letter(next) or unicode.category(next) is :decimal_number | :nonspacing_mark
  }

  goes_on and rest[..length].is_ascii()
}

// Whether an <EOH> begins in the value at the front of `rest`. A header that lost its end that way
// would give its own places to the next record.
fn takes_in_eoh(rest: [u8], length: Size) -> Bool {
  for at, byte in rest[..length] {
    if byte == '<' and rest[at..].first_items(5).lower_ascii().utf8() is some("<eoh>" | "<eoh:") {
      return true
    }
  }

  false
}

// Whether the value at the front of `rest` ends inside another field, in a way that could change
// what's read. Lengths go wrong when a file's line endings or encoding are converted, and a denial
// that lost its QSL_RCVD that way would pass for a confirmation.
fn is_harmful_overrun(tag: Tag, rest: [u8], length: Size, in_header: Bool) -> Bool {
  if not rest[..length].has('<') { return false }

  var at = 0, costs_a_field = tag.is_read()
  while at < length and next_tag(rest, at, in_header) is some(inner) and inner.start < length {
    costs_a_field = costs_a_field or inner.is_read()
    at = inner.end + (inner.length else 0)
  }

  if at <= length { return false }

  // What's left of the other field would be searched for tags, so it mustn't quote one.
  left = rest[length..].first_items(at - length)
  costs_a_field or next_tag(left, 0, in_header) is not none or cut_off_tag(left) is not none
}

fn to_record(fields: Fields) -> Record {
  call = parse_field(fields, :call, calls.parse)
  date = parse_field(fields, :qso_date, parse_date)
  time_on = parse_field(fields, :time_on, parse_time)
  band = if fields.has(:freq) and not fields.has(:band) {
    parse_field(fields, :freq, text => bands.at_frequency(try text.to_float()))
  } else {
    parse_field(fields, :band, text => Band.read(text))
  }

  mode = parse_field(fields, :mode, modes.group_of)
  given =
    Places(fields.get(:state) else "", fields.get(:cqz) else "", fields.get(:gridsquare) else "")
  Record { call, band, mode, at: date.at(time_on), places: given }
}

fn parse_field<T: Owned>(fields: Fields, field: Field, parse: fn(Str) -> T?) -> T {
  text = fields.get(field) else fail Problem.missing(field)
  parse(text) else fail Problem.invalid(field, text)
}

// YYYYMMDD
fn parse_date(text: Str) -> Date? {
  if text.size != 8 { return none }
  number = try text.parse_digits(10)
  Date.of(number / 10_000, number / 100 % 100, number % 100)
}

// HHMM or HHMMSS
fn parse_time(text: Str) -> TimeOfDay? {
  number = try text.parse_digits(10)
  match text.size {
    4 => TimeOfDay.of(number / 100, number % 100, 0)
    6 => TimeOfDay.of(number / 10_000, number / 100 % 100, number % 100)
    else => none
  }
}
