// Reads ADIF (.adi), the format that logging programs and confirmation services export. A field is
// written as <CALL:4>W1AW, and a record ends with <EOR>. This file says what a record means, and
// those in adif/ find the records.
import time { Date, TimeOfDay }
import ./adif/lengths
import ./adif/tags { Section, Tag, Walk }
import ./bands { Band }
import ./calls
import ./modes
import ./places { Places }
import ./records { Record }

part adif/sections

// The fields that are read. All others are skipped.
pub type Field =
  | call
  | qso_date
  | time_on
  | band
  | freq
  | mode
  | qsl_rcvd
  | lotw_qsl_rcvd
  | eqsl_qsl_rcvd
  | swl
  | app_eqsl_swl
  | state
  | cqz
  | gridsquare

pub data Error { line: Int, problem: Problem }

pub type Problem =
  | not_adif
  | no_marks
  | unfinished_record
  | bad_length(Field)
  | too_short(Field)
  | overlong(tag: Text)
  | hides_eoh(tag: Text)
  | repeated(Field)
  | missing(Field)
  | invalid(Field, Text)

Error is Shown {
  fn text(self) -> LogLine {
    reason: LogLine = match @problem {
      :not_adif => "this isn't ADIF, as it has no <EOH> or <EOR>"
      :no_marks =>
        "no record has QSL_RCVD, LOTW_QSL_RCVD or EQSL_QSL_RCVD to say whether it's confirmed"
      :unfinished_record => "the record is cut short"
      :bad_length(field) => "the length of {field.tag()} isn't a number"
      :too_short(field) => "the length of {field.tag()} stops short of its value's end"
      :overlong(tag) => "the length of {tag} runs into another field"
      :hides_eoh(tag) => "the value of {tag} takes in part or all of an <EOH>"
      :repeated(field) => "the record has {field.tag()} twice"
      :missing(field) => "the record has no {field.tag()}"
      :invalid(field, value) => "{value} isn't a valid {field.tag()}"
    }

    "line {@line}: {reason}"
  }
}

fn Field.tag(self) -> Text { @name.upper_ascii() }

type Fields = Map<Field, Text>

pub fn read_log(file: [u8]) -> List<Record> {
  read_records(file, fields => not is_from_listener(fields))
}

// A file whose records have no marks at all is refused, since it would confirm nothing in silence.
pub fn read_confirmations(file: [u8]) -> List<Record> {
  var has_records = false, has_marks = false
  found = read_records(file, fields => {
    has_records = true
    has_marks = has_marks or marks.any(mark => fields.has(mark))
    is_confirmation(fields)
  })

  if has_records and not has_marks { fail Error { line: 1, problem: :no_marks } }
  found
}

// Each mark says whether a confirmation was received by one route.
const marks: [Field] = [:qsl_rcvd, :lotw_qsl_rcvd, :eqsl_qsl_rcvd]
const listener_flags: [Field] = [:swl, :app_eqsl_swl]

// A download or an export may also list contacts that nobody has confirmed, and listeners' reports.
fn is_confirmation(fields: Fields) -> Bool {
  marks.any(mark => fields.get(mark) is some("Y" | "y" | "V" | "v"))
    and not is_from_listener(fields)
}

fn is_from_listener(fields: Fields) -> Bool {
  listener_flags.any(flag => fields.get(flag) is some("Y" | "y"))
}

fn read_records(file: [u8], is_wanted: fn(Fields) -> Bool) -> List<Record> {
  var found = List<Record>()
  each_record(file, fields => {
    if is_wanted(fields) { found.push(to_record(fields)) }
  })

  found
}

fn to_record(fields: Fields) -> Record {
  call = parse_field(fields, :call, calls.parse)
  date = parse_field(fields, :qso_date, parse_date)
  time_on = parse_field(fields, :time_on, parse_time)
  band = if fields.has(:freq) and not fields.has(:band) {
    parse_field(fields, :freq, text => bands.at_frequency(try text.to_float()))
  } else {
    parse_field(fields, :band, text => Band.read(text))
  }

  mode = parse_field(fields, :mode, modes.group_of)
  given =
    Places(fields.get(:state) else "", fields.get(:cqz) else "", fields.get(:gridsquare) else "")
  Record { call, band, mode, at: date.at(time_on), places: given }
}

fn parse_field<T: Owned>(fields: Fields, field: Field, parse: fn(Str) -> T?) -> T {
  text = fields.get(field) else fail Problem.missing(field)
  parse(text) else fail Problem.invalid(field, text)
}

// YYYYMMDD
fn parse_date(text: Str) -> Date? {
  if text.size != 8 { return none }
  number = try text.parse_digits(10)
  Date.of(number / 10_000, number / 100 % 100, number % 100)
}

// HHMM or HHMMSS
fn parse_time(text: Str) -> TimeOfDay? {
  number = try text.parse_digits(10)
  match text.size {
    4 => TimeOfDay.of(number / 100, number % 100, 0)
    6 => TimeOfDay.of(number / 10_000, number / 100 % 100, number % 100)
    else => none
  }
}
