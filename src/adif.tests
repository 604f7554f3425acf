// What a record means. The tests of headers, lengths and plain text are in adif/.
import ./helpers { record }

pub const fields = "<CALL:4>W1AW <QSO_DATE:8>20240301 <TIME_ON:4>1200 <BAND:3>20m <MODE:2>CW"

pub fn w1aw() -> Record { record("W1AW", "2024-03-01 12:00") }

test "a log is read, with its header and fields that aren't needed" {
  log = """
    Exported by <ann@example.org>, for whom 1 < 2 <ADIF_VER:5>3.1.4 <eoh>
    {fields} <COMMENT:18><EOR><CALL:3>K1A ü <EOR>
    <call:7:S>dl/w1aw<qso_date:8:D>19991231<time_on:6>235930<freq:5>7.074<band:0><mode:3>ft8<eor>
    <APP_LoTW_EOF>
    """
  second = record("DL/W1AW", "1999-12-31 23:59", :m40, :digital)
  expect read_log(log) == [w1aw(), Record { ..second, at: second.at + 30s }]
}

test "a name that isn't in UTF-8 does no harm" {
  name: [u8; 2] = [0xE9, 0xFF]
  expect read_log(concat([fields, "<NAME:2>", name, "<EOR>"])) == [w1aw()]
}

test "the band wins over the frequency" {
  expect read_log("{fields}<FREQ:5>14074<EOR>") == [w1aw()]
}

test "a state, a zone and a grid are read from either file" {
  file = "{fields}<state:2>ct<CQZ:1>5<GridSquare:6>fn31pr<QSL_RCVD:1>Y<EOR>"
  expected = [Record { ..w1aw(), places: Places("CT", "05", "FN31") }]
  expect read_log(file) == expected and read_confirmations(file) == expected
}

test "a place that doesn't fit is absent, and so is the operator's own" {
  extra = each(
    "<STATE:8>Tokyo-to<CQZ:1>0<GRIDSQUARE:2>??",
    "<STATE:0><CQZ:1> <GRIDSQUARE:0>",
    "<MY_STATE:2>WA<MY_CQ_ZONE:1>3<MY_GRIDSQUARE:4>CN87",
  )
  expect read_log("{fields}{extra}<EOR>") == [w1aw()]
  expect read_log("Mine <STATE:2>WA<CQZ:1>3<GRIDSQUARE:4>CN87<EOH>{fields}<EOR>") == [w1aw()]
}

test "a bad value is refused, with the line that its record starts on" {
  for (good, bad, problem) in [
    ("W1AW", "W1A?", Problem.invalid(:call, "W1A?")),
    ("20240301", "20230229", Problem.invalid(:qso_date, "20230229")),
    ("1200", "2400", Problem.invalid(:time_on, "2400")),
    ("4>1200", "3>120", Problem.invalid(:time_on, "120")),
    ("20m", "11m", Problem.invalid(:band, "11m")),
    ("BAND:3>20m", "FREQ:2>27", Problem.invalid(:freq, "27")),
    ("CW", "XX", Problem.invalid(:mode, "XX")),
    ("<BAND:3>20m", "", Problem.missing(:band)),
    ("<CALL:4>", "<CALL:x>", Problem.bad_length(:call)),
  ] {
    log = "{fields}<EOR>\n\n{fields.replace(good, bad)}\n<EOR>"
    expect read_log(log) fails error and error == Error { line: 3, problem }
  }
}

type Day = Int where -25_000 <= it <= 25_000
type Second = Int where 0 <= it < 86_400
data Drawn { day: Day, second: Second, band: Band, mode: modes.Mode }

test "any date, time, band and mode is read back as it was written" (drawn: List<Drawn>) {
  log = drawn.map(each => Record {
    call: "DL/W1AW",
    band: each.band,
    mode: each.mode,
    at: Moment.from_seconds(each.day * 86_400 + each.second),
  })

  var file = ""
  for contact in log {
    stamp = "{contact.at}".replace("-", "").replace(":", "")
    for (name, value) in [
      ("CALL", copy contact.call[..]),
      ("QSO_DATE", copy stamp[..8]),
      ("TIME_ON", copy stamp[9..15]),
      ("BAND", "{contact.band}"),
      ("MODE", copy contact.mode.name),
    ] {
      file.add("<{name}:{value.size}>{value}")
    }

    file.add("<QSL_RCVD:1>Y<EOR>")
  }

  expect read_log(file) == log and read_confirmations(file) == log
}

test "a damaged file isn't taken for a shorter one" {
  expect read_log("{fields}\n{fields}<EOR>") fails Error { line: 1, problem: :repeated(:call) }
  ending = each(fields, "<CALL:4>W1", "<NAME:99>Ann<EOR>", "{fields} <EOH>", "<NAME:3>Ann", "<CAL")
  expect read_log("{fields}<EOR>\n{ending}") fails Error { line: 2, problem: :unfinished_record }
  expect read_log("call,date\nW1AW,20240301\n") fails Error { line: 1, problem: :not_adif }
}

// Marks and listeners' flags

test "a record that says it isn't a confirmation isn't one" {
  denial = each("<QSL_RCVD:1>N", "<QSL_RCVD:1>R", "<QSL_RCVD:1>I", "<QSL_RCVD:1>Y<SWL:1>y")
  expect read_confirmations("{fields}{denial}<EOR>").is_empty()
  expect read_log("{fields}{denial}<EOR>") == if denial.contains("SWL") { [] } else { [w1aw()] }
}

test "a record that's marked as received is a confirmation" {
  status = each("<QSL_RCVD:1>Y", "<QSL_RCVD:1>v", "<QSL_RCVD:1>Y<SWL:1>N")
  expect read_confirmations("{fields}{status}<EOR>") == [w1aw()]
}

test "neither a listener's flag nor a quoted mark is a mark" {
  status = each("", "<SWL:1>N", "<SWL:1>y", "<APP_EQSL_SWL:1>N", "<NOTES:13><QSL_RCVD:1>Y")
  expect read_confirmations("{fields}{status}<EOR>") fails Error { line: 1, problem: :no_marks }
}

// What a record may have in a field, and what that means in a mark and in a listener's flag.
table Answer     | value: Str? | is_mark: Bool | is_received: Bool | is_listener: Bool {
  absent         | none        | false         | false             | false
  empty          | ""          | false         | false             | false
  blank          | " "         | false         | false             | false
  no             | "N"         | true          | false             | false
  requested      | "R"         | true          | false             | false
  ignored        | "i"         | true          | false             | false
  word           | "YES"       | true          | false             | false
  yes            | "Y"         | true          | true              | true
  small_yes      | "y"         | true          | true              | true
  verified       | "V"         | true          | true              | false
  small_verified | "v"         | true          | true              | false
}

data Status { marks: [Answer; 3], flags: [Answer; 2], has_small_tags: Bool }
type Statuses = List<Status> where it.size <= 4

fn Status.written(self) -> Text {
  names = ["QSL_RCVD", "LOTW_QSL_RCVD", "EQSL_QSL_RCVD", "SWL", "APP_EQSL_SWL"]
  var text = ""
  for at, answer in @marks[..] + @flags[..] {
    name = if @has_small_tags { names[at].lower_ascii() } else { copy names[at] }
    if answer.value is some(value) { text.add("<{name}:{value.size}>{value}") }
  }

  text
}

test "the confirmations are just the records that say so, and aren't from listeners" (
  statuses: Statuses,
) {
  var file = copy each("", "Exported <EOH>"), confirmed = List<Record>()
  for at, status in statuses {
    call = calls.Call("W{at}AW")
    file.add("{fields.replace("W1AW", call)}{status.written()}<EOR>")
    if status.marks.any(mark => mark.is_received)
        and not status.flags.any(flag => flag.is_listener) {
      confirmed.push(Record { ..w1aw(), call })
    }
  }

  expect read_log(file).size
    == statuses.count(status => not status.flags.any(flag => flag.is_listener))
  if statuses.is_empty() or statuses.any(status => status.marks.any(mark => mark.is_mark)) {
    expect read_confirmations(file) == confirmed
  } else {
    expect read_confirmations(file) fails error and "{error}".contains("QSL_RCVD")
  }
}

test "the contacts are just the records that aren't from listeners, whatever those hold" (
  statuses: Statuses,
) {
  heard = each(fields, "<CALL:7>F-12345<TIME_ON:4>noon<BAND:3>49m<MODE:3>DRM", "")
  var file = copy each("", "Exported <EOH>"), contacts = List<Record>()
  for at, status in statuses {
    if status.flags.any(flag => flag.is_listener) {
      file.add("{heard}{status.written()}<EOR>")
    } else {
      call = calls.Call("W{at}AW")
      file.add("{fields.replace("W1AW", call)}{status.written()}<EOR>")
      contacts.push(Record { ..w1aw(), call })
    }
  }

  expect read_log(file) == contacts
}
