// What a record means. The tests of headers, lengths and plain text are in adif/.
import ./helpers { record }

pub const fields = "<CALL:4>W1AW <QSO_DATE:8>20240301 <TIME_ON:4>1200 <BAND:3>20m <MODE:2>CW"

pub fn w1aw() -> Record { record("W1AW", "2024-03-01 12:00") }

test "a log is read, with its header and fields that aren't needed" {
  log = """
    Exported by <ann@example.org>, for whom 1 < 2 <ADIF_VER:5>3.1.4 <eoh>
    {fields} <COMMENT:18><EOR><CALL:3>K1A ü <EOR>
    <call:7:S>dl/w1aw<qso_date:8:D>19991231<time_on:6>235930<freq:5>7.074<band:0><mode:3>ft8<eor>
    <APP_LoTW_EOF>
    """
  second = record("DL/W1AW", "1999-12-31 23:59", :m40, :digital)
  expect read_log(log) == [w1aw(), Record { ..second, at: second.at + 30s }]
}

test "a name that isn't in UTF-8 does no harm" {
  name: [u8; 2] = [0xE9, 0xFF]
  expect read_log(concat([fields, "<NAME:2>", name, "<EOR>"])) == [w1aw()]
}

test "the band wins over the frequency" {
  expect read_log("{fields}<FREQ:5>14074<EOR>") == [w1aw()]
}

test "a state, a zone and a grid are read from either file" {
  file = "{fields}<state:2>ct<CQZ:1>5<GridSquare:6>fn31pr<QSL_RCVD:1>Y<EOR>"
  expected = [Record { ..w1aw(), places: Places("CT", "05", "FN31") }]
  expect read_log(file) == expected and read_confirmations(file) == expected
}

test "a place that doesn't fit is absent, and so is the operator's own" {
  extra = each(
    "<STATE:8>Tokyo-to<CQZ:1>0<GRIDSQUARE:2>??",
    "<STATE:0><CQZ:1> <GRIDSQUARE:0>",
    "<MY_STATE:2>WA<MY_CQ_ZONE:1>3<MY_GRIDSQUARE:4>CN87",
  )
  expect read_log("{fields}{extra}<EOR>") == [w1aw()]
  expect read_log("Mine <STATE:2>WA<CQZ:1>3<GRIDSQUARE:4>CN87<EOH>{fields}<EOR>") == [w1aw()]
}

test "a place that's repeated or has a wrong length is refused" {
  field = each(Field.state, :cqz, :gridsquare)
  tag = field.tag()
  for (extra, problem) in [
    ("<{tag}:1>5<{tag}:1>5", Problem.repeated(field)),
    ("<{tag}:1>?<{tag}:1>5", Problem.repeated(field)),
    ("<{tag}:x>5", Problem.bad_length(field)),
    ("<{tag}:3>5<NAME:3>Ann", Problem.overlong(tag)),
    ("<NAME:5>Ann<{tag}:1>5", Problem.overlong("NAME")),
  ] {
    file = "{fields}<QSL_RCVD:1>Y{extra}<EOR>"
    expect read_log(file) fails error and error == Error { line: 1, problem }
    expect read_confirmations(file) fails error and error == Error { line: 1, problem }
  }
}

test "a record that says it isn't a confirmation isn't one" {
  denial = each("<QSL_RCVD:1>N", "<QSL_RCVD:1>R", "<QSL_RCVD:1>I", "<QSL_RCVD:1>Y<SWL:1>y")
  expect read_confirmations("{fields}{denial}<EOR>").is_empty()
  expect read_log("{fields}{denial}<EOR>") == if denial.contains("SWL") { [] } else { [w1aw()] }
}

test "a record that's marked as received is a confirmation" {
  status = each("<QSL_RCVD:1>Y", "<QSL_RCVD:1>v", "<QSL_RCVD:1>Y<SWL:1>N")
  expect read_confirmations("{fields}{status}<EOR>") == [w1aw()]
}

test "neither a listener's flag nor a quoted mark is a mark" {
  status = each("", "<SWL:1>N", "<SWL:1>y", "<APP_EQSL_SWL:1>N", "<NOTES:13><QSL_RCVD:1>Y")
  expect read_confirmations("{fields}{status}<EOR>") fails Error { line: 1, problem: :no_marks }
}

test "a bad value is refused, with the line that its record starts on" {
  for (good, bad, problem) in [
    ("W1AW", "W1A?", Problem.invalid(:call, "W1A?")),
    ("20240301", "20230229", Problem.invalid(:qso_date, "20230229")),
    ("1200", "2400", Problem.invalid(:time_on, "2400")),
    ("4>1200", "3>120", Problem.invalid(:time_on, "120")),
    ("20m", "11m", Problem.invalid(:band, "11m")),
    ("BAND:3>20m", "FREQ:2>27", Problem.invalid(:freq, "27")),
    ("CW", "XX", Problem.invalid(:mode, "XX")),
    ("<BAND:3>20m", "", Problem.missing(:band)),
    ("<CALL:4>", "<CALL:x>", Problem.bad_length(:call)),
  ] {
    log = "{fields}<EOR>\n\n{fields.replace(good, bad)}\n<EOR>"
    expect read_log(log) fails error and error == Error { line: 3, problem }
  }
}

type Day = Int where -25_000 <= it <= 25_000
type Second = Int where 0 <= it < 86_400
data Drawn { day: Day, second: Second, band: Band, mode: modes.Mode }

test "any date, time, band and mode is read back as it was written" (drawn: List<Drawn>) {
  log = drawn.map(each => Record {
    call: "DL/W1AW",
    band: each.band,
    mode: each.mode,
    at: Moment.from_seconds(each.day * 86_400 + each.second),
  })

  var file = ""
  for contact in log {
    stamp = "{contact.at}".replace("-", "").replace(":", "")
    for (name, value) in [
      ("CALL", copy contact.call[..]),
      ("QSO_DATE", copy stamp[..8]),
      ("TIME_ON", copy stamp[9..15]),
      ("BAND", "{contact.band}"),
      ("MODE", copy contact.mode.name),
    ] {
      file.add("<{name}:{value.size}>{value}")
    }

    file.add("<QSL_RCVD:1>Y<EOR>")
  }

  expect read_log(file) == log and read_confirmations(file) == log
}

test "a damaged file isn't taken for a shorter one" {
  expect read_log("{fields}\n{fields}<EOR>") fails Error { line: 1, problem: :repeated(:call) }
  ending = each(fields, "<CALL:4>W1", "<NAME:99>Ann<EOR>", "{fields} <EOH>", "<NAME:3>Ann", "<CAL")
  expect read_log("{fields}<EOR>\n{ending}") fails Error { line: 2, problem: :unfinished_record }
  expect read_log("call,date\nW1AW,20240301\n") fails Error { line: 1, problem: :not_adif }
}

test "a length that's too long doesn't hide a mark or a listener's flag" {
  // The first was written with CR LF, and the second in UTF-8, before the file was converted.
  latin_1: [u8; 4] = ['J', 0xF6, 'r', 'g']
  overlong = each(concat(["<NOTES:8>one\ntwo"]), concat(["<NAME:5>", latin_1]))
  hidden = each(
    "<QSL_RCVD:1>N",
    "<LOTW_QSL_RCVD:1>N",
    "<EQSL_QSL_RCVD:1>Y",
    "<SWL:1>Y",
    "<APP_EQSL_SWL:1>Y",
  )
  file = concat([fields, overlong, hidden, "<EOR>"])
  expect read_confirmations(file) fails Error { line: 1, problem: :overlong(_) }
}

test "a length that runs into a skipped field is forgiven, unless that field quotes a tag" {
  expect read_log("{fields}<NOTES:8>one\ntwo<NAME:3>Ann<EOR>") == [w1aw()]
  expect read_confirmations("<QSL_RCVD:1>N<NAME:4>Ann<NOTES:5><EOR>{fields}<EOR>") fails Error {
    line: 1,
    problem: :overlong("NAME"),
  }
}

table Extra     | text: Str {
  name          | "<NAME:3>Ann"
  brackets      | "<COMMENT:9>1 < 2 > 0"
  open_tag      | "<COMMENT:7><CALL:3"
  quoted        | "<NOTES:18><SWL:1>Y\r\n<EOR> <3"
  frequency     | "<FREQ:6>14.025"
  received      | "<QSL_RCVD:1>Y"
  denied        | "<QSL_RCVD:1>N"
  by_lotw       | "<LOTW_QSL_RCVD:1>Y"
  by_eqsl       | "<EQSL_QSL_RCVD:1>Y"
  listener      | "<SWL:1>Y"
  eqsl_listener | "<APP_EQSL_SWL:1>Y"
}

type Extras = List<Extra> where it.size <= 4

// The fields of a record, with each of these before and after the required ones.
fn written(before: Extras, after: Extras) -> List<Str> {
  required = fields.words().list()
  var parts: List<Str> = before.map(extra => extra.text) + required
  parts += after.map(extra => extra.text)
  parts + ["<EOR>"]
}

fn has_repeats(extras: [Extra]) -> Bool {
  [Extra.frequency, :by_lotw, :by_eqsl, :listener, :eqsl_listener].any(
    once => extras.count(extra => extra == once) > 1
  ) or extras.count(extra => extra is :received | :denied) > 1
}

// With this at its front, a file has a mark whatever becomes of the next record's.
const denied_record = "<QSL_RCVD:1>N<EOR>"

test "whatever a skipped field holds, its record is read" (before: Extras, after: Extras) {
  extras = before + after
  if has_repeats(extras) { return }

  file = written(before, after).join(each("", " ", "\r\n"))
  is_received = extras.any(extra => extra is :received | :by_lotw | :by_eqsl)
  is_listener = extras.any(extra => extra is :listener | :eqsl_listener)
  expect read_log(file) == if is_listener { [] } else { [w1aw()] }
  expect read_confirmations(denied_record + file).size == Int(is_received and not is_listener)
}

// A length that ends just where another field does can't be noticed, as that's a sound record with
// a longer value.
test "no length that ends inside another field changes what's read" (
  before: Extras,
  after: Extras,
  pick: u8,
) {
  if has_repeats(before + after) { return }

  // Most damage only shows in a record that's marked as received.
  has_status = (before + after).any(extra => extra is :received | :denied)
  var parts = written(before, after)
  if not has_status and each(false, true) { parts.insert(0, Extra.received.text) }

  gap = each("", " ")
  sound = read_confirmations(denied_record + parts.join(gap))
  at = Int(pick) % (parts.size - 1)
  (name, rest) = parts[at].cut(':')
  value = (rest else panic("it has a length")).cut('>').1 else panic("it has a value")

  var swallowed = gap.size
  for next in parts[at + 1..] {
    for inside in 1..next.size {
      var damaged = parts.map(part => copy part)
      damaged[at] = "{name}:{value.size + swallowed + inside}>{value}"
      found = read_confirmations(denied_record + damaged.join(gap)) catch _ { continue }
      expect found == sound
    }

    swallowed += next.size + gap.size
  }
}

// What a record may have in a field, and what that means in a mark and in a listener's flag.
table Answer     | value: Str? | is_mark: Bool | is_received: Bool | is_listener: Bool {
  absent         | none        | false         | false             | false
  empty          | ""          | false         | false             | false
  blank          | " "         | false         | false             | false
  no             | "N"         | true          | false             | false
  requested      | "R"         | true          | false             | false
  ignored        | "i"         | true          | false             | false
  word           | "YES"       | true          | false             | false
  yes            | "Y"         | true          | true              | true
  small_yes      | "y"         | true          | true              | true
  verified       | "V"         | true          | true              | false
  small_verified | "v"         | true          | true              | false
}

data Status { marks: [Answer; 3], flags: [Answer; 2], has_small_tags: Bool }
type Statuses = List<Status> where it.size <= 4

fn Status.written(self) -> Text {
  names = ["QSL_RCVD", "LOTW_QSL_RCVD", "EQSL_QSL_RCVD", "SWL", "APP_EQSL_SWL"]
  var text = ""
  for at, answer in @marks[..] + @flags[..] {
    name = if @has_small_tags { names[at].lower_ascii() } else { copy names[at] }
    if answer.value is some(value) { text.add("<{name}:{value.size}>{value}") }
  }

  text
}

test "the confirmations are just the records that say so, and aren't from listeners" (
  statuses: Statuses,
) {
  var file = copy each("", "Exported <EOH>"), confirmed = List<Record>()
  for at, status in statuses {
    call = calls.Call("W{at}AW")
    file.add("{fields.replace("W1AW", call)}{status.written()}<EOR>")
    if status.marks.any(mark => mark.is_received)
        and not status.flags.any(flag => flag.is_listener) {
      confirmed.push(Record { ..w1aw(), call })
    }
  }

  expect read_log(file).size
    == statuses.count(status => not status.flags.any(flag => flag.is_listener))
  if statuses.is_empty() or statuses.any(status => status.marks.any(mark => mark.is_mark)) {
    expect read_confirmations(file) == confirmed
  } else {
    expect read_confirmations(file) fails error and "{error}".contains("QSL_RCVD")
  }
}

test "the contacts are just the records that aren't from listeners, whatever those hold" (
  statuses: Statuses,
) {
  heard = each(fields, "<CALL:7>F-12345<TIME_ON:4>noon<BAND:3>49m<MODE:3>DRM", "")
  var file = copy each("", "Exported <EOH>"), contacts = List<Record>()
  for at, status in statuses {
    if status.flags.any(flag => flag.is_listener) {
      file.add("{heard}{status.written()}<EOR>")
    } else {
      call = calls.Call("W{at}AW")
      file.add("{fields.replace("W1AW", call)}{status.written()}<EOR>")
      contacts.push(Record { ..w1aw(), call })
    }
  }

  expect read_log(file) == contacts
}

test "a short length is refused in any record, even one that's passed over" {
  status = each("<QSL_RCVD:1>N", "<QSL_RCVD:1>Y<APP_EQSL_SWL:1>Y")
  field = each(Field.all.filter(field => field is not :qsl_rcvd | :app_eqsl_swl))
  file = "<EOH>\n{status}\n<{field.tag()}:{each(0, 1)}>1{each("A", "z", "0", "/", "é")}<EOR>"
  expected = Error { line: 2, problem: :too_short(field) }
  expect read_log(file) fails error and error == expected
  expect read_confirmations(file) fails error and error == expected
}

test "a header's lengths may be short, and other text may follow a value" {
  expect read_log("Mine <CQZ:1>14<GRIDSQUARE:4>JO62qm<EOH>{fields}<EOR>") == [w1aw()]
  expect read_log("{fields}{each(", tnx", "-73", "\u{a0}73", "—73")}<EOR>") == [w1aw()]
  expect read_log(concat([fields, [0xA0], "73<EOR>"])) == [w1aw()]
}

table Exchange  | tag: Str        | value: Str {
  other_state   | "STATE"         | "NSW"
  prefecture    | "STATE"         | "01"
  province      | "STATE"         | "Québec"
  loose_accent  | "STATE"         | "Que\u{301}bec"
  zone          | "CQZ"           | "14"
  padded_zone   | "CQZ"           | " 014"
  grid          | "GRIDSQUARE"    | "jo62qm"
  frequency     | "FREQ"          | "14.025"
  by_lotw       | "LOTW_QSL_RCVD" | "Yes"
  listener      | "SWL"           | "Y"
  eqsl_listener | "APP_EQSL_SWL"  | "y"
  comment       | "COMMENT"       | "tnx 73"
}

type Exchanges = List<Exchange> where it.size <= 4

table Worked | call: Str {
  plain      | "W1AW"
  portable   | "W1AW/KH6"
  visitor    | "dl/w1aw/p"
}

fn in_latin_1(text: Str) -> List<u8> { text.bytes.replace("é", [0xE9]) }

test "no length that's too short changes what's read" (
  worked: Worked,
  drawn: Exchanges,
  is_latin_1: Bool,
) {
  var values = Map.of_pairs([
    ("CALL", copy worked.call),
    ("QSO_DATE", "20240301"),
    ("TIME_ON", "120030"),
    ("BAND", "20m"),
    ("MODE", "PSK31"),
    ("QSL_RCVD", "Y"),
  ])
  for exchange in drawn { values[exchange.tag] = exchange.value }

  gap = each("", " ", "\r\n")
  encoded =
    values.map((tag, value) => (tag, if is_latin_1 { in_latin_1(value) } else { copy value.bytes }))
  parts = encoded.map(((tag, value)) => concat(["<{tag}:{value.size}>", value, gap]))
  sound = concat([parts.join(""), "<EOR>"])
  expected = (read_log(sound), read_confirmations(sound))
  for at, (tag, value) in encoded {
    for length in 0..value.size {
      var damaged = copy parts
      damaged[at] = concat(["<{tag}:{length}>", value, gap])
      file = concat([damaged.join(""), "<EOR>"])
      found = (read_log(file), read_confirmations(file)) catch error {
        expect tag != "COMMENT" and "{error}".contains(tag)
        continue
      }

      // <CQZ:0> 014 is a sound, empty field with text after it.
      if length == 0 and value[0] == ' ' {
        without = concat([parts[..at].join(""), parts[at + 1..].join(""), "<EOR>"])
        expect found == (read_log(without), read_confirmations(without))
      } else {
        expect found == expected
      }
    }
  }
}
