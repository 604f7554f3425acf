// A wrong length is refused, or else changes nothing that's read.
import ../adif { Error, Field, Problem, fields, read_confirmations, read_log, w1aw }

test "a place that's repeated or has a wrong length is refused" {
  field = each(Field.state, :cqz, :gridsquare)
  tag = field.name.upper_ascii()
  for (extra, problem) in [
    ("<{tag}:1>5<{tag}:1>5", Problem.repeated(field)),
    ("<{tag}:1>?<{tag}:1>5", Problem.repeated(field)),
    ("<{tag}:x>5", Problem.bad_length(field)),
    ("<{tag}:3>5<NAME:3>Ann", Problem.overlong(tag)),
    ("<NAME:5>Ann<{tag}:1>5", Problem.overlong("NAME")),
  ] {
    file = "{fields}<QSL_RCVD:1>Y{extra}<EOR>"
    expect read_log(file) fails error and error == Error { line: 1, problem }
    expect read_confirmations(file) fails error and error == Error { line: 1, problem }
  }
}

// Lengths that are too long

test "a length that's too long doesn't hide a mark or a listener's flag" {
  // The first was written with CR LF, and the second in UTF-8, before the file was converted.
  latin_1: [u8; 4] = ['J', 0xF6, 'r', 'g']
  overlong = each(concat(["<NOTES:8>one\ntwo"]), concat(["<NAME:5>", latin_1]))
  hidden = each(
    "<QSL_RCVD:1>N",
    "<LOTW_QSL_RCVD:1>N",
    "<EQSL_QSL_RCVD:1>Y",
    "<SWL:1>Y",
    "<APP_EQSL_SWL:1>Y",
  )
  file = concat([fields, overlong, hidden, "<EOR>"])
  expect read_confirmations(file) fails Error { line: 1, problem: :overlong(_) }
}

test "a length that runs into a skipped field is forgiven, unless that field quotes a tag" {
  expect read_log("{fields}<NOTES:8>one\ntwo<NAME:3>Ann<EOR>") == [w1aw()]
  expect read_confirmations("<QSL_RCVD:1>N<NAME:4>Ann<NOTES:5><EOR>{fields}<EOR>") fails Error {
    line: 1,
    problem: :overlong("NAME"),
  }
}

table Extra     | text: Str {
  name          | "<NAME:3>Ann"
  brackets      | "<COMMENT:9>1 < 2 > 0"
  open_tag      | "<COMMENT:7><CALL:3"
  quoted        | "<NOTES:18><SWL:1>Y\r\n<EOR> <3"
  frequency     | "<FREQ:6>14.025"
  received      | "<QSL_RCVD:1>Y"
  denied        | "<QSL_RCVD:1>N"
  by_lotw       | "<LOTW_QSL_RCVD:1>Y"
  by_eqsl       | "<EQSL_QSL_RCVD:1>Y"
  listener      | "<SWL:1>Y"
  eqsl_listener | "<APP_EQSL_SWL:1>Y"
}

type Extras = List<Extra> where it.size <= 4

// The fields of a record, with each of these before and after the required ones.
fn written(before: Extras, after: Extras) -> List<Str> {
  required = fields.words().list()
  var parts: List<Str> = before.map(extra => extra.text) + required
  parts += after.map(extra => extra.text)
  parts + ["<EOR>"]
}

fn has_repeats(extras: [Extra]) -> Bool {
  [Extra.frequency, :by_lotw, :by_eqsl, :listener, :eqsl_listener].any(
    once => extras.count(extra => extra == once) > 1
  ) or extras.count(extra => extra is :received | :denied) > 1
}

// With this at its front, a file has a mark whatever becomes of the next record's.
const denied_record = "<QSL_RCVD:1>N<EOR>"

test "whatever a skipped field holds, its record is read" (before: Extras, after: Extras) {
  extras = before + after
  if has_repeats(extras) { return }

  file = written(before, after).join(each("", " ", "\r\n"))
  is_received = extras.any(extra => extra is :received | :by_lotw | :by_eqsl)
  is_listener = extras.any(extra => extra is :listener | :eqsl_listener)
  expect read_log(file) == if is_listener { [] } else { [w1aw()] }
  expect read_confirmations(denied_record + file).size == Int(is_received and not is_listener)
}

// A length that ends just where another field does can't be noticed, as that's a sound record with
// a longer value.
test "no length that ends inside another field changes what's read" (
  before: Extras,
  after: Extras,
  pick: u8,
) {
  if has_repeats(before + after) { return }

  // Most damage only shows in a record that's marked as received.
  has_status = (before + after).any(extra => extra is :received | :denied)
  var parts = written(before, after)
  if not has_status and each(false, true) { parts.insert(0, Extra.received.text) }

  gap = each("", " ")
  sound = read_confirmations(denied_record + parts.join(gap))
  at = Int(pick) % (parts.size - 1)
  (name, rest) = parts[at].cut(':')
  value = (rest else panic("it has a length")).cut('>').1 else panic("it has a value")

  var swallowed = gap.size
  for next in parts[at + 1..] {
    for inside in 1..next.size {
      var damaged = parts.map(part => copy part)
      damaged[at] = "{name}:{value.size + swallowed + inside}>{value}"
      found = read_confirmations(denied_record + damaged.join(gap)) catch _ { continue }
      expect found == sound
    }

    swallowed += next.size + gap.size
  }
}

// Lengths that stop short

test "a short length is refused in any record, even one that's passed over" {
  status = each("<QSL_RCVD:1>N", "<QSL_RCVD:1>Y<APP_EQSL_SWL:1>Y")
  field = each(Field.all.filter(field => field is not :qsl_rcvd | :app_eqsl_swl))
  file = "<EOH>\n{status}\n<{field.name.upper_ascii()}:{each(0, 1)}>1{each("A", "z", "0", "/", "é")}<EOR>"
  expected = Error { line: 2, problem: :too_short(field) }
  expect read_log(file) fails error and error == expected
  expect read_confirmations(file) fails error and error == expected
}

test "a header's lengths may be short, and other text may follow a value" {
  expect read_log("Mine <CQZ:1>14<GRIDSQUARE:4>JO62qm<EOH>{fields}<EOR>") == [w1aw()]
  expect read_log("{fields}{each(", tnx", "-73", "\u{a0}73", "—73")}<EOR>") == [w1aw()]
  expect read_log(concat([fields, [0xA0], "73<EOR>"])) == [w1aw()]
}

table Exchange  | tag: Str        | value: Str {
  other_state   | "STATE"         | "NSW"
  prefecture    | "STATE"         | "01"
  province      | "STATE"         | "Québec"
  loose_accent  | "STATE"         | "Que\u{301}bec"
  zone          | "CQZ"           | "14"
  padded_zone   | "CQZ"           | " 014"
  grid          | "GRIDSQUARE"    | "jo62qm"
  frequency     | "FREQ"          | "14.025"
  by_lotw       | "LOTW_QSL_RCVD" | "Yes"
  listener      | "SWL"           | "Y"
  eqsl_listener | "APP_EQSL_SWL"  | "y"
  comment       | "COMMENT"       | "tnx 73"
}

type Exchanges = List<Exchange> where it.size <= 4

table Worked | call: Str {
  plain      | "W1AW"
  portable   | "W1AW/KH6"
  visitor    | "dl/w1aw/p"
}

fn in_latin_1(text: Str) -> List<u8> { text.bytes.replace("é", [0xE9]) }

test "no length that's too short changes what's read" (
  worked: Worked,
  drawn: Exchanges,
  is_latin_1: Bool,
) {
  var values = Map.of_pairs([
    ("CALL", copy worked.call),
    ("QSO_DATE", "20240301"),
    ("TIME_ON", "120030"),
    ("BAND", "20m"),
    ("MODE", "PSK31"),
    ("QSL_RCVD", "Y"),
  ])
  for exchange in drawn { values[exchange.tag] = exchange.value }

  gap = each("", " ", "\r\n")
  encoded =
    values.map((tag, value) => (tag, if is_latin_1 { in_latin_1(value) } else { copy value.bytes }))
  parts = encoded.map(((tag, value)) => concat(["<{tag}:{value.size}>", value, gap]))
  sound = concat([parts.join(""), "<EOR>"])
  expected = (read_log(sound), read_confirmations(sound))
  for at, (tag, value) in encoded {
    for length in 0..value.size {
      var damaged = copy parts
      damaged[at] = concat(["<{tag}:{length}>", value, gap])
      file = concat([damaged.join(""), "<EOR>"])
      found = (read_log(file), read_confirmations(file)) catch error {
        expect tag != "COMMENT" and "{error}".contains(tag)
        continue
      }

      // <CQZ:0> 014 is a sound, empty field with text after it.
      if length == 0 and value[0] == ' ' {
        without = concat([parts[..at].join(""), parts[at + 1..].join(""), "<EOR>"])
        expect found == (read_log(without), read_confirmations(without))
      } else {
        expect found == expected
      }
    }
  }
}
