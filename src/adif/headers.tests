// Headers are passed over, and give no record a place.
import ../adif { Error, fields, read_confirmations, read_log, w1aw }

test "a header is optional, and so are records" {
  expect read_log("{fields}<EOR>") == [w1aw()]
  expect read_log(each("", "\n", "Nothing yet <EOH>")).is_empty()
}

test "a header that mentions <EOR> has no record, and lends no place" {
  header = each("<CQZ:2>14 ends with <EOR> <BAND:0><EOH>", "<EOR><CQZ:2>14<EOR><EOH>")
  expect read_confirmations(header).is_empty()
  expect read_confirmations("{header}{fields}<QSL_RCVD:1>Y<EOR>") == [w1aw()]
  expect read_log("Ends with <EOR> <PROGRAMID:4>Log<EOH>") fails Error {
    line: 1,
    problem: :hides_eoh("PROGRAMID"),
  }
}

test "an <EOR> with a length ends a record, and is never a header's text" {
  expect read_log("{fields}<EOR:0>") == [w1aw()]
  expect read_log("<CQZ:2>14<EOR:0><EOH>") fails Error { line: 1, problem: :missing(:call) }
}

test "no value may take in an <EOH>, even a comment whose length is right" {
  comment = each("<COMMENT:5><EOH>", "<COMMENT:13>see <eoh> too", "<COMMENT:7><EOH:0>")
  file = each("\n{comment}<EOH>", "{fields}<EOR>\n{fields}{comment}<EOR>")
  expect read_log(file) fails error and error == Error { line: 2, problem: :hides_eoh("COMMENT") }
  expect read_log("{fields}<COMMENT:15>EOH <EOHX> <EOH<EOR>") == [w1aw()]
}

table Heading | name: Str    | value: Str {
  program     | "PROGRAMID"  | "Log"
  version     | "ADIF_VER"   | "3.1.4"
  remark      | "COMMENT"    | "1 < 2"
  own_state   | "STATE"      | "WA"
  own_zone    | "CQZ"        | "14"
  own_grid    | "GRIDSQUARE" | "JO62"
}

type Headings = List<Heading> where 1 <= it.size <= 4

test "whatever length a header's field has, the header gives no record a place" (
  drawn: Headings,
  pick: u8,
  is_joined: Bool,
) {
  headings = Set.of(drawn).keys()
  wrong = headings[Int(pick) % headings.size]
  gap = each("", "\n")
  ending = each("<EOH>", "<eoh>")
  bare = "{fields}<QSL_RCVD:1>Y<EOR>\n"
  earlier = if is_joined { bare[..] } else { "" }
  expected = List.filled(2 + Int(is_joined), w1aw())

  for length in 0..250 {
    header = headings.map(heading => {
      size = if heading == wrong { length } else { heading.value.size }
      "<{heading.name}:{size}>{heading.value}{gap}"
    })

    file = "{earlier}My cards {header.join("")}{ending}{bare}{bare}"
    for is_log in [false, true] {
      found = (if is_log { read_log(file) } else { read_confirmations(file) }) catch _ {
        expect length > wrong.value.size
        continue
      }

      expect found == expected
    }
  }
}
