// What's a tag, and what's plain text.
import ../adif { Error, Problem, fields, read_confirmations, read_log, w1aw }

test "other text in angle brackets is taken for a field" {
  header = each("", "Sorted by <band> <EOH>")
  for (text, problem) in [
    ("<BAND>", Problem.bad_length(:band)),
    ("<COMMENT:12>see <page:3>", Problem.overlong("COMMENT")),
    ("<NAME:4>Ann<NOTES:7><CALL:3", Problem.overlong("NAME")),
    ("<COMMENT:11><час:30>", Problem.overlong("COMMENT")),
  ] {
    file = each("{header}{text}{fields}<EOR>", "{header}{fields}{text}<SWL:1>N<EOR>{header}")
    expect read_log(file) fails error and error == Error { line: 1, problem }
  }
}

test "a file that ends inside a tag is cut short, whatever text comes before" {
  ending = each("<", "<C", "<CALL:", "<CALL:4", "<CAL\r\n")
  expect read_log("{fields}<EOR> <14:30> <3\n{ending}") fails Error {
    line: 2,
    problem: :unfinished_record,
  }
}

table Remark    | text: Str      | is_for_headers: Bool {
  words         | "tnx QSO "     | false
  clock         | "<14:30>"      | false
  seconds       | "<0:05:00>"    | false
  ratio         | "<1.5:1>"      | false
  far_off       | "<73:9999>"    | false
  nameless      | "<:7>"         | false
  arrow         | "<→:7>"        | false
  spaced        | "<at 9:45>"    | false
  wrapped       | "<at\r\n9:45>" | false
  padded        | "< CALL:4>"    | false
  heart         | "<3"           | false
  less          | "< 5 W"        | false
  band          | "<band>"       | true
  grid          | "<GRIDSQUARE>" | true
  no_length     | "<CALL:n>"     | true
  end_of_record | "<EOR>"        | true
}

type Remarks = List<Remark> where it.size <= 3

fn comment(tag: Str, text: Str) -> Text { "<{tag}:{text.size}>{text}" }

test "plain text changes nothing that's read, wherever it stands" (drawn: Remarks) {
  in_header = drawn.map(remark => remark.text).join("")
  in_record = drawn.filter(remark => not remark.is_for_headers).map(remark => remark.text).join("")
  gap = each("", " ")

  // The lengths of PROGRAMID and NAME are too long, which is forgiven before a skipped field.
  header = [
    in_header,
    "<GRIDSQUARE:4>JO62",
    in_header,
    "<PROGRAMID:5>Log",
    comment("NOTES", in_header),
    comment("COMMENT", in_header),
    in_header,
    "<EOH>",
  ].join(gap)

  // The space keeps a word from running on from the mode.
  contact = [
    in_record,
    comment("QSLMSG", in_record),
    "{fields} ",
    in_record,
    "<NAME:5>Ann",
    comment("NOTES", in_record),
    "<QSL_RCVD:1>Y",
    comment("COMMENT", in_record),
    "<EOR>",
    in_record,
  ].join(gap)

  // Files may be joined, with or without their headers. H is a header, and R a record.
  layout = each("H", "R", "HRR", "RHR", "HRHHR")
  file = layout.bytes.map(section => if section == 'H' { header } else { contact }).join(gap)
  expected = List.filled(layout.count("R"), w1aw())
  expect read_log(file) == expected and read_confirmations(file) == expected
}
