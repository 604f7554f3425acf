// These tests run the real main on a simulated machine. This file has the setup, and the tests of
// the options, the output and bad input. The rest are in command/, by subject.
import server/scenarios { CommandResult, run_command, start_command, write_file }

const sample_table: [u8] = embed "../sample/territories.csv"
const sample_log: [u8] = embed "../sample/log.adi"
const sample_confirmations: [u8] = embed "../sample/confirmations.adi"
const sample_awards: [u8] = embed "../sample/awards.json"
const sample_report: [u8] = embed "../sample/report.txt"

pub const report_command = "report -l log.adi -c qsl.adi -t t.csv -a awards.json"

// Starts each test with the sample's four files, which it may write over.
pub fn with_samples(scene: fn()) {
  scenarios.run(main, autostart: false, () => {
    write_file("t.csv", sample_table)
    write_file("log.adi", sample_log)
    write_file("qsl.adi", sample_confirmations)
    write_file("awards.json", sample_awards)
    scene()
  })
}

pub fn write_table(name: Str, rows: [Text]) {
  write_file(name, "match,territory,from,to\n{rows.join("\n")}\n")
}

pub fn write_records(name: Str, records: [Text]) { write_file(name, records.join("")) }

// `fields` has any further fields, as they're written in ADIF.
pub fn adif_record(
  call: Str,
  time_on: Str,
  fields: Str = "",
  band: Str = "20m",
  mode: Str = "CW",
  date: Str = "20240301",
) -> Text {
  "<CALL:{call.size}>{call}<QSO_DATE:8>{date}<TIME_ON:{time_on.size}>{time_on}"
    + "<BAND:{band.size}>{band}<MODE:{mode.size}>{mode}{fields}<EOR>\n"
}

pub const received = "<QSL_RCVD:1>Y"

// A record that's marked as received.
pub fn card(
  call: Str,
  time_on: Str,
  fields: Str = "",
  band: Str = "20m",
  mode: Str = "CW",
  date: Str = "20240301",
) -> Text {
  adif_record(call, time_on, "{fields}{received}", band, mode, date)
}

pub fn write_awards(offered: [Text]) { write_file("awards.json", "[{offered.join(", ")}]") }

// `conditions` has any further members of the award, as they're written in JSON.
pub fn award(name: Str, categories: [Text], conditions: Str = "") -> Text {
  named(name, "\"categories\": [{categories.join(", ")}]", conditions)
}

pub fn category(name: Str, needed: Int, conditions: Str = "") -> Text {
  named(name, "\"needed\": {needed}", conditions)
}

fn named(name: Str, required: Str, conditions: Str) -> Text {
  others = if conditions.is_empty() { "" } else { ", {conditions}" }
  "\{\"name\": \"{name}\", {required}{others}}"
}

// The usual category, which takes any band and mode.
pub fn mixed(needed: Int) -> Text { category("Mixed", needed) }

// A category that's named for its only band.
pub fn on_band(band: Str, needed: Int) -> Text { category(band, needed, "\"bands\": [\"{band}\"]") }

pub fn printed(text: Str) -> CommandResult { CommandResult { stdout: "{text}\n" } }

pub fn refusal(message: Str) -> CommandResult {
  CommandResult { exit_code: 2, stderr: "credits: {message}\n" }
}

test "the sample's report" with scenarios {
  with_samples(() => {
    expect run_command(report_command) == CommandResult { stdout: sample_report.utf8_lossy() }
  })
}

test "--places lists each credit" with scenarios {
  with_samples(() => {
    expect run_command("{report_command} --places").stdout.contains("""
      Mixed: 4 of 4
            Czechia         OK1ABC 2024-03-01 09:00 20m cw
            Czechoslovakia  OK1ABC 1992-12-31 23:55 40m cw
            Germany         DL/W1AW/P 2024-03-01 12:00 20m phone
            United States   KH6XX 2024-03-02 04:00 20m digital
        Two Bands
      """)
  })
}

test "--tolerance changes what's confirmed, and a repeated file doesn't" with scenarios {
  with_samples(() => {
    for (options, summary) in [
      ("--tolerance 0s", "10 contacts, 2 confirmed. 7 confirmations left over.\n"),
      ("--tolerance 9h", "10 contacts, 7 confirmed. 2 confirmations left over.\n"),
      ("-c qsl.adi", "10 contacts, 6 confirmed. 3 confirmations left over.\n"),
      ("-c qsl.adi -l log.adi", "20 contacts, 6 confirmed. 3 confirmations left over.\n"),
    ] {
      expect run_command("{report_command} {options}").stdout.starts_with(summary)
    }
  })
}

test "the report words what the sample doesn't have, and leaves out an empty section"
    with scenarios {
  with_samples(() => {
    write_awards([])
    write_table("none.csv", ["=DL0BAD,,,"])
    write_records("log.adi", [
      adif_record("G1A", "100005"),
      adif_record("F1A", "1200"),
      adif_record("DL0BAD", "1400"),
      adif_record("DL0BAD", "1410"),
    ])
    write_records("qsl.adi", [
      card("G1A", "1000", mode: "SSB"),
      card("F1B", "1200"),
      card("DL0BAD", "1412"),
    ])
    expect run_command("{report_command} -t none.csv").stdout.lines() == [
      "4 contacts, 1 confirmed. 2 confirmations left over.",
      "",
      "Near matches that failed",
      "  G1A 2024-03-01 10:00:05 20m cw: the confirmation is for phone",
      "  F1A 2024-03-01 12:00 20m cw: the confirmation is from F1B, so the call sign may be miscopied",
      "  DL0BAD 2024-03-01 14:00 20m cw: the confirmation for 2024-03-01 14:12 validates another contact",
      "",
      "Contacts that count for no territory",
      "  DL0BAD 2024-03-01 14:00 20m cw: no territory (exception for DL0BAD)",
      "  DL0BAD 2024-03-01 14:10 20m cw: no territory (exception for DL0BAD)",
    ]
  })
}

test "every log and every file of confirmations is read" with scenarios {
  with_samples(() => {
    write_file("more.adi", card("VE1A", "1800"))
    expect run_command("{report_command} -l more.adi -c more.adi").stdout
      .starts_with("11 contacts, 7 confirmed. 3 confirmations left over.\n")

    // The sample's confirmations have a denial, which is still a contact if it's in a log.
    expect run_command("{report_command} -l qsl.adi").stdout.starts_with("20 contacts, ")
  })
}

test "each kind of bad file is refused in words, and no report is printed" with scenarios {
  with_samples(() => {
    header = "match,territory,from,to\n"
    for (flag, contents, message) in [
      ("-l", "W1AW,20240301", "line 1: this isn't ADIF, as it has no <EOH> or <EOR>"),
      ("-l", "<CALL:4>W1AW", "line 1: the record is cut short"),
      ("-l", "<CALL:x>W1AW<EOR>", "line 1: the length of CALL isn't a number"),
      ("-c", "<NAME:4>Ann<SWL:1>Y<EOR>", "line 1: the length of NAME runs into another field"),
      ("-c", "<CALL:3>K1A<CALL:3>K1A<EOR>", "line 1: the record has CALL twice"),
      (
        "-c",
        "<CALL:3>K1A<QSO_DATE:6>240301{received}<EOR>",
        `line 1: "240301" isn't a valid QSO_DATE`,
      ),
      ("-t", header + "DK,GERMANY,,", `line 2: "GERMANY" is spelled Germany in an earlier row`),
      ("-t", header + "fr/g,Glorioso,,", "line 2: fr/g is neither a prefix nor = and a call sign"),
      ("-t", header + "D?1,Germany,,", `line 2: "D?1" is neither a prefix nor = and a call sign`),
      (
        "-t",
        header + "DK,Germany,2020-01-02,2020-01-01",
        "line 2: the dates end before they begin",
      ),
    ] {
      write_file("bad", contents)
      expect run_command("{report_command} {flag} bad") == refusal("bad: {message}")
    }

    write_file("awards.json", sample_awards.replace("Japan", [0xFF]))
    expect run_command(report_command) == refusal("awards.json: this isn't UTF-8")
    write_file("awards.json", sample_awards.replace("modes", "mode"))
    expect run_command(report_command) == refusal(
      `awards.json: "[2].categories[0]": line 15: mode isn't allowed here. Did you mean modes?`
    )
  })
}

test "report refuses bad input, and says where it is" with scenarios {
  with_samples(() => {
    write_file("bad.adi", "<EOH>\n<CALL:4>W1AW{received}<EOR>")
    expect run_command("{report_command} -c bad.adi")
      == refusal("bad.adi: line 2: the record has no QSO_DATE")
    write_file("awards.json", sample_awards.replace("Japan", "Nippon"))
    expect run_command(report_command)
      == refusal(`awards.json: the award "Pacific 2024" names Nippon, which no table lists`)
  })
}

test "a name can't send control characters to the terminal" with scenarios {
  with_samples(() => {
    write_file("awards.json", sample_awards.replace("Two Bands", `Two\u001b[2JBands`))
    output = run_command(report_command).stdout
    expect output.contains("[2JBands") and not output.contains("\u{1b}")
  })
}

test "a reader that goes away ends the tool with 141" with scenarios {
  with_samples(() => {
    process = start_command("locate F1ABC --on 2024-03-01 -t t.csv")
    process.close_output()
    expect process.wait_for_exit(1m) == 141
  })
}

test "a second file of awards doesn't silently displace the first" with scenarios {
  with_samples(() => {
    write_file("more.json", "[]")
    expect run_command("{report_command} -a more.json")
      == refusal("--awards was given twice (see --help)")
  })
}
