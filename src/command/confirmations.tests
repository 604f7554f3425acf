// Which records are contacts and which are confirmations, by their marks and listeners' flags.
import server/scenarios { run_command, write_file }
import ../main {
  adif_record, award, card, mixed, printed, refusal, report_command, with_samples, write_awards,
  write_records,
}

test "a logger's export confirms only the contacts that it marks" with scenarios {
  with_samples(() => {
    write_awards([award("Places", [mixed(2)])])
    write_records("log.adi", [
      card("DL1ABC", "1000"),
      adif_record("JA1AAA", "1100"),
      adif_record("F5DDD", "1200", "<QSL_RCVD:0>"),
    ])
    expect run_command("report -l log.adi -c log.adi -t t.csv -a awards.json") == printed("""
      3 contacts, 1 confirmed. 0 confirmations left over.

      Awards
        Places: not yet
          Mixed: 1 of 2

      Worth confirming
        France advances 1 award: Places (Mixed; earns it)
          F5DDD 2024-03-01 12:00 20m cw
        Japan advances 1 award: Places (Mixed; earns it)
          JA1AAA 2024-03-01 11:00 20m cw
      """)
  })
}

test "a service's own fields count in the confirmations, and not in the log" with scenarios {
  with_samples(() => {
    write_awards([award("Places", [mixed(3)])])
    write_records("log.adi", [
      adif_record("DL1ABC", "1000"),
      adif_record("JA1AAA", "1100"),
      adif_record("F5DDD", "1200", "<LOTW_QSL_RCVD:1>Y"),
      adif_record("G4CCC", "1300"),
    ])
    write_records("qsl.adi", [
      adif_record("DL1ABC", "1000", "<QSL_RCVD:1>N <LOTW_QSL_RCVD:1>Y"),
      adif_record("JA1AAA", "1100", "<EQSL_QSL_RCVD:1>v"),
      adif_record("F5DDD", "1200", "<LOTW_QSL_RCVD:1>N"),
      adif_record("G4CCC", "1300", "<EQSL_QSL_RCVD:1>Y <APP_EQSL_SWL:1>y"),
      adif_record("W1AW", "1400"),
    ])
    expect run_command("{report_command} --places") == printed("""
      4 contacts, 2 confirmed. 0 confirmations left over.

      Awards
        Places: not yet
          Mixed: 2 of 3
            Germany  DL1ABC 2024-03-01 10:00 20m cw
            Japan    JA1AAA 2024-03-01 11:00 20m cw

      Worth confirming
        England advances 1 award: Places (Mixed; earns it)
          G4CCC 2024-03-01 13:00 20m cw
        France advances 1 award: Places (Mixed; earns it)
          F5DDD 2024-03-01 12:00 20m cw
      """)
  })
}

test "three marks are one confirmation, and a file may have only denials or nothing"
    with scenarios {
  with_samples(() => {
    write_awards([award("Places", [mixed(1)])])
    marks = "<QSL_RCVD:1>Y <LOTW_QSL_RCVD:1>Y <EQSL_QSL_RCVD:1>Y"
    write_records("log.adi", [adif_record("DL1ABC", "1000"), adif_record("DL1ABC", "1010")])
    write_file("qsl.adi", adif_record("DL1ABC", "1000", marks))
    write_file("none.adi", "Nothing new\n<EOH>\n")
    write_file("denied.adi", adif_record("DL1ABC", "1010", "<EQSL_QSL_RCVD:1>N"))
    expect run_command("{report_command} -c none.adi -c denied.adi") == printed("""
      2 contacts, 1 confirmed. 0 confirmations left over.

      Awards
        Places: EARNED
          Mixed: 1 of 1

      Near matches that failed
        DL1ABC 2024-03-01 10:10 20m cw: the confirmation for 2024-03-01 10:00 validates another contact
      """)
  })
}

test "listeners' reports in an export aren't contacts" with scenarios {
  with_samples(() => {
    write_awards([award("Places", [mixed(2)])])
    write_records("log.adi", [
      card("W1AW", "1200", "<SWL:1>N"),
      card("F-12345", "1300", "<SWL:1>Y"),
      card("DL0815", "1400", "<APP_EQSL_SWL:1>y"),
      adif_record("VE2ABC", "1500", "<QSL_RCVD:1>N"),
    ])
    expect run_command("report -l log.adi -c log.adi -t t.csv -a awards.json --places")
      == printed("""
        2 contacts, 1 confirmed. 0 confirmations left over.

        Awards
          Places: not yet
            Mixed: 1 of 2
              United States  W1AW 2024-03-01 12:00 20m cw

        Worth confirming
          Canada advances 1 award: Places (Mixed; earns it)
            VE2ABC 2024-03-01 15:00 20m cw
        """)
  })
}

const no_marks =
  "line 1: no record has QSL_RCVD, LOTW_QSL_RCVD or EQSL_QSL_RCVD to say whether it's confirmed"

test "the sample's log doesn't confirm itself" with scenarios {
  with_samples(() => {
    expect run_command("report -l log.adi -c log.adi -t t.csv -a awards.json")
      == refusal("log.adi: {no_marks}")
  })
}

test "a file with no marks is refused, even beside one that has some" with scenarios {
  with_samples(() => {
    write_awards([award("Places", [mixed(2)])])
    write_records("log.adi", [adif_record("DL1ABC", "1000"), adif_record("JA1AAA", "1100")])
    write_file("qsl.adi", card("DL1ABC", "1000"))
    write_records("unmarked.adi", [
      adif_record("JA1AAA", "1100"),
      adif_record("F5DDD", "1200", "<QSL_RCVD:0>"),
    ])
    expect run_command("{report_command} -c unmarked.adi") == refusal("unmarked.adi: {no_marks}")
  })
}
