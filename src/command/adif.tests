// Headers, lengths, plain text and modes in the log and the confirmations.
import server/scenarios { run_command, write_file }
import ../main {
  adif_record, award, card, category, mixed, printed, refusal, report_command, with_samples,
  write_awards, write_records,
}

test "a length that runs into <EOH> is refused, so the header's place earns nothing"
    with scenarios {
  with_samples(() => {
    (place, conditions) = each(
      ("<GRIDSQUARE:4>JO62", `"counts": "grids"`),
      ("<STATE:2>WA", `"counts": "states", "territories": ["United States"]`),
      ("<CQZ:2>14", `"counts": "zones"`),
    )
    write_awards([award("Places", [mixed(1)], conditions)])
    write_file("log.adi", adif_record("W1AW", "1200"))
    write_file("qsl.adi", card("W1AW", "1200"))

    name = each("log.adi", "qsl.adi")
    write_file(name, "My cards {place} <PROGRAMID:{each(4, 8)}>Log<EOH>\n{card("W1AW", "1200")}")
    expect run_command(report_command)
      == refusal("{name}: line 1: the value of PROGRAMID takes in part or all of an <EOH>")
  })
}

test "a length that stops short of a zone or a call sign is refused" with scenarios {
  with_samples(() => {
    write_awards([award("Zones", [mixed(1)], `"counts": "zones"`)])
    write_file("log.adi", adif_record("DL1ABC", "1200"))
    write_file("qsl.adi", card("DL1ABC", "1200", "<CQZ:1>14 "))
    expect run_command(report_command)
      == refusal("qsl.adi: line 1: the length of CQZ stops short of its value's end")

    write_awards([award("Places", [mixed(1)])])
    write_file("log.adi", "\n" + adif_record("W1AW", "1200").replace("W1AW", "W1AW/KH6 "))
    write_file("qsl.adi", card("W1AW", "1200"))
    expect run_command(report_command)
      == refusal("log.adi: line 2: the length of CALL stops short of its value's end")
  })
}

test "a short length is let be in a skipped field, and in a value beyond ASCII" with scenarios {
  with_samples(() => {
    conditions = `"counts": "states", "territories": ["United States", "Canada"]`
    write_awards([award("States", [mixed(2)], conditions)])
    write_records("log.adi", [
      adif_record("W1AW", "1200", "<NAME:3>Anna "),
      adif_record("VE2ABC", "1300"),
    ])
    write_records("qsl.adi", [
      card("W1AW", "1200", "<STATE:2>CT // Connecticut\n"),
      card("VE2ABC", "1300", "<STATE:6>Québec "),
    ])
    expect run_command("{report_command} --places") == printed("""
      2 contacts, 2 confirmed. 0 confirmations left over.

      Awards
        States: not yet
          Mixed: 1 of 2
            CT  W1AW 2024-03-01 12:00 20m cw
      """)
  })
}

test "text in angle brackets doesn't stop the report" with scenarios {
  with_samples(() => {
    write_awards([award("Places", [mixed(3)]), award("Grids", [mixed(2)], `"counts": "grids"`)])
    write_records("log.adi", [
      "Exported <12:30>\n<EOH>\n",
      adif_record("W1AW", "1200", "<COMMENT:15>sked at <14:30> "),
      adif_record("DL1ABC", "1300", "<COMMENT:11>SWR <1.5:1>"),
      adif_record("F5ABC", "1400", "<NOTES:15>again <at 9:45> "),
    ])
    write_records("qsl.adi", [
      "My cards, sorted by <band>\nEach record ends with <EOR>\n<GRIDSQUARE:4>JO62 <EOH>\n",
      card("W1AW", "1200", "<QSLMSG:15><14:30> tnx QSO "),
      card("DL1ABC", "1300", "<GRIDSQUARE:4>JN58 "),
    ])
    expect run_command("{report_command} --places") == printed("""
      3 contacts, 2 confirmed. 0 confirmations left over.

      Awards
        Places: not yet
          Mixed: 2 of 3
            Germany        DL1ABC 2024-03-01 13:00 20m cw
            United States  W1AW 2024-03-01 12:00 20m cw
        Grids: not yet
          Mixed: 1 of 2
            JN58  DL1ABC 2024-03-01 13:00 20m cw

      Worth confirming
        France advances 1 award: Places (Mixed; earns it)
          F5ABC 2024-03-01 14:00 20m cw
      """)
  })
}

test "OFDM and numbered PSK and MFSK modes are digital" with scenarios {
  with_samples(() => {
    write_awards([award("Places", [category("Digital", 3, `"modes": ["digital"]`)])])
    write_records("log.adi", [
      adif_record("DL1ABC", "1000", mode: "PSK250"),
      adif_record("JA1AAA", "1100", mode: "ofdm"),
      adif_record("F5DDD", "1200", mode: "MFSK32"),
    ])
    write_records("qsl.adi", [
      card("DL1ABC", "1000", mode: "bpsk250"),
      card("JA1AAA", "1100", mode: "DATA"),
      card("F5DDD", "1200", mode: "QPSK500"),
    ])
    expect run_command(report_command) == printed("""
      3 contacts, 3 confirmed. 0 confirmations left over.

      Awards
        Places: EARNED
          Digital: 3 of 3
      """)
  })
}

test "a slip in a mode's number is refused" with scenarios {
  with_samples(() => {
    write_awards([award("Places", [mixed(1)])])
    write_file("log.adi", adif_record("DL1ABC", "1000", mode: "PSK25O"))
    write_file("qsl.adi", card("DL1ABC", "1000", mode: "PSK"))
    expect run_command(report_command) == refusal(`log.adi: line 1: "PSK25O" isn't a valid MODE`)
  })
}

test "joined files are read whole, and none of their headers lends a place" with scenarios {
  with_samples(() => {
    write_awards([award("Places", [mixed(3)]), award("Grids", [mixed(3)], `"counts": "grids"`)])
    write_records("log.adi", [
      adif_record("W1AW", "1200", "<NOTES:8>one\ntwo<NAME:3>Ann "),
      "More, by <band> <CQZ:1>14 <EOH>\n",
      "<CALL:6>DL1ABC <QSO_DATE:8>20240301 <TIME_ON:4>1300 <FREQ:5>7.025 <MODE:2>CW <EOR>\n",
      adif_record("F5ABC", "1400"),
    ])
    write_records("qsl.adi", [
      card("W1AW", "1200", "<GRIDSQUARE:4>FN31 "),
      "Nothing new <GRIDSQUARE:4>IO91 <EOH>\n",
      "Each ends with <EOR> <GRIDSQUARE:4>IO92 <eoh>\n",
      card("DL1ABC", "1300", band: "40m"),
      "<GRIDSQUARE:4>IO93 <EOH>\n",
      card("F5ABC", "1400", "<GRIDSQUARE:4>JN18 "),
      "73 <3\n",
    ])
    expect run_command("{report_command} --places") == printed("""
      3 contacts, 3 confirmed. 0 confirmations left over.

      Awards
        Places: EARNED
          Mixed: 3 of 3
            France         F5ABC 2024-03-01 14:00 20m cw
            Germany        DL1ABC 2024-03-01 13:00 40m cw
            United States  W1AW 2024-03-01 12:00 20m cw
        Grids: not yet
          Mixed: 2 of 3
            FN31  W1AW 2024-03-01 12:00 20m cw
            JN18  F5ABC 2024-03-01 14:00 20m cw
      """)
  })
}

test "a length that runs into a field that quotes a tag is refused" with scenarios {
  with_samples(() => {
    write_records("log.adi", [
      adif_record("W1AW", "1200"),
      adif_record("DL1ABC", "1300", "<NAME:4>Ann<NOTES:7><CALL:3 "),
    ])
    expect run_command("{report_command} --places")
      == refusal("log.adi: line 2: the length of NAME runs into another field")
  })
}

test "a record that a header quotes is a record, and a length may stop at a space" with scenarios {
  with_samples(() => {
    write_awards([
      award("Grids", [mixed(2)], `"counts": "grids"`),
      award("States", [mixed(2)], `"counts": "states", "territories": ["United States"]`),
    ])
    write_records("log.adi", [adif_record("W1AW", "1200"), adif_record("W2AAA", "1300")])
    write_records("qsl.adi", [
      "My cards <GRIDSQUARE:4>JO62 such as {card("W1AW", "1200")}<EOH>\n",
      card("W2AAA", "1300", "<STATE:3>New York "),
    ])
    expect run_command("{report_command} --places") == printed("""
      2 contacts, 2 confirmed. 0 confirmations left over.

      Awards
        Grids: not yet
          Mixed: 1 of 2
            JO62  W1AW 2024-03-01 12:00 20m cw
        States: not yet
          Mixed: 1 of 2
            NEW  W2AAA 2024-03-01 13:00 20m cw
      """)
  })
}

test "PROP_MODE, DXCC and VUCC_GRIDS aren't read" with scenarios {
  with_samples(() => {
    write_awards([award("Places", [mixed(3)]), award("Grids", [mixed(1)], `"counts": "grids"`)])
    write_records("log.adi", [
      adif_record("DL1ABC", "1000", "<PROP_MODE:3>ECH"),
      adif_record("KH6ABC", "1100"),
      adif_record("W1AW", "1200", "<GRIDSQUARE:4>FN31"),
    ])
    write_records("qsl.adi", [
      card("DL1ABC", "1000", "<PROP_MODE:3>ECH"),
      card("KH6ABC", "1100", "<DXCC:3>291"),
      card("W1AW", "1200", "<VUCC_GRIDS:9>FN31,FN32"),
    ])
    expect run_command("{report_command} --places") == printed("""
      3 contacts, 3 confirmed. 0 confirmations left over.

      Awards
        Places: EARNED
          Mixed: 3 of 3
            Germany        DL1ABC 2024-03-01 10:00 20m cw
            Hawaii         KH6ABC 2024-03-01 11:00 20m cw
            United States  W1AW 2024-03-01 12:00 20m cw
        Grids: not yet
          Mixed: 0 of 1

      Confirmed without the place
        W1AW 2024-03-01 12:00 20m cw: the log has FN31, but the confirmation gives none
      """)
  })
}
