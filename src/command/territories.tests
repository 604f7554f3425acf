// Tables, and the territory that they give a call sign.
import server/scenarios { CommandResult, run_command, write_file }
import ../main {
  adif_record, award, card, mixed, printed, refusal, report_command, with_samples, write_awards,
  write_records, write_table,
}

test "locate gives the territory and the reason" with scenarios {
  with_samples(() => {
    for (arguments, answer) in [
      ("ok1abc --on 1992-12-31", "OK1ABC: Czechoslovakia (prefix OK)"),
      ("KH6XX/P --on 2024-03-01", "KH6XX/P: United States (exception for KH6XX)"),
      ("W1AW/MM --on 2024-03-01", "W1AW/MM: no territory (at sea or in the air)"),
      ("W1AW/K1A --on 2024-03-01", "W1AW/K1A: no territory (unclear which part names the place)"),
      ("ZS1A --on 2024-03-01", "ZS1A: no territory (no prefix is listed for that date)"),
    ] {
      expect run_command("locate {arguments} -t t.csv") == CommandResult { stdout: "{answer}\n" }
    }
  })
}

test "several tables are read as one" with scenarios {
  with_samples(() => {
    write_table("more.csv", ["=F1ABC,Japan,,"])
    expect run_command("locate F1ABC --on 2024-03-01 -t more.csv -t t.csv")
      == CommandResult { stdout: "F1ABC: Japan (exception for F1ABC)\n" }
  })
}

test "locate refuses bad input, and says where it is" with scenarios {
  with_samples(() => {
    write_table("bad.csv", ["F,Japan,,"])
    expect run_command("locate F1ABC --on 2024-03-01 -t t.csv -t bad.csv")
      == refusal("bad.csv: line 2: an earlier row puts F elsewhere on some of these days")
    expect run_command("locate F1ABC --on 2024-03-01 -t x") == refusal("x: no such file or folder")
    expect run_command("locate F1? --on 2024-03-01 -t t.csv") == refusal("F1? isn't a call sign")
    expect run_command("locate F1ABC --on 2024-03-01").exit_code == 2
  })
}

test "a table of one row and no header isn't passed over" with scenarios {
  with_samples(() => {
    write_file("mine.csv", "=DL1XYZ,France,2024-01-01,\n")
    expect run_command("locate DL1XYZ --on 2024-03-01 -t t.csv -t mine.csv")
      == refusal("mine.csv: line 1: the header has no column named match")
  })
}

test "a suffix that isn't a place earns none" with scenarios {
  with_samples(() => {
    write_awards([award("Places", [mixed(5)])])
    write_table("t.csv", [
      "DL,Germany,,",
      "F,France,,",
      "G,England,,",
      "MM,Scotland,,",
      "VE,Canada,,",
      "W,United States,,",
    ])
    signs = "DL1ABC/FF G4ABC/MM2 W1AW/GE/P W1AW/DL W1AW/VE3 FG/W1AW MM3/W1AW".words().list()
    write_records("log.adi", List.filled_by(signs.size, at => card(signs[at], "1{at}00")))
    expect run_command("report -l log.adi -c log.adi -t t.csv -a awards.json --places")
      == printed("""
        7 contacts, 7 confirmed. 0 confirmations left over.

        Awards
          Places: not yet
            Mixed: 4 of 5
              Canada    W1AW/VE3 2024-03-01 14:00 20m cw
              France    FG/W1AW 2024-03-01 15:00 20m cw
              Germany   W1AW/DL 2024-03-01 13:00 20m cw
              Scotland  MM3/W1AW 2024-03-01 16:00 20m cw

        Contacts that count for no territory
          DL1ABC/FF 2024-03-01 10:00 20m cw: no territory (no prefix is listed for that date)
          G4ABC/MM2 2024-03-01 11:00 20m cw: no territory (at sea or in the air)
          W1AW/GE/P 2024-03-01 12:00 20m cw: no territory (no prefix is listed for that date)
        """)
  })
}

test "a suffix whose prefix has lapsed doesn't fall back on its first letter" with scenarios {
  with_samples(() => {
    write_table("t.csv", ["F,France,,", "W,United States,,", "FF,French West Africa,,1960-08-06"])
    expect run_command("locate W1AW/FF --on 1960-08-06 -t t.csv")
      == printed("W1AW/FF: French West Africa (prefix FF)")
    expect run_command("locate W1AW/FF --on {each("1960-08-07", "2024-03-01")} -t t.csv")
      == printed("W1AW/FF: no territory (no prefix is listed for that date)")
  })
}

test "prefixes, exceptions and an award's first day all go by the contact's date" with scenarios {
  with_samples(() => {
    write_table("t.csv", [
      "OK,Czechoslovakia,,1992-12-31",
      "OK,Czechia,1993-01-01,",
      "KH6,Hawaii,,",
      "W,United States,,",
      "DL,Germany,,",
      "=KH6XX,United States,1993-01-01,",
      "=DL0BAD,,,",
    ])
    write_awards([
      award("Places", [mixed(3)]),
      award("Since 1993", [mixed(2)], `"from": "1993-01-01"`),
    ])
    write_records("log.adi", [
      adif_record("OK1ABC", "2355", date: "19921231"),
      adif_record("KH6XX", "1200", date: "19921231"),
      adif_record("KH6XX/P", "1200", date: "19930101"),
      adif_record("DL0BAD", "1300", date: "19930101"),
    ])
    write_records("qsl.adi", [
      card("OK1ABC", "0010", date: "19930101"),
      card("KH6XX", "1200", date: "19921231"),
      card("KH6XX/P", "1200", date: "19930101"),
      card("DL0BAD", "1300", date: "19930101"),
    ])
    expect run_command("{report_command} --places") == printed("""
      4 contacts, 4 confirmed. 0 confirmations left over.

      Awards
        Places: EARNED
          Mixed: 3 of 3
            Czechoslovakia  OK1ABC 1992-12-31 23:55 20m cw
            Hawaii          KH6XX 1992-12-31 12:00 20m cw
            United States   KH6XX/P 1993-01-01 12:00 20m cw
        Since 1993: not yet
          Mixed: 1 of 2
            United States  KH6XX/P 1993-01-01 12:00 20m cw

      Contacts that count for no territory
        DL0BAD 1993-01-01 13:00 20m cw: no territory (exception for DL0BAD)
      """)
  })
}

test "a prefix with a slash is refused, and isn't passed over" with scenarios {
  with_samples(() => {
    write_table("t.csv", ["F,France,,", "FR/G,Glorioso,,"])
    expect run_command("locate FR5AB --on 2024-03-01 -t t.csv")
      == refusal("t.csv: line 3: FR/G is neither a prefix nor = and a call sign")
  })
}
