// The section "Near matches that failed".
import server/scenarios { run_command }
import ../main {
  adif_record, award, card, mixed, printed, report_command, with_samples, write_awards,
  write_records, write_table,
}

const prefixes: List<Text> = [
  "K,United States,,",
  "W,United States,,",
  "KH6,Hawaii,,",
  "VE,Canada,,",
  "DL,Germany,,",
  "F,France,,",
  "G,England,,",
  "VP2E,Anguilla,,",
  "VK9X,Christmas Island,,",
]

test "call signs with one home call are near matches, where the tables can tell" with scenarios {
  with_samples(() => {
    write_table("t.csv", prefixes)
    write_awards([award("Hawaii", [mixed(1)], `"territories": ["Hawaii"]`)])
    exchanges = [
      ("0800", "DL2024/P", "DL2024/QRP"),
      ("1000", "VP2E/W1AW", "VK9X/W1AW"),
      ("1200", "K1ABC/VP2E", "VK9X/K1ABC/P"),
      ("1400", "VP2E/K2XYZ", "VP2E/W4GHI"),
      ("1600", "VP9X/W3DEF", "ZK1A/W3DEF"),
    ]
    write_records("log.adi", exchanges.map(((time_on, logged, _)) => adif_record(logged, time_on)))
    write_records("qsl.adi", exchanges.map(((time_on, _, sender)) => card(sender, time_on)))
    expect run_command("{report_command} --places") == printed("""
      5 contacts, 0 confirmed. 5 confirmations left over.

      Awards
        Hawaii: not yet
          Mixed: 0 of 1

      Near matches that failed
        DL2024/P 2024-03-01 08:00 20m cw: the confirmation is from DL2024/QRP, another form of the call sign
        VP2E/W1AW 2024-03-01 10:00 20m cw: the confirmation is from VK9X/W1AW, another form of the call sign
        K1ABC/VP2E 2024-03-01 12:00 20m cw: the confirmation is from VK9X/K1ABC/P, another form of the call sign

      Contacts that count for no territory
        VP9X/W3DEF 2024-03-01 16:00 20m cw: no territory (unclear which part names the place)
      """)
  })
}

test "a suffix that hides the territory doesn't hide the home call" with scenarios {
  with_samples(() => {
    write_table("t.csv", prefixes)
    write_awards([award("Hawaii", [mixed(1)], `"territories": ["Hawaii"]`)])
    write_records("log.adi", [
      adif_record("VP2E/W1AW/4", "0600"),
      adif_record("VP2E/DL2024", "0700"),
      adif_record("G4ABC/MM", "0800"),
      adif_record("DL/K1ABC/F", "0900"),
      adif_record("VP2E/W3DEF/MM", "1000"),
      adif_record("F5ABC", "1100"),
      adif_record("VE3AAA", "1200"),
      adif_record("VE3BBB", "1300"),
    ])
    write_records("qsl.adi", [
      card("VK9X/W1AW", "0600"),
      card("VK9X/DL2024", "0700"),
      card("G4ABC/MM2", "0800"),
      card("K1ABC", "0900"),
      card("VK9X/W3DEF/P", "1000"),
      card("F5ACB", "1100"),
      card("VE3AAA", "1211"),
      card("VE3BBB", "1310", mode: "SSB"),
    ])
    expect run_command("{report_command} --tolerance 10m") == printed("""
      8 contacts, 0 confirmed. 8 confirmations left over.

      Awards
        Hawaii: not yet
          Mixed: 0 of 1

      Near matches that failed
        VP2E/W1AW/4 2024-03-01 06:00 20m cw: the confirmation is from VK9X/W1AW, another form of the call sign
        G4ABC/MM 2024-03-01 08:00 20m cw: the confirmation is from G4ABC/MM2, another form of the call sign
        DL/K1ABC/F 2024-03-01 09:00 20m cw: the confirmation is from K1ABC, another form of the call sign
        VP2E/W3DEF/MM 2024-03-01 10:00 20m cw: the confirmation is from VK9X/W3DEF/P, another form of the call sign
        F5ABC 2024-03-01 11:00 20m cw: the confirmation is from F5ACB, so the call sign may be miscopied
        VE3AAA 2024-03-01 12:00 20m cw: the confirmation is for 2024-03-01 12:11
        VE3BBB 2024-03-01 13:00 20m cw: the confirmation is for phone

      Contacts that count for no territory
        VP2E/W1AW/4 2024-03-01 06:00 20m cw: no territory (unclear which part names the place)
        G4ABC/MM 2024-03-01 08:00 20m cw: no territory (at sea or in the air)
        DL/K1ABC/F 2024-03-01 09:00 20m cw: no territory (unclear which part names the place)
        VP2E/W3DEF/MM 2024-03-01 10:00 20m cw: no territory (at sea or in the air)
      """)
  })
}
