// The section "Near matches that failed".
import server/scenarios { run_command }
import ../main {
  adif_record, award, card, mixed, printed, report_command, with_samples, write_awards,
  write_records, write_table,
}

test "call signs with one home call are near matches, where the tables can tell" with scenarios {
  with_samples(() => {
    write_table("t.csv", [
      "K,United States,,",
      "W,United States,,",
      "KH6,Hawaii,,",
      "DL,Germany,,",
      "VP2E,Anguilla,,",
      "VK9X,Christmas Island,,",
    ])
    write_awards([award("Hawaii", [mixed(1)], `"territories": ["Hawaii"]`)])
    exchanges = [
      ("0800", "DL2024/P", "DL2024/QRP"),
      ("1000", "VP2E/W1AW", "VK9X/W1AW"),
      ("1200", "K1ABC/VP2E", "VK9X/K1ABC/P"),
      ("1400", "VP2E/K2XYZ", "VP2E/W4GHI"),
      ("1600", "VP9X/W3DEF", "ZK1A/W3DEF"),
    ]
    write_records("log.adi", exchanges.map(((time_on, logged, _)) => adif_record(logged, time_on)))
    write_records("qsl.adi", exchanges.map(((time_on, _, sender)) => card(sender, time_on)))
    expect run_command("{report_command} --places") == printed("""
      5 contacts, 0 confirmed. 5 confirmations left over.

      Awards
        Hawaii: not yet
          Mixed: 0 of 1

      Near matches that failed
        DL2024/P 2024-03-01 08:00 20m cw: the confirmation is from DL2024/QRP, another form of the call sign
        VP2E/W1AW 2024-03-01 10:00 20m cw: the confirmation is from VK9X/W1AW, another form of the call sign
        K1ABC/VP2E 2024-03-01 12:00 20m cw: the confirmation is from VK9X/K1ABC/P, another form of the call sign

      Contacts that count for no territory
        VP9X/W3DEF 2024-03-01 16:00 20m cw: no territory (unclear which part names the place)
      """)
  })
}
