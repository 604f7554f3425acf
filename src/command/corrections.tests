// Whose word is taken for a state, a zone or a grid, and "Confirmed without the place".
import server/scenarios { run_command }
import ../main {
  adif_record, award, card, mixed, printed, report_command, with_samples, write_awards,
  write_records,
}

test "the log's places earn nothing, and are shown if a card lacks them" with scenarios {
  with_samples(() => {
    write_records("log.adi", [
      adif_record("W7AAA", "1000", "<STATE:2>WA <CQZ:1>3 <GRIDSQUARE:4>CN87"),
      adif_record("K7BBB", "0900", "<STATE:2>ID <CQZ:1>3"),
      adif_record("W7CCC", "1100", "<STATE:2>OR <CQZ:1>4"),
      adif_record("W7DDD", "1200", "<STATE:2>WA"),
    ])
    write_records("qsl.adi", [
      card("W7AAA", "1000", "<STATE:2>OR <GRIDSQUARE:4>CN85"),
      card("K7BBB", "0900"),
      card("W7CCC", "1100", "<CQZ:1>4"),
    ])
    write_awards([
      award("States", [mixed(3)], `"counts": "states", "territories": ["United States", "Hawaii"]`),
      award("Zones", [mixed(2)], `"counts": "zones"`),
      award("Grids", [mixed(1)], `"counts": "grids"`),
    ])
    expect run_command("{report_command} --places") == printed("""
      4 contacts, 3 confirmed. 0 confirmations left over.

      Awards
        States: not yet
          Mixed: 1 of 3
            OR  W7AAA 2024-03-01 10:00 20m cw
        Zones: not yet
          Mixed: 1 of 2
            Zone 04  W7CCC 2024-03-01 11:00 20m cw
        Grids: EARNED
          Mixed: 1 of 1
            CN85  W7AAA 2024-03-01 10:00 20m cw

      Confirmed without the place
        K7BBB 2024-03-01 09:00 20m cw: the log has ID, but the confirmation gives none
        K7BBB 2024-03-01 09:00 20m cw: the log has Zone 03, but the confirmation gives none
        W7AAA 2024-03-01 10:00 20m cw: the log has WA, but the confirmation gives OR
        W7AAA 2024-03-01 10:00 20m cw: the log has Zone 03, but the confirmation gives none

      Worth confirming
        WA advances 1 award: States (Mixed)
          W7DDD 2024-03-01 12:00 20m cw
      """)
  })
}

test "copies of a confirmation pool their places, even across files" with scenarios {
  with_samples(() => {
    write_records("log.adi", [
      adif_record("W1AW", "1000"),
      adif_record("W1AW", "1010"),
      adif_record("W7AAA", "1100", "<STATE:2>WA"),
      adif_record("K0BBB", "1200"),
    ])
    write_records("qsl.adi", [
      card("W1AW", "1000", "<STATE:2>CT <GRIDSQUARE:6>FN31pr"),
      card("W7AAA", "1100", "<STATE:2>WA <CQZ:1>3"),
      card("K0BBB", "1200"),
      card("W7AAA", "1100", "<STATE:2>WA"),
    ])
    write_records("more.adi", [
      card("W1AW", "1000", "<CQZ:2>05 <GRIDSQUARE:4>fn31"),
      card("W7AAA", "1100", "<STATE:2>OR <CQZ:2>03"),
      adif_record("K0BBB", "1200", "<STATE:2>CO <CQZ:1>4 <GRIDSQUARE:4>DM79 <QSL_RCVD:1>N"),
    ])
    write_awards([
      award("States", [mixed(2)], `"counts": "states", "territories": ["United States", "Hawaii"]`),
      award("Zones", [mixed(2)], `"counts": "zones"`),
      award("Grids", [mixed(2)], `"counts": "grids"`),
    ])
    expect run_command("{report_command} -c more.adi --places") == printed("""
      4 contacts, 3 confirmed. 0 confirmations left over.

      Awards
        States: not yet
          Mixed: 1 of 2
            CT  W1AW 2024-03-01 10:00 20m cw
        Zones: EARNED
          Mixed: 2 of 2
            Zone 03  W7AAA 2024-03-01 11:00 20m cw
            Zone 05  W1AW 2024-03-01 10:00 20m cw
        Grids: not yet
          Mixed: 1 of 2
            FN31  W1AW 2024-03-01 10:00 20m cw

      Near matches that failed
        W1AW 2024-03-01 10:10 20m cw: the confirmation for 2024-03-01 10:00 validates another contact

      Confirmed without the place
        W7AAA 2024-03-01 11:00 20m cw: the log has WA, but the confirmation gives none
      """)
  })
}

test "a contact brings its own confirmation's grid, whatever another gives" with scenarios {
  with_samples(() => {
    write_records("log.adi", [
      adif_record("W7AAA", "1000", "<GRIDSQUARE:4>CN87"),
      adif_record("K7ROV", "1200", "<GRIDSQUARE:4>DN06"),
      adif_record("K7ROV", "1220", "<GRIDSQUARE:4>DN07"),
      adif_record("W1AW", "2355"),
      adif_record("W6EEE", "1500", "<GRIDSQUARE:4>CM97"),
    ])
    write_records("qsl.adi", [
      card("W7AAA", "1001"),
      card("W7AAA", "1005", "<GRIDSQUARE:4>CN87"),
      card("K7ROV", "1201", "<GRIDSQUARE:4>DN07"),
      card("K7ROV", "1221", "<GRIDSQUARE:4>DN06"),
      card("W1AW", "0005", "<GRIDSQUARE:4>FN31", date: "20240302"),
      card("W6EEE", "1500", "<GRIDSQUARE:4>CM98", band: "40m"),
    ])
    write_awards([award("One Day", [mixed(4)], `"counts": "grids", "to": "2024-03-01"`)])
    expect run_command("{report_command} --places") == printed("""
      5 contacts, 4 confirmed. 2 confirmations left over.

      Awards
        One Day: not yet
          Mixed: 3 of 4
            DN06  K7ROV 2024-03-01 12:20 20m cw
            DN07  K7ROV 2024-03-01 12:00 20m cw
            FN31  W1AW 2024-03-01 23:55 20m cw

      Near matches that failed
        W6EEE 2024-03-01 15:00 20m cw: the confirmation is for 40m

      Confirmed without the place
        W7AAA 2024-03-01 10:00 20m cw: the log has CN87, but the confirmation gives none

      Worth confirming
        CM97 advances 1 award: One Day (Mixed; earns it)
          W6EEE 2024-03-01 15:00 20m cw
      """)
  })
}
