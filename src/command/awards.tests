// An award's conditions, and the places that it's credited with.
import server/scenarios { run_command, write_file }
import ../main {
  adif_record, award, card, mixed, on_band, printed, refusal, report_command, with_samples,
  write_awards, write_records,
}

test "the report says EARNED only if every category is complete" with scenarios {
  with_samples(() => {
    // The sample has three places on 20m, and one on 40m.
    first = each(2, 3, 4)
    second = each(1, 2)
    write_awards([award("Both", [on_band("20m", first), on_band("40m", second)])])
    verdict = if first <= 3 and second == 1 { "EARNED" } else { "not yet" }
    expect run_command(report_command).stdout
      .contains("  Both: {verdict}\n    20m: 3 of {first}\n    40m: 1 of {second}\n")
  })
}

test "an award for states keeps to its territories and places, and shows what's missing"
    with scenarios {
  with_samples(() => {
    write_records("log.adi", [
      adif_record("VK6AA", "0900"),
      adif_record("W7AAA", "1000"),
      adif_record("K7BBB", "1100", band: "40m"),
      adif_record("KH6CC", "1200"),
      adif_record("W3DDD", "1300"),
      adif_record("VK2EE", "1400"),
    ])
    write_records("qsl.adi", [
      card("VK6AA", "0900", "<STATE:2>WA"),
      card("W7AAA", "1002", "<STATE:2>wa"),
      card("K7BBB", "1100", "<STATE:2>WA", band: "40m"),
      card("KH6CC", "1200", "<STATE:2>HI"),
      card("W3DDD", "1300", "<STATE:2>DC"),
      card("VK2EE", "1400", "<STATE:3>NSW"),
    ])
    write_awards([
      award(
        "West",
        [mixed(4), on_band("40m", 1), on_band("80m", 1)],
        `"counts": "states", "territories": ["United States", "Hawaii"], `
          + `"places": ["WA", "or", "ID", "HI"]`,
      ),
      award("Down Under", [mixed(2)], `"counts": "states", "territories": ["Australia"]`),
    ])
    expect run_command("{report_command} --places") == printed("""
      6 contacts, 6 confirmed. 0 confirmations left over.

      Awards
        West: not yet
          Mixed: 2 of 4
            HI  KH6CC 2024-03-01 12:00 20m cw
            WA  W7AAA 2024-03-01 10:00 20m cw
            Missing: ID, OR
          40m: 1 of 1
            WA  K7BBB 2024-03-01 11:00 40m cw
            Missing: HI, ID, OR
          80m: 0 of 1
            Missing: HI, ID, OR, WA
        Down Under: EARNED
          Mixed: 2 of 2
            NSW  VK2EE 2024-03-01 14:00 20m cw
            WA   VK6AA 2024-03-01 09:00 20m cw
      """)
  })
}

test "zones and grids are credited, and a ship brings only its grid" with scenarios {
  with_samples(() => {
    write_records("log.adi", [
      adif_record("DL1ABC", "0900"),
      adif_record("W1AW", "1000"),
      adif_record("K1BBB", "1100"),
      adif_record("G4CCC/MM", "1200"),
      adif_record("JA1AAA", "1300", "<STATE:8>Tokyo-to <CQZ:1>0 <GRIDSQUARE:2>??"),
      adif_record("VK2EE", "1400"),
    ])
    write_records("qsl.adi", [
      card("DL1ABC", "0900", "<CQZ:2>14 <GRIDSQUARE:6>JO62qm"),
      card("W1AW", "1000", "<CQZ:1>5 <GRIDSQUARE:6>fn31pr"),
      card("K1BBB", "1100", "<CQZ:2>05 <GRIDSQUARE:4>FN31"),
      card("G4CCC/MM", "1200", "<CQZ:2>33 <GRIDSQUARE:4>IM24"),
      card("JA1AAA", "1300", "<CQZ:2>41 <GRIDSQUARE:2>PM"),
      card("VK2EE", "1400", "<CQZ:1>0 <GRIDSQUARE:4>SS11"),
    ])
    write_awards([
      award("Zones", [mixed(3)], `"counts": "zones"`),
      award("Two Zones", [mixed(2)], `"counts": "zones", "places": ["14", "5"]`),
      award("Grids", [mixed(3)], `"counts": "grids"`),
      award(
        "European Grids",
        [mixed(2)],
        `"counts": "grids", "territories": ["England", "Germany"]`,
      ),
    ])
    expect run_command("{report_command} --places") == printed("""
      6 contacts, 6 confirmed. 0 confirmations left over.

      Awards
        Zones: not yet
          Mixed: 2 of 3
            Zone 05  W1AW 2024-03-01 10:00 20m cw
            Zone 14  DL1ABC 2024-03-01 09:00 20m cw
        Two Zones: EARNED
          Mixed: 2 of 2
            Zone 05  W1AW 2024-03-01 10:00 20m cw
            Zone 14  DL1ABC 2024-03-01 09:00 20m cw
        Grids: EARNED
          Mixed: 3 of 3
            FN31  W1AW 2024-03-01 10:00 20m cw
            IM24  G4CCC/MM 2024-03-01 12:00 20m cw
            JO62  DL1ABC 2024-03-01 09:00 20m cw
        European Grids: not yet
          Mixed: 1 of 2
            JO62  DL1ABC 2024-03-01 09:00 20m cw

      Contacts that count for no territory
        G4CCC/MM 2024-03-01 12:00 20m cw: no territory (at sea or in the air)
      """)
  })
}

test "an award whose kind or places make no sense is refused in words" with scenarios {
  with_samples(() => {
    write_file("log.adi", adif_record("W1AW", "1000", "<STATE:2>CT <CQZ:1>5"))
    write_file("qsl.adi", card("W1AW", "1000", "<STATE:2>CT <CQZ:1>5"))
    for (conditions, message) in [
      (`"counts": "states", "places": ["CT"]`, "counts states, so it needs territories"),
      (`"counts": "zones", "places": ["5", "41"]`, "has a place that doesn't fit"),
      (`"places": ["CT"]`, "counts territories, so it can't have places"),
    ] {
      write_awards([award("Test", [mixed(1)], conditions)])
      expect run_command(report_command) == refusal("awards.json: \"[0]\": {message}")
    }
  })
}
