// The section "Worth confirming".
import server/scenarios { run_command, write_file }
import ../main {
  adif_record, award, card, category, mixed, on_band, printed, report_command, with_samples,
  write_awards, write_records, write_table,
}

test "a lead is judged across all kinds of award" with scenarios {
  with_samples(() => {
    write_records("log.adi", [
      adif_record("W1AW", "0800"),
      adif_record("KH6CC", "0900", "<STATE:2>HI <CQZ:2>31 <GRIDSQUARE:4>BL11", band: "40m"),
      adif_record("W7AAA", "1000", "<STATE:2>WA <CQZ:1>5"),
      adif_record("K7BBB", "1100", "<STATE:2>wa <GRIDSQUARE:4>CN87", band: "40m"),
      adif_record("JA1AAA", "1200", "<STATE:2>10 <CQZ:2>25"),
      adif_record("G4CCC/MM", "1300", "<CQZ:2>33 <GRIDSQUARE:4>IM24"),
      adif_record("W1DDD", "1400", "<STATE:2>CT <CQZ:1>5 <GRIDSQUARE:4>FN31"),
      adif_record("W6EEE", "1500", "<CQZ:1>3"),
    ])
    write_records("qsl.adi", [card("W1AW", "0800", "<STATE:2>CT <CQZ:1>5 <GRIDSQUARE:4>FN31")])
    write_awards([
      award("Places", [mixed(2)], `"counts": "territories"`),
      award(
        "States",
        [mixed(3)],
        `"counts": "states", "territories": ["United States", "Hawaii"], `
          + `"places": ["CT", "HI", "WA"]`,
      ),
      award("Zones", [mixed(3)], `"counts": "zones"`),
      award("Grids", [on_band("20m", 2)], `"counts": "grids"`),
    ])
    expect run_command(report_command) == printed("""
      8 contacts, 1 confirmed. 0 confirmations left over.

      Awards
        Places: not yet
          Mixed: 1 of 2
        States: not yet
          Mixed: 1 of 3
        Zones: not yet
          Mixed: 1 of 3
        Grids: not yet
          20m: 1 of 2

      Worth confirming
        Hawaii + HI + Zone 31 advances 3 awards: Places (Mixed; earns it), States (Mixed), Zones (Mixed)
          KH6CC 2024-03-01 09:00 40m cw
        Japan + Zone 25 advances 2 awards: Places (Mixed; earns it), Zones (Mixed)
          JA1AAA 2024-03-01 12:00 20m cw
        IM24 advances 1 award: Grids (20m; earns it)
          G4CCC/MM 2024-03-01 13:00 20m cw
        WA advances 1 award: States (Mixed)
          K7BBB 2024-03-01 11:00 40m cw
          W7AAA 2024-03-01 10:00 20m cw
        Zone 03 advances 1 award: Zones (Mixed)
          W6EEE 2024-03-01 15:00 20m cw

      Contacts that count for no territory
        G4CCC/MM 2024-03-01 13:00 20m cw: no territory (at sea or in the air)
      """)
  })
}

test "ten leads are shown by default, and only those past them are counted" with scenarios {
  with_samples(() => {
    count = each(10, 11)
    letters = "ABCDEFGHIJK"[..count].chars.map(letter => "{letter}")
    write_table("q.csv", letters.map(letter => "Q{letter},Place {letter},,"))
    write_records("log.adi", letters.map(letter => adif_record("Q{letter}1A", "1200")))

    lines = run_command("{report_command} -t q.csv").stdout.lines().map(line => copy line)
    expect lines.count(line => line.contains(" advances ")) == 10
    expect lines.last()
      == if count == 10 {
        "    QJ1A 2024-03-01 12:00 20m cw"
      } else {
        "  and 1 more, which --top shows"
      }
  })
}

test "--top says how many leads it leaves out" with scenarios {
  with_samples(() => {
    expect run_command("{report_command} --top 1").stdout.contains("""
      Worth confirming
        Hawaii advances 2 awards: Two Bands (40m; earns it), Pacific 2024 (CW)
          W1AW/KH6 2024-03-02 05:00 40m cw
        and 2 more, which --top shows
      """)
  })
}

test "awards that share a name make separate leads with one heading" with scenarios {
  with_samples(() => {
    write_awards([
      award("Low", [category("Band", 2, `"bands": ["40m"]`)]),
      award("Low", [category("Band", 2, `"bands": ["80m"]`)]),
    ])
    write_records("log.adi", [
      adif_record("VE1AAA", "0900", band: "40m"),
      adif_record("VE2BBB", "1000", band: "80m"),
      adif_record("VE3CCC", "0800", band: "40m"),
      adif_record("F5ABC", "1100", band: "40m"),
      adif_record("DL1ABC", "1200"),
    ])
    write_file("qsl.adi", card("DL1ABC", "1200"))
    expect run_command("{report_command} --top 2") == printed("""
      5 contacts, 1 confirmed. 0 confirmations left over.

      Awards
        Low: not yet
          Band: 0 of 2
        Low: not yet
          Band: 0 of 2

      Worth confirming
        Canada advances 1 award: Low (Band)
          VE2BBB 2024-03-01 10:00 80m cw
        Canada advances 1 award: Low (Band)
          VE1AAA 2024-03-01 09:00 40m cw
          VE3CCC 2024-03-01 08:00 40m cw
        and 1 more, which --top shows
      """)
  })
}
