// Prefixes that end in wildcards, as KG4?? does.
import server/scenarios { run_command, write_file }
import ../main {
  adif_record, award, card, on_band, printed, refusal, report_command, with_samples, write_awards,
  write_records, write_table,
}

const guantanamo: List<Text> = [
  "K,United States,,",
  "W,United States,,",
  "VP2E,Anguilla,,",
  "KG4,Guantanamo Bay,,",
  "KG4?,United States,,",
  "KG4??,Guantanamo Bay,,",
  "KG4???,United States,,",
]

// Logs the contacts an hour apart from 09:00, and confirms the first few.
fn write_contacts(contacts: [(Str, Str)], confirmed: Size) {
  var log = List<Text>(), cards = List<Text>()
  for at, (call, band) in contacts {
    time_on = "{(9 + at).zero_pad(2)}00"
    log.push(adif_record(call, time_on, band: band))
    cards.push(card(call, time_on, band: band))
  }

  write_records("log.adi", log)
  write_records("qsl.adi", cards[..confirmed])
}

test "wildcards tell Guantanamo Bay from the United States" with scenarios {
  with_samples(() => {
    write_table("t.csv", guantanamo)
    write_awards([
      award("Four Bands", [
        on_band("40m", 2),
        on_band("20m", 2),
        on_band("15m", 1),
        on_band("10m", 1),
      ]),
    ])
    write_contacts(
      [
        ("KG4ABC", "20m"),
        ("KG4AB/P", "40m"),
        ("KG4A/P", "40m"),
        ("W1AW/KG4", "15m"),
        ("KG44AB", "10m"),
        ("KG4XYZ", "20m"),
        ("KG4CD", "20m"),
      ],
      confirmed: 5,
    )
    expect run_command("{report_command} --places") == printed("""
      7 contacts, 5 confirmed. 0 confirmations left over.

      Awards
        Four Bands: not yet
          40m: 2 of 2
            Guantanamo Bay  KG4AB/P 2024-03-01 10:00 40m cw
            United States   KG4A/P 2024-03-01 11:00 40m cw
          20m: 1 of 2
            United States  KG4ABC 2024-03-01 09:00 20m cw
          15m: 1 of 1
            Guantanamo Bay  W1AW/KG4 2024-03-01 12:00 15m cw
          10m: 1 of 1
            Guantanamo Bay  KG44AB 2024-03-01 13:00 10m cw

      Worth confirming
        Guantanamo Bay advances 1 award: Four Bands (20m; earns it)
          KG4CD 2024-03-01 15:00 20m cw
      """)
  })
}

test "one row with a wildcard covers Japan" with scenarios {
  with_samples(() => {
    write_table("t.csv", [
      "JD1,Ogasawara,,",
      "J?,Japan,,",
      "JW,Svalbard,,",
      "W,United States,,",
      "Q?,,,",
    ])
    write_awards([award("Three Bands", [on_band("40m", 1), on_band("20m", 3), on_band("15m", 1)])])
    write_contacts(
      [
        ("JA1AAA", "20m"),
        ("JW5X", "20m"),
        ("JD1BBB", "20m"),
        ("J28AA", "20m"),
        ("JR/W1AW", "40m"),
        ("W1AW/JA1", "15m"),
        ("QQ1A", "20m"),
      ],
      confirmed: 7,
    )
    expect run_command("{report_command} --places") == printed("""
      7 contacts, 7 confirmed. 0 confirmations left over.

      Awards
        Three Bands: EARNED
          40m: 1 of 1
            Japan  JR/W1AW 2024-03-01 13:00 40m cw
          20m: 3 of 3
            Japan      JA1AAA 2024-03-01 09:00 20m cw
            Ogasawara  JD1BBB 2024-03-01 11:00 20m cw
            Svalbard   JW5X 2024-03-01 10:00 20m cw
          15m: 1 of 1
            Japan  W1AW/JA1 2024-03-01 14:00 15m cw

      Contacts that count for no territory
        J28AA 2024-03-01 12:00 20m cw: no territory (no prefix is listed for that date)
        QQ1A 2024-03-01 15:00 20m cw: no territory (prefix Q?)
      """)
  })
}

test "locate shows the row that decided with its wildcards" with scenarios {
  with_samples(() => {
    write_table("t.csv", guantanamo)
    expect run_command("locate KG4ABC --on 2024-03-01 -t t.csv")
      == printed("KG4ABC: United States (prefix KG4???)")
    expect run_command("locate VP2E/KG4AB --on 2024-03-01 -t t.csv")
      == printed("VP2E/KG4AB: Anguilla (prefix VP2E)")

    write_table("t.csv", [
      "KG4,Guantanamo Bay,,",
      "kg4??,Guantanamo Bay,,",
      "KG4???,United States,1996-01-01,",
    ])
    expect run_command("locate KG4ABC --on 1995-12-31 -t t.csv")
      == printed("KG4ABC: Guantanamo Bay (prefix KG4??)")
  })
}

test "a misplaced wildcard is refused, and so is one match in two territories" with scenarios {
  with_samples(() => {
    write_table("t.csv", ["J?,Japan,,", "K?6,Hawaii,,"])
    expect run_command("locate JA1AAA --on 2024-03-01 -t t.csv")
      == refusal(`t.csv: line 3: "K?6" is neither a prefix nor = and a call sign`)

    write_table("t.csv", [
      "KG4??,Guantanamo Bay,,1996-01-01",
      "KG4A?,United States,,",
      "KG4??,United States,1996-01-01,",
    ])
    expect run_command("locate KG4AB --on 2024-03-01 -t t.csv")
      == refusal(`t.csv: line 4: an earlier row puts "KG4??" elsewhere on some of these days`)
  })
}

test "a call sign can't have a wildcard, though a prefix can" with scenarios {
  with_samples(() => {
    write_table("t.csv", guantanamo)
    expect run_command("locate KG4A? --on 2024-03-01 -t t.csv")
      == refusal("KG4A? isn't a call sign")

    write_awards([award("One Band", [on_band("20m", 1)])])
    write_contacts([("KG4AB", "20m")], confirmed: 1)
    name = each("log.adi", "qsl.adi")
    write_file(name, card("KG4A?", "0900"))
    expect run_command(report_command) == refusal(name + `: line 1: "KG4A?" isn't a valid CALL`)
  })
}
