import ./helpers { noon, record }

fn near(log: [Record], confirmations: [Record]) -> List<NearMatch> {
  find(pairing.pair_up(log, confirmations, 30m), Atlas.new(), 30m)
}

test "a confirmation that differs in one way is a near match" {
  contact = record("W1AW", noon)
  for (confirmation, reason) in [
    (record("W1AW/P", "2024-03-01 12:30"), Reason.portable_form),
    (record("W1AW", "2024-03-01 12:31"), Reason.time),
    (record("W1AW", "2024-02-29 11:30"), Reason.time),
    (record("W1AW", "2024-03-02 12:30"), Reason.time),
    (record("W1AW", "2024-03-01 12:30", band: :m40), Reason.band),
    (record("W1AW", noon, mode: :phone), Reason.mode),
    (record("W1WA", "2024-03-01 11:30"), Reason.spelling),
  ] {
    expect near([contact], [confirmation]) == [NearMatch { contact, confirmation, reason }]
  }
}

test "one home call makes another form, even if the call signs differ by one slip" {
  contact = record("DL2024/P", noon)
  confirmation = record(each("DL2024/M", "DL2024/4"), noon)
  expect near([contact], [confirmation])
    == [NearMatch { contact, confirmation, reason: :portable_form }]
}

test "one that agrees, or is further off, isn't" {
  confirmation = each(
    record("W1AW", noon),
    record("W1AW", "2024-03-02 12:31"),
    record("W1AW", noon, :m40, :phone),
    record("W1AW", "2024-03-01 12:31", :m40),
    record("W1AW/P", "2024-03-01 12:31"),
    record("W1AX", noon, :m40),
    record("K2BC", noon),
  )
  expect near([record("W1AW", noon)], [confirmation]).is_empty()
}

test "a confirmation that validates another contact is only shown if it agrees" {
  contact = record("W1AW", noon)
  later = record("W1AW", "2024-03-01 12:10")
  expect near([contact, later], [later])
    == [NearMatch { contact, confirmation: later, reason: :taken }]

  other = each(record("W1AW", noon, :m40), record("W1AX", noon))
  expect near([contact, other], [other]).is_empty()
}

test "the likeliest reason wins, and then the closest time" {
  closer = record("W1AW", "2024-03-01 14:00")
  confirmations = [record("W1AX", noon), record("W1AW", "2024-03-01 09:00"), closer]
  expect near([record("W1AW", noon)], confirmations).map(each => each.confirmation) == [closer]
}

test "each reason comes before all the later ones, even if they're closer in time" {
  contact = record("W1AW", noon)
  rival = record("W1AW", "2024-03-01 12:01")
  in_order = [
    (record("W1AW/P", "2024-03-01 12:20"), Reason.portable_form),
    (record("W1AW", "2024-03-01 12:40"), Reason.time),
    (record("W1AW", "2024-03-01 12:15", band: :m40), Reason.band),
    (record("W1AW", "2024-03-01 12:10", mode: :phone), Reason.mode),
    (record("W1AX", "2024-03-01 12:05"), Reason.spelling),
    (rival, Reason.taken),
  ]

  for at, (confirmation, reason) in in_order {
    confirmations = in_order[at..].map(each => each.0)
    expect near([contact, rival], each(confirmations, confirmations.reversed()))
      == [NearMatch { contact, confirmation, reason }]
  }
}

test "near matches are in order of time, and not of call sign" {
  log = [record("W1AW", noon), record("K1A", "2024-03-01 15:00")]
  confirmations = log.map(contact => Record { ..contact, band: :m40 })
  expect near(log, confirmations).map(each => each.contact) == log
}

test "a tolerance of centuries is no trouble" {
  contact = record("W1AW", "0000-01-01 00:00")
  confirmation = record("W1AW", "9999-12-31 23:59", :m40)
  forever = Duration.from_seconds(Int.max_value())
  expect find(pairing.pair_up([contact], [confirmation], forever), Atlas.new(), forever)
    == [NearMatch { contact, confirmation, reason: :band }]
}
