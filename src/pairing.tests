import ./helpers { record }

fn at(time: Str) -> Record { record("W1AW", "2024-03-01 {time}") }

fn confirmed(log: [Record], confirmations: [Record]) -> List<Record> {
  pair_up(log, confirmations, default_tolerance).pairs.map(pair => pair.contact)
}

test "clocks may differ by the tolerance, and no more" {
  expect confirmed([at("12:00")], [at(each("11:30", "12:00", "12:30"))]) == [at("12:00")]
  late = Record { ..at("12:30"), at: at("12:30").at + 1s }
  expect confirmed([at("12:00")], [each(at("11:29"), late)]).is_empty()
}

test "a pair may straddle midnight" {
  contact = record("W1AW", "1999-12-31 23:55")
  expect confirmed([contact], [record("W1AW", "2000-01-01 00:05")]) == [contact]
}

test "the call sign, the band and the mode all have to be the same" {
  contact = at("12:00")
  other = each(
    Record { ..contact, call: "W1AW/P" },
    Record { ..contact, band: :m40 },
    Record { ..contact, mode: :phone },
  )
  expect pair_up([contact], [other], 30m)
    == Pairing { pairs: [], unconfirmed: [contact], spare: [other] }
}

test "one confirmation validates only the closest contact, even if it's supplied twice" {
  confirmations = List.filled(each(1, 2), at("12:15"))
  expect confirmed([at("12:00"), at("12:20"), at("12:40")], confirmations) == [at("12:20")]
}

test "of two contacts that are equally close, the earlier is confirmed" {
  log = each([at("12:00"), at("12:20")], [at("12:20"), at("12:00")])
  expect confirmed(log, [at("12:10")]) == [at("12:00")]
}

test "a contact that's logged twice is confirmed once" {
  expect pair_up([at("12:00"), at("12:00")], [at("12:00")], 0s).unconfirmed == [at("12:00")]
}

test "a close pair is given up if that confirms one more contact" {
  log = [at("12:00"), at("12:25")]
  expect confirmed(log, [at("12:25"), at("12:50")]) == log
}

test "the closer contact is confirmed, even by less than a millisecond" {
  noon = at("12:00")
  closer = Record { ..noon, at: noon.at + 200us }
  expect confirmed([Record { ..noon, at: noon.at - 700us }, closer], [noon]) == [closer]
}

type Minute = Int where 0 <= it <= 12
data Drawn { minute: Minute, is_other_band: Bool }
type Few = List<Drawn> where it.size <= 6

fn Drawn.record(self) -> Record {
  Record {
    call: "W1AW",
    band: if @is_other_band { :m40 } else { :m20 },
    mode: :cw,
    at: Moment.from_seconds(@minute * 60),
  }
}

// Tries every pairing. Returns the most pairs, and the least drift in minutes for that many.
fn best_possible(log: [Drawn], confirmations: [Drawn], tolerance: Int) -> (Int, Int) {
  contact = log.first() else return (0, 0)
  var best = best_possible(log[1..], confirmations, tolerance)
  for confirmation in confirmations {
    gap = (contact.minute - confirmation.minute).abs()
    if gap > tolerance or contact.is_other_band != confirmation.is_other_band { continue }
    others = confirmations.filter(other => other != confirmation)
    (pairs, drift) = best_possible(log[1..], others, tolerance)
    if (pairs + 1, -(drift + gap)) > (best.0, -best.1) { best = (pairs + 1, drift + gap) }
  }

  best
}

fn check_against_search(log: [Drawn], confirmations: [Drawn], tolerance: Int) {
  contacts = log.map(drawn => drawn.record())
  cards = confirmations.map(drawn => drawn.record())
  found = pair_up(contacts, cards, tolerance * 1m)
  drift = found.pairs.sum(pair => (pair.contact.at - pair.confirmation.at).abs() / 1m)
  expect (found.pairs.size, drift) == best_possible(log, confirmations, tolerance)
  expect pair_up(contacts.reversed(), cards.reversed(), tolerance * 1m) == found

  for list in [found.pairs.map(pair => pair.contact), found.unconfirmed, found.spare] {
    expect list == list.sorted_by(r => r.sort_key())
  }

  // No record is lost or repeated.
  all_contacts = found.pairs.map(pair => pair.contact) + found.unconfirmed
  expect all_contacts.sorted_by(r => r.sort_key()) == contacts.sorted_by(r => r.sort_key())
  all_cards = found.pairs.map(pair => pair.confirmation) + found.spare
  expect Set.of(all_cards) == Set.of(cards) and all_cards.size == Set.of(cards).size
}

test "no pairing is better" (log: Few, confirmations: Few, tolerance: Minute) {
  check_against_search(log, confirmations, tolerance)
}

test "no pairing is better, for every choice among five times" {
  var subsets: List<List<Drawn>> = [[]]
  for minute in [0, 1, 3, 4, 7] {
    subsets += subsets.map(subset => subset + [Drawn { minute, is_other_band: false }])
  }

  for log in subsets {
    for confirmations in subsets {
      for tolerance in 0..=4 { check_against_search(log, confirmations, tolerance) }
    }
  }
}

fn with_state(time: Str, state: Str) -> Record { Record { ..at(time), places: Places(state) } }

test "a confirmation that's supplied with different places is still one" {
  zoned = Record { ..at("12:00"), places: Places("OR", "3") }
  supplied = [with_state("12:00", "WA"), at("12:00"), zoned, with_state("12:00", "WA")]
  expect pair_up([at("12:00"), at("12:10")], each(supplied, supplied.reversed()), 30m) == Pairing {
    pairs: [
      Pair {
        contact: at("12:00"),
        confirmation: Record { ..at("12:00"), places: Places(zone: "3") },
      },
    ],
    unconfirmed: [at("12:10")],
    spare: [],
  }
}

test "the closer confirmation validates a contact, though the other has its place" {
  contact = with_state("12:00", "WA")
  closer = with_state("12:01", each("", "OR"))
  expect pair_up([contact], [with_state("12:05", "WA"), closer], 30m).pairs
    == [Pair { contact, confirmation: closer }]
}

type State = absent | id | wa
type Stated = List<(Drawn, State)> where it.size <= 6

fn stated(drawn: Stated) -> List<Record> {
  drawn.map(((each, state)) => Record { ..each.record(), places: Places(state.name) })
}

fn bare(record: Record) -> Record { Record { ..record, places: Places() } }

test "places never change the pairing" (log: Stated, confirmations: Stated, tolerance: Minute) {
  found = pair_up(stated(log), stated(confirmations), tolerance * 1m)
  expect pair_up(stated(log).map(bare), stated(confirmations).map(bare), tolerance * 1m)
    == Pairing {
      pairs: found.pairs.map(pair => Pair {
        contact: bare(pair.contact),
        confirmation: bare(pair.confirmation),
      }),
      unconfirmed: found.unconfirmed.map(bare),
      spare: found.spare.map(bare),
    }
}

test "nor do they decide which entry is confirmed, of a contact that's logged twice" {
  card = with_state(each("11:59", "12:00", "12:01"), each("", "ID", "WA"))
  log = [with_state("12:00", "ID"), with_state("12:00", "WA")]
  position = log.find(confirmed(log, [card])[0]) else panic("it's logged")
  expect confirmed(log.reversed(), [card]) == [log.reversed()[position]]
}
