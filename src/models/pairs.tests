// A model of pairs and near matches, which tries every pairing. Its contacts are around the
// midnight when the world's territories change. They compete for confirmations, and confirmations
// go wrong.
import ../calls { Call }
import ../helpers { record }
import ../pairing { Pair, Tolerance }
import ../records { Record }
import ./territory_awards { Drawn, assess_world, check_credits_and_leads }

pub type Tens = Int where 0 <= it <= 4
pub type Slip = nothing | sent_twice | wrong_day | wrong_band | wrong_mode | other_form | misspelled

// `drawn.is_confirmed` only says that the station sent a confirmation.
pub data Exchange {
  drawn: Drawn,
  from_midnight: Tens,
  clock_error: Tens,
  slip: Slip,
  is_repeat: Bool,
}

pub type Night = List<Exchange> where it.size <= 6

pub fn Exchange.contact(self) -> Record {
  midnight = record("OK1A", "1993-01-01 00:00").at
  distance = @from_midnight * 10m + 5m
  Record {
    ..@drawn.record(),
    at: if @drawn.is_1993 { midnight + distance } else { midnight - distance },
  }
}

pub fn Exchange.confirmations(self) -> List<Record> {
  if not @drawn.is_confirmed { return [] }

  contact = @contact()
  error = @clock_error * 10m
  sent = Record {
    ..contact,
    at: if @drawn.is_1993 { contact.at - error } else { contact.at + error },
  }

  match @slip {
    :nothing => [sent]
    :sent_twice => [sent, sent]
    :wrong_day => [Record { ..sent, at: sent.at + 24h }]
    :wrong_band => [Record { ..sent, band: if @drawn.is_40m { :m20 } else { :m40 } }]
    :wrong_mode => [Record { ..sent, mode: if @drawn.is_phone { :cw } else { :phone } }]
    :other_form => [Record { ..sent, call: "{sent.call}/QRP" }]
    :misspelled => [Record { ..sent, call: sent.call.replace("1A", "1AZ").replace("9X", "9XZ") }]
  }
}

// A repeat is with the station before it, on the same band and mode.
pub fn with_repeats(night: Night) -> List<Exchange> {
  var all = List<Exchange>()
  for exchange in night {
    var next = copy exchange
    if exchange.is_repeat and all.last() is some(last) {
      next.drawn = Drawn {
        ..last.drawn,
        is_1993: next.drawn.is_1993,
        is_confirmed: next.drawn.is_confirmed,
      }
    }

    all.push(next)
  }

  all
}

fn apart(a: Record, b: Record) -> Duration { max(a.at - b.at, b.at - a.at) }

fn home_call(call: Call) -> Text {
  call.split('/').first_where(part => part.size > 3) else panic("each has one")
}

// How a confirmation fails a contact, as a number in the order that README.md gives. It's 6 if they
// agree, and none if they aren't even near.
fn difference(contact: Record, confirmation: Record, tolerance: Duration) -> Int? {
  gap = apart(contact, confirmation)
  call = contact.call != confirmation.call
  differences = [
    call,
    gap > tolerance,
    contact.band != confirmation.band,
    contact.mode != confirmation.mode,
  ]
  match differences {
    [true, false, false, false] if home_call(contact.call) == home_call(confirmation.call) => 1
    [false, true, false, false] if gap <= tolerance + 24h => 2
    [false, false, true, false] => 3
    [false, false, false, true] => 4
    [true, false, false, false] if contact.call == confirmation.call.replace("Z", "") => 5
    [false, false, false, false] => 6
    else => none
  }
}

const reason_order = ["portable_form", "time", "band", "mode", "spelling", "taken"]

// Every way to give each contact a confirmation that agrees, or none, and to use none twice.
fn all_pairings(contacts: [Record], unused: [Record], tolerance: Duration) -> List<List<Pair>> {
  contact = contacts.first() else return [[]]
  var ways = all_pairings(contacts[1..], unused, tolerance)
  for confirmation in unused {
    if difference(contact, confirmation, tolerance) != 6 { continue }
    for rest in all_pairings(
      contacts[1..],
      unused.filter(other => other != confirmation),
      tolerance,
    ) {
      ways.push(rest + [Pair { contact, confirmation }])
    }
  }

  ways
}

fn merit(pairs: [Pair]) -> (Int, Int) {
  (pairs.size, -pairs.sum(pair => apart(pair.contact, pair.confirmation) / 1m))
}

fn check_night(exchanges: [Exchange], tolerance: Tolerance) {
  contacts = exchanges.map(exchange => exchange.contact())
  confirmations = exchanges.flat_map(exchange => exchange.confirmations())
  found = assess_world(contacts, confirmations, tolerance)

  // Several pairings may tie for the best, so the rest is checked against the one that was chosen.
  pairs = found.pairing.pairs
  ways = all_pairings(contacts, confirmations, tolerance)
  expect ways.any(way => way.size == pairs.size and Set.of(way) == Set.of(pairs))
  expect ways.all(way => merit(way) <= merit(pairs))

  var unconfirmed = copy contacts
  for pair in pairs {
    _ = unconfirmed.remove(unconfirmed.find(pair.contact) else panic("it's logged"))
  }

  confirmed = exchanges.filter(exchange => pairs.any(pair => pair.contact == exchange.contact()))
  check_credits_and_leads(
    found,
    exchanges.map(exchange => exchange.drawn),
    contacts,
    confirmed.map(exchange => exchange.drawn),
  )

  expect found.unplaced.map(each => each.contact)
    == exchanges
      .filter(exchange => exchange.drawn.place() == "")
      .map(exchange => exchange.contact())

  expected = unconfirmed.filter_map(contact => {
    near = confirmations.filter_map(confirmation => {
      number = try difference(contact, confirmation, tolerance)
      is_used = pairs.any(pair => pair.confirmation == confirmation)
      if is_used == (number == 6) { (number, apart(contact, confirmation)) } else { none }
    })

    (number, gap) = try near.min()
    "{contact} {reason_order[number - 1]} {gap}"
  })

  shown = found.near_matches.map(
    near => "{near.contact} {near.reason.name} {apart(near.contact, near.confirmation)}"
  )
  expect shown.sorted() == expected.sorted()
}

test "a night of competing and failing confirmations matches the model" (night: Night, tens: Tens) {
  check_night(with_repeats(night), tens * 10m)
}

test "so does each way that two contacts can compete across midnight" {
  before = Drawn {
    station: :prague,
    is_1993: false,
    is_40m: true,
    is_phone: false,
    is_confirmed: true,
  }

  after = Drawn { ..before, is_1993: true, is_confirmed: each(false, true) }
  check_night(
    [
      Exchange {
        drawn: before,
        from_midnight: 0,
        clock_error: each(0, 1, 2, 4),
        slip: each(Slip.all),
        is_repeat: false,
      },
      Exchange {
        drawn: after,
        from_midnight: each(0, 1),
        clock_error: 1,
        slip: :nothing,
        is_repeat: false,
      },
    ],
    each(10m, 40m),
  )
}
