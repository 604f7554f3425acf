import ./calls { Call }
import ./display
import ./helpers { record }
import ./pairing { Pair }
import ./territory_table

const table_text = """
  match,territory,from,to
  OK,Czechoslovakia,,1992-12-31
  OK,Czechia,1993-01-01,
  JA,Japan,,
  """

fn assess_one(log: [Record], confirmations: [Record], conditions: Str = "") -> Assessment {
  offered = awards.read(
    `[{"name": "Two", ` + conditions + `"categories": [{"name": "Mixed", "needed": 2}]}]`
  )
  assess(log, confirmations, territory_table.read(table_text), offered)
}

fn earned_places(found: Assessment) -> List<Text> { found.standings[0].progress[0].credits.keys() }

test "only confirmed contacts earn an award" {
  log = [record("JA1A", "2024-03-01 12:00"), record("OK1A", "2024-03-01 12:05")]
  expect earned_places(assess_one(log, log[..1])) == ["Japan"]
  expect not assess_one(log, log[..1]).standings[0].is_earned()
  expect assess_one(log, log).standings[0].is_earned()
  expect earned_places(assess_one([], log)).is_empty()
}

test "the territory goes by the contact's date, and not the confirmation's" {
  before = record("OK1A", "1992-12-31 23:55")
  after = record("OK1A", "1993-01-01 00:10")
  expect earned_places(assess_one([before], [after])) == ["Czechoslovakia"]
  expect earned_places(assess_one([after], [before])) == ["Czechia"]
  expect earned_places(assess_one([before, after], [before, after]))
    == ["Czechoslovakia", "Czechia"]

  // One confirmation can't bring both, though it agrees with both contacts.
  expect earned_places(assess_one([before, after], [after, after])) == ["Czechia"]
}

test "a contact with no territory is shown, and not credited" {
  log = [record("JA1A/MM", "2024-03-01 12:00"), record("ZS1A", "2024-03-01 12:05")]
  found = assess_one(log, log)
  expect found.pairing.pairs.size == 2 and earned_places(found).is_empty()
  expect found.unplaced.map(each => each.finding) == [Finding.at_sea_or_aloft, Finding.unlisted]
}

test "whether a contact has a territory goes by its own date" {
  atlas = territory_table.read("match,territory,from,to\nOK,Czechia,1993-01-01,\n")
  before = record("OK1A", "1992-12-31 23:59")
  after = record("OK1A", "1993-01-01 00:00")
  expect assess(each([before, after], [after, before]), [], atlas, []).unplaced
    == [Unplaced { contact: before, finding: :unlisted }]
}

test "near matches go by the operator's tolerance" {
  contact = record("JA1A", "2024-03-01 12:00")
  later = record("JA1A", "2024-03-01 12:10")
  other_band = record("JA1A", "2024-03-01 13:00", :m40)
  expect assess([contact], [later], Atlas.new(), [], 5m).near_matches
    == [NearMatch { contact, confirmation: later, reason: :time }]
  expect assess([contact], [other_band], Atlas.new(), [], 2h).near_matches
    == [NearMatch { contact, confirmation: other_band, reason: :band }]
  expect assess([contact], [other_band], Atlas.new(), []).near_matches.is_empty()
}

test "an award can't name a territory that no table has" {
  name = each("Jappan", "japan")
  expect assess_one([], [], "\"territories\": [\"Czechia\", \"{name}\"], ") fails UnknownTerritory {
    award: "Two",
    ..,
  }
}

// A small world, and a model of it that's written from the spec and calls none of the code.
table Station | call: Call | in_1992: Str     | in_1993: Str {
  prague      | "OK1A"     | "Czechoslovakia" | "Czechia"
  visitor     | "OK/JA1A"  | "Czechoslovakia" | "Czechia"
  tokyo       | "JA1A/P"   | "Japan"          | "Japan"
  excepted    | "OK9X"     | "Czechoslovakia" | "Japan"
  sailor      | "JA1A/MM"  | ""               | ""
}

data Drawn { station: Station, is_1993: Bool, is_40m: Bool, is_phone: Bool, is_confirmed: Bool }

fn Drawn.place(self) -> Str {
  if @is_1993 { @station.in_1993 } else { @station.in_1992 }
}

fn Drawn.record(self) -> Record {
  when = if @is_1993 { "1993-01-01 12:00" } else { "1992-12-31 12:00" }
  record(
    @station.call,
    when,
    if @is_40m { :m40 } else { :m20 },
    if @is_phone { :phone } else { :cw },
  )
}

const model_awards = `
  [
    {"name": "Any", "categories": [{"name": "mixed", "needed": 3}]},
    {"name": "Split", "categories": [
      {"name": "low", "needed": 2, "bands": ["40m"]},
      {"name": "voice", "needed": 1, "modes": ["phone"]}
    ]},
    {"name": "New", "from": "1993-01-01", "territories": ["Japan"],
      "categories": [{"name": "recent", "needed": 1}]}
  ]
  `

table Goal | award: Str | needed: Int {
  mixed    | "Any"      | 3
  low      | "Split"    | 2
  voice    | "Split"    | 1
  recent   | "New"      | 1
}

fn Goal.places(self, confirmed: [Drawn]) -> Set<Text> {
  fitting = confirmed.filter(
    drawn => drawn.place() != "" and match self {
      :mixed => true
      :low => drawn.is_40m
      :voice => drawn.is_phone
      :recent => drawn.is_1993 and drawn.place() == "Japan"
    }
  )

  Set.of(fitting.map(drawn => copy drawn.place()))
}

// How many more places the award needs, over all its categories.
fn shortfall(award: Str, confirmed: [Drawn]) -> Int {
  goals = Goal.all.filter(goal => goal.award == award)
  goals.sum(goal => max(goal.needed - goal.places(confirmed).size, 0))
}

fn assess_world(log: [Record], confirmations: [Record], tolerance: Tolerance) -> Assessment {
  atlas = territory_table.read("{table_text}\n=OK9X,Japan,1993-01-01,")
  assess(log, confirmations, atlas, awards.read(model_awards), tolerance)
}

// `contacts` has the record of each item of `log`.
fn check_credits_and_leads(
  found: Assessment,
  log: [Drawn],
  contacts: [Record],
  confirmed: [Drawn],
) {
  credited =
    found.standings.flat_map(standing => standing.progress.map(each => Set.of(each.credits.keys())))
  expect credited == Goal.all.map(goal => goal.places(confirmed))

  names = ["Any", "Split", "New"]
  expect found.standings.map(standing => standing.is_earned())
    == names.map(name => shortfall(name, confirmed) == 0)

  // Each lead's gains are what would happen if its confirmation arrived.
  for at, drawn in log {
    then = confirmed + [drawn]
    advanced = names.filter(name => shortfall(name, then) < shortfall(name, confirmed))
    expected = advanced.map(name => (copy name, shortfall(name, then) == 0))
    listed = found.leads.filter(lead => lead.contacts.has(contacts[at]))
    expect listed.flat_map(lead => lead.gains.map(gain => (copy gain.award, gain.earns_award)))
      == expected
    expect listed.all(lead => lead.title() == drawn.place() and not lead.gains.is_empty())
  }

  // No two leads would bring the same credits, and each has its latest contact first.
  expect Set.of(found.leads.map(lead => (lead.places, lead.gains))).size == found.leads.size
  expect found.leads.all(lead => lead.contacts.map(contact => contact.at).reversed().is_sorted())
}

test "credits, awards and leads match a simple model" (log: List<Drawn>) {
  confirmed = log.filter(drawn => drawn.is_confirmed)
  confirmations = confirmed.map(drawn => Record { ..drawn.record(), at: drawn.record().at + 7m })
  contacts = log.map(drawn => drawn.record())
  found = assess_world(contacts, confirmations, pairing.default_tolerance)
  check_credits_and_leads(found, log, contacts, confirmed)
}

// The same world around the midnight when its territories change. Here contacts compete for
// confirmations, and confirmations go wrong.
type Tens = Int where 0 <= it <= 4
type Slip = nothing | sent_twice | wrong_day | wrong_band | wrong_mode | other_form | misspelled

// `drawn.is_confirmed` only says that the station sent a confirmation.
data Exchange { drawn: Drawn, from_midnight: Tens, clock_error: Tens, slip: Slip, is_repeat: Bool }
type Night = List<Exchange> where it.size <= 6

fn Exchange.contact(self) -> Record {
  midnight = record("OK1A", "1993-01-01 00:00").at
  distance = @from_midnight * 10m + 5m
  Record {
    ..@drawn.record(),
    at: if @drawn.is_1993 { midnight + distance } else { midnight - distance },
  }
}

fn Exchange.confirmations(self) -> List<Record> {
  if not @drawn.is_confirmed { return [] }

  contact = @contact()
  error = @clock_error * 10m
  sent = Record {
    ..contact,
    at: if @drawn.is_1993 { contact.at - error } else { contact.at + error },
  }

  match @slip {
    :nothing => [sent]
    :sent_twice => [sent, sent]
    :wrong_day => [Record { ..sent, at: sent.at + 24h }]
    :wrong_band => [Record { ..sent, band: if @drawn.is_40m { :m20 } else { :m40 } }]
    :wrong_mode => [Record { ..sent, mode: if @drawn.is_phone { :cw } else { :phone } }]
    :other_form => [Record { ..sent, call: "{sent.call}/QRP" }]
    :misspelled => [Record { ..sent, call: sent.call.replace("1A", "1AZ").replace("9X", "9XZ") }]
  }
}

// A repeat is with the station before it, on the same band and mode.
fn with_repeats(night: Night) -> List<Exchange> {
  var all = List<Exchange>()
  for exchange in night {
    var next = copy exchange
    if exchange.is_repeat and all.last() is some(last) {
      next.drawn = Drawn {
        ..last.drawn,
        is_1993: next.drawn.is_1993,
        is_confirmed: next.drawn.is_confirmed,
      }
    }

    all.push(next)
  }

  all
}

fn apart(a: Record, b: Record) -> Duration { max(a.at - b.at, b.at - a.at) }

fn home_call(call: Call) -> Text {
  call.split('/').first_where(part => part.size > 3) else panic("each has one")
}

// How a confirmation fails a contact, as a place in the order that NOTES.md gives. It's 6 if they
// agree, and none if they aren't even near.
fn difference(contact: Record, confirmation: Record, tolerance: Duration) -> Int? {
  gap = apart(contact, confirmation)
  call = contact.call != confirmation.call
  differences = [
    call,
    gap > tolerance,
    contact.band != confirmation.band,
    contact.mode != confirmation.mode,
  ]
  match differences {
    [true, false, false, false] if home_call(contact.call) == home_call(confirmation.call) => 1
    [false, true, false, false] if gap <= tolerance + 24h => 2
    [false, false, true, false] => 3
    [false, false, false, true] => 4
    [true, false, false, false] if contact.call == confirmation.call.replace("Z", "") => 5
    [false, false, false, false] => 6
    else => none
  }
}

const reason_order = ["portable_form", "time", "band", "mode", "spelling", "taken"]

// Every way to give each contact a confirmation that agrees, or none, and to use none twice.
fn all_pairings(contacts: [Record], unused: [Record], tolerance: Duration) -> List<List<Pair>> {
  contact = contacts.first() else return [[]]
  var ways = all_pairings(contacts[1..], unused, tolerance)
  for confirmation in unused {
    if difference(contact, confirmation, tolerance) != 6 { continue }
    for rest in all_pairings(
      contacts[1..],
      unused.filter(other => other != confirmation),
      tolerance,
    ) {
      ways.push(rest + [Pair { contact, confirmation }])
    }
  }

  ways
}

fn merit(pairs: [Pair]) -> (Int, Int) {
  (pairs.size, -pairs.sum(pair => apart(pair.contact, pair.confirmation) / 1m))
}

fn check_night(exchanges: [Exchange], tolerance: Tolerance) {
  contacts = exchanges.map(exchange => exchange.contact())
  confirmations = exchanges.flat_map(exchange => exchange.confirmations())
  found = assess_world(contacts, confirmations, tolerance)

  // Several pairings may tie for the best, so the rest is checked against the one that was chosen.
  pairs = found.pairing.pairs
  ways = all_pairings(contacts, confirmations, tolerance)
  expect ways.any(way => way.size == pairs.size and Set.of(way) == Set.of(pairs))
  expect ways.all(way => merit(way) <= merit(pairs))

  var unconfirmed = copy contacts
  for pair in pairs {
    _ = unconfirmed.remove(unconfirmed.find(pair.contact) else panic("it's logged"))
  }

  confirmed = exchanges.filter(exchange => pairs.any(pair => pair.contact == exchange.contact()))
  check_credits_and_leads(
    found,
    exchanges.map(exchange => exchange.drawn),
    contacts,
    confirmed.map(exchange => exchange.drawn),
  )

  expect found.unplaced.map(each => each.contact)
    == exchanges
      .filter(exchange => exchange.drawn.place() == "")
      .map(exchange => exchange.contact())

  expected = unconfirmed.filter_map(contact => {
    near = confirmations.filter_map(confirmation => {
      place = try difference(contact, confirmation, tolerance)
      is_used = pairs.any(pair => pair.confirmation == confirmation)
      if is_used == (place == 6) { (place, apart(contact, confirmation)) } else { none }
    })

    (place, gap) = try near.min()
    "{contact} {reason_order[place - 1]} {gap}"
  })

  shown = found.near_matches.map(
    near => "{near.contact} {near.reason.name} {apart(near.contact, near.confirmation)}"
  )
  expect shown.sorted() == expected.sorted()
}

test "a night of competing and failing confirmations matches the model" (night: Night, tens: Tens) {
  check_night(with_repeats(night), tens * 10m)
}

test "so does each way that two contacts can compete across midnight" {
  before = Drawn {
    station: :prague,
    is_1993: false,
    is_40m: true,
    is_phone: false,
    is_confirmed: true,
  }

  after = Drawn { ..before, is_1993: true, is_confirmed: each(false, true) }
  check_night(
    [
      Exchange {
        drawn: before,
        from_midnight: 0,
        clock_error: each(0, 1, 2, 4),
        slip: each(Slip.all),
        is_repeat: false,
      },
      Exchange {
        drawn: after,
        from_midnight: each(0, 1),
        clock_error: 1,
        slip: :nothing,
        is_repeat: false,
      },
    ],
    each(10m, 40m),
  )
}

// The same stations in 1993, with states, zones and grids. This model is written from the ticket.
table Spot | state: Str | zone: Str | grid: Str | names: [Str; 3] {
  blank    | ""         | ""        | ""        | ["", "", ""]
  junk     | "Praha"    | "41"      | "JO"      | ["", "", ""]
  first    | "a"        | "5"       | "jo70fc"  | ["A", "Zone 05", "JO70"]
  second   | "B"        | "05"      | ""        | ["B", "Zone 05", ""]
  third    | ""         | "15"      | "JO70"    | ["", "Zone 15", "JO70"]
  fourth   | "A"        | "25"      | "PM95"    | ["A", "Zone 25", "PM95"]
}

fn Spot.places(self) -> Places { Places(@state, @zone, @grid) }

// `copies` has what each copy of its confirmation gives, and is empty if there's none.
data Visit { station: Station, is_40m: Bool, logged: Spot, copies: List<Spot> where it.size <= 3 }
type Visits = List<Visit> where it.size <= 6

const place_awards = `
  [
    {"name": "grids", "counts": "grids", "categories": [{"name": "A", "needed": 2}]},
    {"name": "land", "counts": "grids", "territories": ["Japan"],
      "categories": [{"name": "A", "needed": 1}]},
    {"name": "zones", "counts": "zones", "places": ["5", "25"],
      "categories": [{"name": "A", "needed": 2}]},
    {"name": "low", "counts": "zones", "categories": [{"name": "A", "needed": 2, "bands": ["40m"]}]},
    {"name": "states", "counts": "states", "territories": ["Czechia"],
      "categories": [{"name": "A", "needed": 2}]},
    {"name": "territories", "categories": [{"name": "A", "needed": 2}]}
  ]
  `

// A column is a position among a contact's territory, state, zone and grid.
table Hunt    | column: Int | needed: Int {
  grids       | 3           | 2
  land        | 3           | 1
  zones       | 2           | 2
  low         | 2           | 2
  states      | 1           | 2
  territories | 0           | 2
}

// The place in this column that all of `spots` give together, or "".
fn Visit.place(self, column: Int, spots: [Spot]) -> Text {
  if column == 0 { return @station.in_1993 }
  if @station is :sailor and column != 3 { return "" }
  names = Set.of(spots.map(spot => copy spot.names[column - 1]).filter(name => name != ""))
  if names.size == 1 { names.keys()[0] } else { "" }
}

fn Hunt.counts(self, visit: Visit, name: Str) -> Bool {
  name != "" and match self {
    :grids | :territories => true
    :land => visit.station.in_1993 == "Japan"
    :zones => name != "Zone 15"
    :low => visit.is_40m
    :states => visit.station.in_1993 == "Czechia"
  }
}

fn Hunt.credits(self, visits: [Visit]) -> Set<Text> {
  Set.of(visits.filter_map(visit => {
    name = visit.place(@column, visit.copies)
    if not visit.copies.is_empty() and @counts(visit, name) { name } else { none }
  }))
}

fn Hunt.would_advance(self, visit: Visit, visits: [Visit]) -> Bool {
  name = visit.place(@column, [visit.logged])
  credits = @credits(visits)
  @counts(visit, name) and credits.size < @needed and not credits.has(name)
}

test "credits, leads and corrections of every kind match a simple model" (visits: Visits) {
  var log = List<Record>(), confirmations = List<Record>()
  var expected_leads = Map<(Text, List<Text>), List<Record>>(), expected_lines = List<Text>()
  for at, visit in visits {
    bare = record(visit.station.call, "1993-01-01 1{at}:00", if visit.is_40m { :m40 } else { :m20 })
    contact = Record { ..bare, places: visit.logged.places() }
    log.push(contact)
    confirmations += visit.copies.map(spot => Record { ..bare, places: spot.places() })

    advanced = Hunt.all.filter(hunt => hunt.would_advance(visit, visits))
    columns = [0, 1, 2, 3].filter(column => advanced.any(hunt => hunt.column == column))
    if visit.copies.is_empty() and not advanced.is_empty() {
      title = columns.map(column => visit.place(column, [visit.logged])).join(" + ")
      key = (title, advanced.map(hunt => copy hunt.name))
      expected_leads.get_or_insert(key, []).insert(0, contact)
    } else {
      for column in columns {
        given = visit.place(column, visit.copies)
        expected_lines.push("{contact} {visit.place(column, [visit.logged])} {given}")
      }
    }
  }

  atlas = territory_table.read("{table_text}\n=OK9X,Japan,1993-01-01,")
  found = assess(log, confirmations, atlas, awards.read(place_awards))
  expect found.pairing.pairs.size == visits.count(visit => not visit.copies.is_empty())
  for hunt in Hunt.all {
    progress = found.standings[Int(hunt)].progress[0]
    credits = hunt.credits(visits)
    listed: List<Text> = if hunt is :zones { ["Zone 05", "Zone 25"] } else { [] }
    expect Set.of(progress.credits.keys()) == credits
    expect progress.missing == Set.of(listed).difference(credits)
  }

  expect found.leads.size == expected_leads.size
  for lead in found.leads {
    expect expected_leads.get((lead.title(), lead.gains.map(gain => gain.award))) == lead.contacts
  }

  expect found.corrections.map(each => "{each.contact} {each.logged} {each.given else ""}")
    == expected_lines
}

fn matched(found: Assessment) -> List<Text> {
  found.pairing.pairs.map(pair => "{pair.contact.sort_key()} {pair.confirmation.sort_key()}")
    + found.near_matches.map(
      near => "{near.contact.sort_key()} {near.confirmation.sort_key()} {near.reason}"
    )
}

test "places change no pair and no near match, nor an award for territories" (
  night: Night,
  spots: [Spot; 7],
) {
  exchanges = with_repeats(night)
  log = exchanges.map(exchange => exchange.contact())
  cards = exchanges.flat_map(exchange => exchange.confirmations())
  plain = assess_world(log, cards, 30m)
  found = assess_world(
    List.filled_by(log.size, at => Record { ..log[at], places: spots[6 - at].places() }),
    List.filled_by(cards.size, at => Record { ..cards[at], places: spots[at % 7].places() }),
    30m,
  )

  detail = display.Detail { lists_places: true, most_leads: 10 }
  expect matched(found) == matched(plain)
  expect display.report(found, detail) == display.report(plain, detail)
}

// Portable call signs that are built from their parts, and a model that's written from the ticket.
const parts_table = """
  match,territory,from,to
  VP2E,Anguilla,,
  VK9X,Christmas Island,,2023-12-31
  VK9C,,2024-01-01,
  ZK1?,Cook Islands,,
  =ZK1A,Cook Islands,,
  KH6,Hawaii,,
  F,France,,
  W,United States,,
  DL,Germany,,
  """

table Part     | text: Str | looks_whole: Bool | is_listed: [Bool; 2] {
  w1aw         | "W1AW"    | true              | [false, false]
  k1abc        | "K1ABC"   | true              | [false, false]
  event        | "DL2024"  | false             | [false, false]
  king         | "JY1"     | false             | [false, false]
  anguilla     | "VP2E"    | true              | [true, true]
  lapsed       | "VK9X"    | true              | [true, false]
  no_territory | "VK9C"    | true              | [false, true]
  marked       | "ZK1A"    | true              | [false, false]
  hawaii       | "KH6"     | false             | [true, true]
  france       | "F"       | false             | [true, true]
}

table Suffix | text: Str {
  bare       | ""
  portable   | "/P"
  area       | "/4"
  at_sea     | "/MM"
  aloft      | "/AM"
  low_power  | "/QRP"
  several    | "/MM2/100"
}

data Signed { parts: List<Part>, suffix: Suffix }

fn Signed.call(self) -> Call { Call(@parts.map(each => each.text).join("/") + @suffix.text) }
fn Signed.is_bare(self) -> Bool { @parts.size == 1 and @suffix is :bare }

// `year` is 0 for 2023, and 1 for 2024.
fn Signed.home(self, year: Int) -> Part? {
  if @parts is [only] { return only }
  unlisted = @parts.filter(each => not each.is_listed[year])
  look_alike = @parts[0].looks_whole == @parts[1].looks_whole
  if look_alike and unlisted.size == 1 { unlisted[0] } else { none }
}

// Without the tables, a call sign is a form of another if it has all that could be that one's home.
fn Signed.is_plainly_form_of(self, other: Signed) -> Bool {
  needed = other.parts.filter(each => each.looks_whole or other.is_bare())
  not @is_bare() and not needed.is_empty() and needed.all(each => @parts.has(each))
}

// The part alone, and on each side of the other.
fn placings(shared: Part, other: Part) -> List<List<Part>> {
  [[shared], [shared, other], [other, shared]]
}

test "another form of the call sign is shown just when the home call is the same" (
  shared: Part,
  others: [Part; 2],
  suffixes: [Suffix; 2],
) {
  // The two clocks are on either side of the midnight when the tables change.
  times = ["2023-12-31 23:55", "2024-01-01 00:05"]
  atlas = territory_table.read(parts_table)
  for year in 0..2 {
    for logged in placings(shared, others[0]) {
      for sent in placings(shared, others[1]) + [[others[1]]] {
        a = Signed { parts: logged, suffix: suffixes[0] }
        b = Signed { parts: sent, suffix: suffixes[1] }
        if a.call() == b.call() { continue }

        found =
          assess([record(a.call(), times[year])], [record(b.call(), times[1 - year])], atlas, [])
        is_same_home = a.home(year) is some(home) and b.home(year) == home
        expect found.pairing.pairs.is_empty()
        expect found.near_matches.any(near => near.reason is :portable_form)
          == (is_same_home or a.is_plainly_form_of(b) or b.is_plainly_form_of(a))
      }
    }
  }
}
