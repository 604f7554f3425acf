// A model of the credits, leads and corrections for every kind of place, by the rules in README.md.
// Its contacts are all in 1993.
import ../assessment { Assessment, assess }
import ../awards
import ../display
import ../helpers { record }
import ../places { Places }
import ../records { Record }
import ./pairs { Night, with_repeats }
import ./territory_awards { assess_world }
import ./world { Station }

table Spot | state: Str | zone: Str | grid: Str | names: [Str; 3] {
  blank    | ""         | ""        | ""        | ["", "", ""]
  junk     | "Praha"    | "41"      | "JO"      | ["", "", ""]
  first    | "a"        | "5"       | "jo70fc"  | ["A", "Zone 05", "JO70"]
  second   | "B"        | "05"      | ""        | ["B", "Zone 05", ""]
  third    | ""         | "15"      | "JO70"    | ["", "Zone 15", "JO70"]
  fourth   | "A"        | "25"      | "PM95"    | ["A", "Zone 25", "PM95"]
}

fn Spot.places(self) -> Places { Places(@state, @zone, @grid) }

// `copies` has what each copy of its confirmation gives, and is empty if there's none.
data Visit { station: Station, is_40m: Bool, logged: Spot, copies: List<Spot> where it.size <= 3 }
type Visits = List<Visit> where it.size <= 6

const place_awards = `
  [
    {"name": "grids", "counts": "grids", "categories": [{"name": "A", "needed": 2}]},
    {"name": "land", "counts": "grids", "territories": ["Japan"],
      "categories": [{"name": "A", "needed": 1}]},
    {"name": "zones", "counts": "zones", "places": ["5", "25"],
      "categories": [{"name": "A", "needed": 2}]},
    {"name": "low", "counts": "zones", "categories": [{"name": "A", "needed": 2, "bands": ["40m"]}]},
    {"name": "states", "counts": "states", "territories": ["Czechia"],
      "categories": [{"name": "A", "needed": 2}]},
    {"name": "territories", "categories": [{"name": "A", "needed": 2}]}
  ]
  `

// A column is a position among a contact's territory, state, zone and grid.
table Hunt    | column: Int | needed: Int {
  grids       | 3           | 2
  land        | 3           | 1
  zones       | 2           | 2
  low         | 2           | 2
  states      | 1           | 2
  territories | 0           | 2
}

// The place in this column that all of `spots` give together, or "".
fn Visit.place(self, column: Int, spots: [Spot]) -> Text {
  if column == 0 { return @station.in_1993 }
  if @station is :sailor and column != 3 { return "" }
  names = Set.of(spots.map(spot => copy spot.names[column - 1]).filter(name => name != ""))
  if names.size == 1 { names.keys()[0] } else { "" }
}

fn Hunt.counts(self, visit: Visit, name: Str) -> Bool {
  name != "" and match self {
    :grids | :territories => true
    :land => visit.station.in_1993 == "Japan"
    :zones => name != "Zone 15"
    :low => visit.is_40m
    :states => visit.station.in_1993 == "Czechia"
  }
}

fn Hunt.credits(self, visits: [Visit]) -> Set<Text> {
  Set.of(visits.filter_map(visit => {
    name = visit.place(@column, visit.copies)
    if not visit.copies.is_empty() and @counts(visit, name) { name } else { none }
  }))
}

fn Hunt.would_advance(self, visit: Visit, visits: [Visit]) -> Bool {
  name = visit.place(@column, [visit.logged])
  credits = @credits(visits)
  @counts(visit, name) and credits.size < @needed and not credits.has(name)
}

test "credits, leads and corrections of every kind match a simple model" (visits: Visits) {
  var log = List<Record>(), confirmations = List<Record>()
  var expected_leads = Map<(Text, List<Text>), List<Record>>(), expected_lines = List<Text>()
  for at, visit in visits {
    bare = record(visit.station.call, "1993-01-01 1{at}:00", if visit.is_40m { :m40 } else { :m20 })
    contact = Record { ..bare, places: visit.logged.places() }
    log.push(contact)
    confirmations += visit.copies.map(spot => Record { ..bare, places: spot.places() })

    advanced = Hunt.all.filter(hunt => hunt.would_advance(visit, visits))
    columns = [0, 1, 2, 3].filter(column => advanced.any(hunt => hunt.column == column))
    if visit.copies.is_empty() and not advanced.is_empty() {
      title = columns.map(column => visit.place(column, [visit.logged])).join(" + ")
      key = (title, advanced.map(hunt => copy hunt.name))
      expected_leads.get_or_insert(key, []).insert(0, contact)
    } else {
      for column in columns {
        given = visit.place(column, visit.copies)
        expected_lines.push("{contact} {visit.place(column, [visit.logged])} {given}")
      }
    }
  }

  found = assess(log, confirmations, world.atlas(), awards.read(place_awards))
  expect found.pairing.pairs.size == visits.count(visit => not visit.copies.is_empty())
  for hunt in Hunt.all {
    progress = found.standings[Int(hunt)].progress[0]
    credits = hunt.credits(visits)
    listed: List<Text> = if hunt is :zones { ["Zone 05", "Zone 25"] } else { [] }
    expect Set.of(progress.credits.keys()) == credits
    expect progress.missing == Set.of(listed).difference(credits)
  }

  expect found.leads.size == expected_leads.size
  for lead in found.leads {
    expect expected_leads.get((lead.title(), lead.gains.map(gain => gain.award))) == lead.contacts
  }

  expect found.corrections.map(each => "{each.contact} {each.logged} {each.given else ""}")
    == expected_lines
}

fn matched(found: Assessment) -> List<Text> {
  found.pairing.pairs.map(pair => "{pair.contact.sort_key()} {pair.confirmation.sort_key()}")
    + found.near_matches.map(
      near => "{near.contact.sort_key()} {near.confirmation.sort_key()} {near.reason}"
    )
}

test "places change no pair and no near match, nor an award for territories" (
  night: Night,
  spots: [Spot; 7],
) {
  exchanges = with_repeats(night)
  log = exchanges.map(exchange => exchange.contact())
  cards = exchanges.flat_map(exchange => exchange.confirmations())
  plain = assess_world(log, cards, 30m)
  found = assess_world(
    List.filled_by(log.size, at => Record { ..log[at], places: spots[6 - at].places() }),
    List.filled_by(cards.size, at => Record { ..cards[at], places: spots[at % 7].places() }),
    30m,
  )

  detail = display.Detail { lists_places: true, most_leads: 10 }
  expect matched(found) == matched(plain)
  expect display.report(found, detail) == display.report(plain, detail)
}
