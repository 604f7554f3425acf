import ./calls { Call }
import ./helpers { record }
import ./territory_table

const table_text = """
  match,territory,from,to
  OK,Czechoslovakia,,1992-12-31
  OK,Czechia,1993-01-01,
  JA,Japan,,
  """

fn assess_one(log: [Record], confirmations: [Record], conditions: Str = "") -> Assessment {
  offered = awards.read(
    `[{"name": "Two", ` + conditions + `"categories": [{"name": "Mixed", "needed": 2}]}]`
  )
  assess(log, confirmations, territory_table.read(table_text), offered)
}

fn places(found: Assessment) -> List<Territory> { found.standings[0].progress[0].credits.keys() }

test "only confirmed contacts earn an award" {
  log = [record("JA1A", "2024-03-01 12:00"), record("OK1A", "2024-03-01 12:05")]
  expect places(assess_one(log, log[..1])) == ["Japan"]
  expect not assess_one(log, log[..1]).standings[0].is_earned()
  expect assess_one(log, log).standings[0].is_earned()
  expect places(assess_one([], log)).is_empty()
}

test "the territory goes by the contact's date, and not the confirmation's" {
  before = record("OK1A", "1992-12-31 23:55")
  after = record("OK1A", "1993-01-01 00:10")
  expect places(assess_one([before], [after])) == ["Czechoslovakia"]
  expect places(assess_one([after], [before])) == ["Czechia"]
  expect places(assess_one([before, after], [before, after])) == ["Czechoslovakia", "Czechia"]

  // One confirmation can't bring both, though it agrees with both contacts.
  expect places(assess_one([before, after], [after, after])) == ["Czechia"]
}

test "a contact with no territory is shown, and not credited" {
  log = [record("JA1A/MM", "2024-03-01 12:00"), record("ZS1A", "2024-03-01 12:05")]
  found = assess_one(log, log)
  expect found.pairing.pairs.size == 2 and places(found).is_empty()
  expect found.unplaced.map(each => each.finding) == [Finding.at_sea_or_aloft, Finding.unlisted]
}

test "whether a contact has a territory goes by its own date" {
  atlas = territory_table.read("match,territory,from,to\nOK,Czechia,1993-01-01,\n")
  before = record("OK1A", "1992-12-31 23:59")
  after = record("OK1A", "1993-01-01 00:00")
  expect assess(each([before, after], [after, before]), [], atlas, []).unplaced
    == [Unplaced { contact: before, finding: :unlisted }]
}

test "near matches go by the operator's tolerance" {
  contact = record("JA1A", "2024-03-01 12:00")
  later = record("JA1A", "2024-03-01 12:10")
  other_band = record("JA1A", "2024-03-01 13:00", :m40)
  expect assess([contact], [later], Atlas.new(), [], 5m).near_matches
    == [NearMatch { contact, confirmation: later, reason: :time }]
  expect assess([contact], [other_band], Atlas.new(), [], 2h).near_matches
    == [NearMatch { contact, confirmation: other_band, reason: :band }]
  expect assess([contact], [other_band], Atlas.new(), []).near_matches.is_empty()
}

test "an award can't name a territory that no table has" {
  name = each("Jappan", "japan")
  expect assess_one([], [], "\"territories\": [\"Czechia\", \"{name}\"], ") fails UnknownTerritory {
    award: "Two",
    ..,
  }
}

// A small world, and a model of it that's written from the spec and calls none of the code.
table Station | call: Call | in_1992: Str     | in_1993: Str {
  prague      | "OK1A"     | "Czechoslovakia" | "Czechia"
  visitor     | "OK/JA1A"  | "Czechoslovakia" | "Czechia"
  tokyo       | "JA1A/P"   | "Japan"          | "Japan"
  excepted    | "OK9X"     | "Czechoslovakia" | "Japan"
  sailor      | "JA1A/MM"  | ""               | ""
}

data Drawn { station: Station, is_1993: Bool, is_40m: Bool, is_phone: Bool, is_confirmed: Bool }

fn Drawn.place(self) -> Str {
  if @is_1993 { @station.in_1993 } else { @station.in_1992 }
}

fn Drawn.record(self) -> Record {
  when = if @is_1993 { "1993-01-01 12:00" } else { "1992-12-31 12:00" }
  record(
    @station.call,
    when,
    if @is_40m { :m40 } else { :m20 },
    if @is_phone { :phone } else { :cw },
  )
}

const model_awards = `
  [
    {"name": "Any", "categories": [{"name": "mixed", "needed": 3}]},
    {"name": "Split", "categories": [
      {"name": "low", "needed": 2, "bands": ["40m"]},
      {"name": "voice", "needed": 1, "modes": ["phone"]}
    ]},
    {"name": "New", "from": "1993-01-01", "territories": ["Japan"],
      "categories": [{"name": "recent", "needed": 1}]}
  ]
  `

table Goal | award: Str | needed: Int {
  mixed    | "Any"      | 3
  low      | "Split"    | 2
  voice    | "Split"    | 1
  recent   | "New"      | 1
}

fn Goal.places(self, confirmed: [Drawn]) -> Set<Territory> {
  fitting = confirmed.filter(
    drawn => drawn.place() != "" and match self {
      :mixed => true
      :low => drawn.is_40m
      :voice => drawn.is_phone
      :recent => drawn.is_1993 and drawn.place() == "Japan"
    }
  )

  Set.of(fitting.map(drawn => Territory(drawn.place())))
}

// How many more places the award needs, over all its categories.
fn shortfall(award: Str, confirmed: [Drawn]) -> Int {
  goals = Goal.all.filter(goal => goal.award == award)
  goals.sum(goal => max(goal.needed - goal.places(confirmed).size, 0))
}

test "credits, awards and leads match a simple model" (log: List<Drawn>) {
  confirmed = log.filter(drawn => drawn.is_confirmed)
  atlas = territory_table.read("{table_text}\n=OK9X,Japan,1993-01-01,")
  confirmations = confirmed.map(drawn => Record { ..drawn.record(), at: drawn.record().at + 7m })
  found = assess(log.map(drawn => drawn.record()), confirmations, atlas, awards.read(model_awards))

  credited =
    found.standings.flat_map(standing => standing.progress.map(each => Set.of(each.credits.keys())))
  expect credited == Goal.all.map(goal => goal.places(confirmed))

  names = ["Any", "Split", "New"]
  expect found.standings.map(standing => standing.is_earned())
    == names.map(name => shortfall(name, confirmed) == 0)

  // Each lead's gains are what would happen if its confirmation arrived.
  for drawn in log {
    then = confirmed + [drawn]
    advanced = names.filter(name => shortfall(name, then) < shortfall(name, confirmed))
    expected = advanced.map(name => (copy name, shortfall(name, then) == 0))
    listed = found.leads.filter(lead => lead.contacts.has(drawn.record()))
    expect listed.flat_map(lead => lead.gains.map(gain => (copy gain.award, gain.earns_award)))
      == expected
    expect listed.all(lead => lead.territory == drawn.place() and not lead.gains.is_empty())
  }
}
