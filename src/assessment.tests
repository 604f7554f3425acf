// Whole assessments are also compared with the models in models/.
import ./helpers { record }
import ./territory_table

const table_text = """
  match,territory,from,to
  OK,Czechoslovakia,,1992-12-31
  OK,Czechia,1993-01-01,
  JA,Japan,,
  """

fn assess_one(log: [Record], confirmations: [Record], conditions: Str = "") -> Assessment {
  offered = awards.read(
    `[{"name": "Two", ` + conditions + `"categories": [{"name": "Mixed", "needed": 2}]}]`
  )
  assess(log, confirmations, territory_table.read(table_text), offered)
}

fn earned_places(found: Assessment) -> List<Text> { found.standings[0].progress[0].credits.keys() }

test "only confirmed contacts earn an award" {
  log = [record("JA1A", "2024-03-01 12:00"), record("OK1A", "2024-03-01 12:05")]
  expect earned_places(assess_one(log, log[..1])) == ["Japan"]
  expect not assess_one(log, log[..1]).standings[0].is_earned()
  expect assess_one(log, log).standings[0].is_earned()
  expect earned_places(assess_one([], log)).is_empty()
}

test "the territory goes by the contact's date, and not the confirmation's" {
  before = record("OK1A", "1992-12-31 23:55")
  after = record("OK1A", "1993-01-01 00:10")
  expect earned_places(assess_one([before], [after])) == ["Czechoslovakia"]
  expect earned_places(assess_one([after], [before])) == ["Czechia"]
  expect earned_places(assess_one([before, after], [before, after]))
    == ["Czechoslovakia", "Czechia"]

  // One confirmation can't bring both, though it agrees with both contacts.
  expect earned_places(assess_one([before, after], [after, after])) == ["Czechia"]
}

test "a contact with no territory is shown, and not credited" {
  log = [record("JA1A/MM", "2024-03-01 12:00"), record("ZS1A", "2024-03-01 12:05")]
  found = assess_one(log, log)
  expect found.pairing.pairs.size == 2 and earned_places(found).is_empty()
  expect found.unplaced.map(each => each.finding) == [Finding.at_sea_or_aloft, Finding.unlisted]
}

test "whether a contact has a territory goes by its own date" {
  atlas = territory_table.read("match,territory,from,to\nOK,Czechia,1993-01-01,\n")
  before = record("OK1A", "1992-12-31 23:59")
  after = record("OK1A", "1993-01-01 00:00")
  expect assess(each([before, after], [after, before]), [], atlas, []).unplaced
    == [Unplaced { contact: before, finding: :unlisted }]
}

test "near matches go by the operator's tolerance" {
  contact = record("JA1A", "2024-03-01 12:00")
  later = record("JA1A", "2024-03-01 12:10")
  other_band = record("JA1A", "2024-03-01 13:00", :m40)
  expect assess([contact], [later], Atlas.new(), [], 5m).near_matches
    == [NearMatch { contact, confirmation: later, reason: :time }]
  expect assess([contact], [other_band], Atlas.new(), [], 2h).near_matches
    == [NearMatch { contact, confirmation: other_band, reason: :band }]
  expect assess([contact], [other_band], Atlas.new(), []).near_matches.is_empty()
}

test "an award can't name a territory that no table has" {
  name = each("Jappan", "japan")
  expect assess_one([], [], "\"territories\": [\"Czechia\", \"{name}\"], ") fails UnknownTerritory {
    award: "Two",
    ..,
  }
}
