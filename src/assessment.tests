import ./helpers { record }
import ./territory_table

const table_text = """
  match,territory,from,to
  OK,Czechoslovakia,,1992-12-31
  OK,Czechia,1993-01-01,
  JA,Japan,,
  """

fn assess_one(log: [Record], confirmations: [Record], conditions: Str = "") -> Assessment {
  offered = awards.read(
    `[{"name": "Two", ` + conditions + `"categories": [{"name": "Mixed", "needed": 2}]}]`
  )
  assess(log, confirmations, territory_table.read(table_text), offered)
}

fn places(found: Assessment) -> List<Territory> { found.standings[0].progress[0].credits.keys() }

test "only confirmed contacts earn an award" {
  log = [record("JA1A", "2024-03-01 12:00"), record("OK1A", "2024-03-01 12:05")]
  expect places(assess_one(log, log[..1])) == ["Japan"]
  expect not assess_one(log, log[..1]).standings[0].is_earned()
  expect assess_one(log, log).standings[0].is_earned()
  expect places(assess_one([], log)).is_empty()
}

test "the territory goes by the contact's date, and not the confirmation's" {
  before = record("OK1A", "1992-12-31 23:55")
  after = record("OK1A", "1993-01-01 00:10")
  expect places(assess_one([before], [after])) == ["Czechoslovakia"]
  expect places(assess_one([after], [before])) == ["Czechia"]
  expect places(assess_one([before, after], [before, after])) == ["Czechoslovakia", "Czechia"]

  // One confirmation can't bring both, though it agrees with both contacts.
  expect places(assess_one([before, after], [after, after])) == ["Czechia"]
}

test "a contact with no territory is shown, and not credited" {
  log = [record("JA1A/MM", "2024-03-01 12:00"), record("ZS1A", "2024-03-01 12:05")]
  found = assess_one(log, log)
  expect found.pairing.pairs.size == 2 and places(found).is_empty()
  expect found.unplaced.map(each => each.finding) == [Finding.at_sea_or_aloft, Finding.unlisted]
}

test "an award can't name a territory that no table has" {
  name = each("Jappan", "japan")
  expect assess_one([], [], "\"territories\": [\"Czechia\", \"{name}\"], ") fails UnknownTerritory {
    award: "Two",
    ..,
  }
}
