import ./helpers { record }
import ./places { Places }
import ./territories { Territory }

const conditions = `
  [
    {"name": "Grids", "counts": "grids", "categories": [{"name": "Mixed", "needed": 2}]},
    {"name": "Zones", "counts": "zones", "places": ["3", "4"],
      "categories": [{"name": "20m", "needed": 2, "bands": ["20m"]}]},
    {"name": "States", "counts": "states", "territories": ["United States"],
      "categories": [{"name": "Mixed", "needed": 9}]}
  ]
  `

fn w7a(when: Str = "12:00") -> Record { record("W7A", "2024-03-01 {when}") }

fn confirmed_as(
  logged: Places,
  given: Places = Places(),
  contact: Record = w7a(),
  territory: Territory? = "United States",
) -> Placed {
  Placed { contact: Record { ..contact, places: logged }, territory, places: given }
}

fn lines(confirmed: [Placed]) -> List<Text> {
  standings = awards.read(conditions).map(award => award.standing(confirmed))
  find(confirmed, standings).map(each => "{each.logged}/{each.given else "none"}")
}

test "each place that the confirmation doesn't give has a line" {
  logged = Places("WA", "3", "CN87")
  expect lines([confirmed_as(logged, Places("OR", grid: "CN85"))])
    == ["WA/OR", "Zone 03/none", "CN87/CN85"]
  expect lines([confirmed_as(logged, logged), confirmed_as(Places(), Places("ID"))]).is_empty()
}

test "a place that would advance no award has none" {
  credited = [
    confirmed_as(Places(), Places("WA", grid: "CN85")),
    confirmed_as(Places(), Places(grid: "CN86")),
  ]

  useless = each(
    confirmed_as(Places("WA")),
    confirmed_as(Places(grid: "CN87")),
    confirmed_as(Places(zone: "5")),
    confirmed_as(Places(zone: "3"), contact: Record { ..w7a(), band: :m40 }),
    confirmed_as(Places("NSW"), territory: "Australia"),
  )
  expect lines(credited + [useless]).is_empty()
}

test "a ship's card is only worth correcting for its grid" {
  expect lines([confirmed_as(Places("WA", "3", "CN87"), territory: none)]) == ["CN87/none"]
}

test "the lines go by time, then by call sign, and then by kind" {
  confirmed = [
    confirmed_as(Places("ID"), contact: Record { ..w7a("13:00"), call: "K7A" }),
    confirmed_as(Places(zone: "3")),
    confirmed_as(Places("WA")),
    confirmed_as(Places(grid: "CN87"), contact: Record { ..w7a(), call: "K7A" }),
  ]

  expect lines(each(confirmed, confirmed.reversed()))
    == ["CN87/none", "WA/none", "Zone 03/none", "ID/none"]
}
