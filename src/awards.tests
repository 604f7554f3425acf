import ./helpers { giving, noon, placed, record }

fn award(conditions: Str) -> Award { read(`[{"name": "Test", ` + conditions + "}]")[0] }

fn counts(standing: Standing) -> List<Int> { standing.progress.map(each => each.credits.size) }

const any_two = `"categories": [{"name": "Mixed", "needed": 2}]`

test "a place counts once, for its first contact" {
  first = placed("Japan", record("W1AW", "2020-01-01 00:00", :m40, :phone))
  standing = award(any_two).standing([placed("Japan"), first, placed("Japan")])
  expect standing.progress[0].credits == Map.of_pairs([("Japan", first.contact)])
  expect not standing.is_earned()
}

test "an award is earned at exactly the number needed" {
  expect award(any_two).standing([placed("Japan"), placed("Canada")]).is_earned()
  expect not award(any_two).standing([]).is_earned()
}

test "a place counts in each category that it fits, and every category has to be complete" {
  three_ways = award("""
    "categories": [
      \{"name": "20m", "needed": 1, "bands": ["20m"]},
      \{"name": "CW", "needed": 1, "modes": ["cw"]},
      \{"name": "Low voice", "needed": 1, "bands": ["80m", "40M"], "modes": ["phone"]}
    ]
    """)
  on_40m = placed("Japan", record("W1AW", noon, :m40))
  by_phone = placed("Japan", record("W1AW", noon, mode: :phone))
  low_voice = placed("Japan", record("W1AW", noon, :m40, :phone))
  two_ways = [placed("Japan"), on_40m, by_phone]
  expect counts(three_ways.standing(two_ways)) == [1, 1, 0]
  expect not three_ways.standing(two_ways).is_earned()
  expect three_ways.standing([placed("Japan"), low_voice]).is_earned()
}

test "an award's first and last days are included" {
  in_2024 = award(`"from": "2024-01-01", "to": "2024-12-31", ` + any_two)
  inside = record("W1AW", each("2024-01-01 00:00", "2024-12-31 23:59"))
  expect counts(in_2024.standing([placed("Japan", inside)])) == [1]
  outside = record("W1AW", each("2023-12-31 23:59", "2025-01-01 00:00"))
  expect counts(in_2024.standing([placed("Japan", outside)])) == [0]
}

test "an award may be for some territories only" {
  asia = award(`"territories": ["Japan", "Japan", "India"], ` + any_two)
  expect counts(asia.standing([placed("Japan"), placed("Canada")])) == [1]
}

fn credited(conditions: Str, confirmed: [Placed]) -> List<Place> {
  award("{conditions}, {any_two}").standing(confirmed).progress[0].credits.keys()
}

test "an award counts one kind of place" {
  confirmed = [giving("Hawaii", Places("HI", "31", "BL11")), giving("Hawaii", Places())]
  for (kind, name) in [
    ("territories", "Hawaii"),
    ("states", "HI"),
    ("zones", "Zone 31"),
    ("grids", "BL11"),
  ] {
    expect credited("\"counts\": \"{kind}\", \"territories\": [\"Hawaii\"]", confirmed) == [name]
  }
}

test "within an award, one code is one state" {
  confirmed = [giving("Australia", Places("WA")), giving("United States", Places("wa"))]
  expect credited(`"counts": "states", "territories": ["Australia", "United States"]`, confirmed)
    == ["WA"]
  expect credited(`"counts": "states", "territories": ["Canada"]`, confirmed).is_empty()
}

test "a contact with no territory brings only a grid, and only if the award lists no territories" {
  ship = giving(none, Places("HI", "31", "BL11"))
  expect Kind.all.filter_map(kind => ship.brings(kind)) == ["BL11"]
  expect credited(`"counts": "grids"`, [ship]) == ["BL11"]
  expect credited(`"counts": "grids", "territories": ["Hawaii"]`, [ship]).is_empty()
}

test "an award's places are read like a record's, and only they count" {
  confirmed = [giving("Japan", Places("", "5", "FN31")), giving("Japan", Places("", "25", "PM95"))]
  for (conditions, name, missing) in [
    (`"counts": "zones", "places": ["05", "6", " 06 "]`, "Zone 05", "Zone 06"),
    (`"counts": "grids", "places": ["jo62qm", "fn31pr", "JO62"]`, "FN31", "JO62"),
  ] {
    progress = award("{conditions}, {any_two}").standing(confirmed).progress[0]
    expect progress.credits.keys() == [name] and progress.missing.keys() == [missing]
  }
}

test "conditions that make no sense are refused" {
  conditions = each(
    `"categories": []`,
    `"categories": [{"name": "A", "needed": 0}]`,
    `"categories": [{"name": "A", "needed": 1, "band": ["20m"]}]`,
    `"categories": [{"name": "A", "needed": 1, "bands": []}]`,
    `"categories": [{"name": "A", "needed": 1, "bands": ["11m"]}]`,
    `"categories": [{"name": "A", "needed": 1, "modes": ["RTTY"]}]`,
    `"counts": "counties", ` + any_two,
    `"counts": "Zones", ` + any_two,
    `"counts": ["zones"], ` + any_two,
    `"counts": "states", ` + any_two,
    `"counts": "zones", "places": [], ` + any_two,
    `"counts": "zones", "places": [5], ` + any_two,
    `"counts": "zones", "places": ["5", "Zone 06"], ` + any_two,
    `"counts": "grids", "places": ["FN31", ""], ` + any_two,
    `"counts": "states", "territories": ["Japan"], "places": ["FN31"], ` + any_two,
    `"places": ["WA"], ` + any_two,
    `"counts": "territories", "places": ["Japan"], ` + any_two,
    `"from": "2024-01-02", "to": "2024-01-01", ` + any_two,
  )
  expect award(conditions) fails json.Error { .. }
}
