import ./helpers { giving, noon, placed, record }
import ./places { Places }

const conditions = `
  [
    {"name": "Any", "categories": [{"name": "Mixed", "needed": 3}]},
    {"name": "Voice", "categories": [{"name": "Phone", "needed": 1, "modes": ["phone"]}]},
    {"name": "Bands", "categories": [
      {"name": "40m", "needed": 2, "bands": ["40m"]},
      {"name": "20m", "needed": 1, "bands": ["20m"]}
    ]}
  ]
  `

// Japan is confirmed on 20m CW.
fn leads_for(unconfirmed: [Placed]) -> List<Lead> {
  japan = placed("Japan", record("JA1A", "2020-01-01 00:00"))
  rank(unconfirmed, awards.read(conditions).map(award => award.standing([japan])))
}

test "the contact that advances the most awards comes first" {
  found = leads_for([
    placed("Canada", record("VE1A", noon)),
    placed("France", record("F1A", noon, :m40, :phone)),
    placed("England", record("G1A", noon, :m40)),
  ])
  expect found.map(lead => lead.title()) == ["France", "England", "Canada"]
  expect found[0].gains == [
    Gain { award: "Any", categories: ["Mixed"], earns_award: false },
    Gain { award: "Voice", categories: ["Phone"], earns_award: true },
    Gain { award: "Bands", categories: ["40m"], earns_award: false },
  ]
}

test "in a tie, one that would earn an award comes first" {
  found = leads_for([
    placed("Canada", record("VE1A", noon)),
    placed("Japan", record("JA1A", noon, mode: :phone)),
  ])
  expect found.map(lead => lead.title()) == ["Japan", "Canada"]
}

test "then one that would fill more categories comes first, and then it goes by territory" {
  categories = `{"name": "Mixed", "needed": 9}, {"name": "40m", "needed": 9, "bands": ["40m"]}`
  offered = awards.read(`[{"name": "Both", "categories": [` + categories + "]}]")
  unconfirmed = [
    placed("England", record("G1A", noon)),
    placed("Japan", record("JA1A", noon, :m40)),
    placed("Canada", record("VE1A", noon)),
  ]

  standings = offered.map(award => award.standing([]))
  found = rank(each(unconfirmed, unconfirmed.reversed()), standings)
  expect found.map(lead => lead.title()) == ["Japan", "Canada", "England"]
}

test "a place that's already credited is no lead" {
  expect leads_for([placed("Japan", record("JA2B", noon))]).is_empty()
}

test "contacts that would bring the same credits are one lead" {
  earlier = record("VE1A", "2023-01-01 00:00")
  later = record("VE2B", noon, :m15)
  found = leads_for([placed("Canada", earlier), placed("Canada", later)])
  expect found.map(lead => lead.contacts) == [[later, earlier]]
}

test "contacts that would bring different credits are separate leads, whatever the names" {
  on_40m = `{"name": "Low", "needed": 2, "bands": ["40m"]}`
  on_80m = `{"name": "Low", "needed": 2, "bands": ["80m"]}`
  heading = `{"name": "Bands", "categories": [`
  offered = awards.read(
    each("[{heading}{on_40m}, {on_80m}]}]", "[{heading}{on_40m}]}, {heading}{on_80m}]}]")
  )

  earlier = record("VE1A", "2023-01-01 00:00", :m40)
  later = record("VE2B", noon, :m80)
  standings = offered.map(award => award.standing([]))
  found = rank([placed("Canada", earlier), placed("Canada", later)], standings)
  expect found.map(lead => lead.contacts) == [[later], [earlier]]
}

// Each award has these conditions, and needs nine places.
fn titles(offered: [Str], confirmed: [Placed], unconfirmed: [Placed]) -> List<Text> {
  rest = `"name": "Test", "categories": [{"name": "Mixed", "needed": 9}]`
  listed = offered.map(each => "\{{each}, {rest}}").join(", ")
  standings = awards.read("[{listed}]").map(award => award.standing(confirmed))
  rank(unconfirmed, standings).map(lead => lead.title())
}

const every_kind = [
  `"counts": "grids"`,
  `"counts": "zones"`,
  `"counts": "states", "territories": ["Hawaii"]`,
  `"counts": "territories"`,
]

test "a lead has just the places that would advance an award, in the order of their kinds" {
  hawaii = giving("Hawaii", Places("HI", "31", "BL11"))
  expect titles(every_kind, [], [hawaii]) == ["Hawaii + HI + Zone 31 + BL11"]
  expect titles(every_kind[1..3], [], [hawaii]) == ["HI + Zone 31"]
  expect titles(every_kind, [giving("Hawaii", Places(zone: "31"))], [hawaii]) == ["HI + BL11"]
  expect titles(every_kind, [], [Placed { ..hawaii, territory: none }]) == ["BL11"]
}

test "contacts are one lead if they differ only in places that would advance nothing" {
  unconfirmed = [giving("Hawaii", Places("HI", "31")), giving("Tonga", Places(zone: "31"))]
  expect titles([`"counts": "zones"`], [], unconfirmed) == ["Zone 31"]
}

test "a place that an award doesn't list is no lead" {
  unconfirmed = ["3", "4", "5"].map(zone => giving("Canada", Places(zone: zone)))
  expect titles([`"counts": "zones", "places": ["3", "4"]`], unconfirmed[..1], unconfirmed)
    == ["Zone 04"]
}

test "one code in two countries' awards makes two leads" {
  offered = [
    `"counts": "states", "territories": ["Australia"]`,
    `"counts": "states", "territories": ["United States"]`,
  ]

  unconfirmed = [giving("Australia", Places("WA")), giving("United States", Places("WA"))]
  expect titles(offered, [], unconfirmed) == ["WA", "WA"]
}

test "ties go by the places as text" {
  unconfirmed = [
    giving("Congo", Places(zone: "36")),
    giving("Congo", Places(zone: "9")),
    giving("Congo (Kinshasa)", Places(zone: "36")),
  ]

  expect titles(every_kind, [], each(unconfirmed, unconfirmed.reversed()))
    == ["Congo (Kinshasa) + Zone 36", "Congo + Zone 09", "Congo + Zone 36"]
}
