// A model of the credits, awards and leads for territories, by the rules in SPEC.md.
import ../assessment { Assessment, assess }
import ../awards
import ../helpers { record }
import ../pairing { Tolerance }
import ../records { Record }
import ./world { Station }

pub data Drawn { station: Station, is_1993: Bool, is_40m: Bool, is_phone: Bool, is_confirmed: Bool }

pub fn Drawn.place(self) -> Str {
  if @is_1993 { @station.in_1993 } else { @station.in_1992 }
}

pub fn Drawn.record(self) -> Record {
  when = if @is_1993 { "1993-01-01 12:00" } else { "1992-12-31 12:00" }
  record(
    @station.call,
    when,
    if @is_40m { :m40 } else { :m20 },
    if @is_phone { :phone } else { :cw },
  )
}

const model_awards = `
  [
    {"name": "Any", "categories": [{"name": "mixed", "needed": 3}]},
    {"name": "Split", "categories": [
      {"name": "low", "needed": 2, "bands": ["40m"]},
      {"name": "voice", "needed": 1, "modes": ["phone"]}
    ]},
    {"name": "New", "from": "1993-01-01", "territories": ["Japan"],
      "categories": [{"name": "recent", "needed": 1}]}
  ]
  `

table Goal | award: Str | needed: Int {
  mixed    | "Any"      | 3
  low      | "Split"    | 2
  voice    | "Split"    | 1
  recent   | "New"      | 1
}

fn Goal.places(self, confirmed: [Drawn]) -> Set<Text> {
  fitting = confirmed.filter(
    drawn => drawn.place() != "" and match self {
      :mixed => true
      :low => drawn.is_40m
      :voice => drawn.is_phone
      :recent => drawn.is_1993 and drawn.place() == "Japan"
    }
  )

  Set.of(fitting.map(drawn => copy drawn.place()))
}

// How many more places the award needs, over all its categories.
fn shortfall(award: Str, confirmed: [Drawn]) -> Int {
  goals = Goal.all.filter(goal => goal.award == award)
  goals.sum(goal => max(goal.needed - goal.places(confirmed).size, 0))
}

pub fn assess_world(log: [Record], confirmations: [Record], tolerance: Tolerance) -> Assessment {
  assess(log, confirmations, world.atlas(), awards.read(model_awards), tolerance)
}

// `contacts` has the record of each item of `log`.
pub fn check_credits_and_leads(
  found: Assessment,
  log: [Drawn],
  contacts: [Record],
  confirmed: [Drawn],
) {
  credited =
    found.standings.flat_map(standing => standing.progress.map(each => Set.of(each.credits.keys())))
  expect credited == Goal.all.map(goal => goal.places(confirmed))

  names = ["Any", "Split", "New"]
  expect found.standings.map(standing => standing.is_earned())
    == names.map(name => shortfall(name, confirmed) == 0)

  // Each lead's gains are what would happen if its confirmation arrived.
  for at, drawn in log {
    then = confirmed + [drawn]
    advanced = names.filter(name => shortfall(name, then) < shortfall(name, confirmed))
    expected = advanced.map(name => (copy name, shortfall(name, then) == 0))
    listed = found.leads.filter(lead => lead.contacts.has(contacts[at]))
    expect listed.flat_map(lead => lead.gains.map(gain => (copy gain.award, gain.earns_award)))
      == expected
    expect listed.all(lead => lead.title() == drawn.place() and not lead.gains.is_empty())
  }

  // No two leads would bring the same credits, and each has its latest contact first.
  expect Set.of(found.leads.map(lead => (lead.places, lead.gains))).size == found.leads.size
  expect found.leads.all(lead => lead.contacts.map(contact => contact.at).reversed().is_sorted())
}

test "credits, awards and leads match a simple model" (log: List<Drawn>) {
  confirmed = log.filter(drawn => drawn.is_confirmed)
  confirmations = confirmed.map(drawn => Record { ..drawn.record(), at: drawn.record().at + 7m })
  contacts = log.map(drawn => drawn.record())
  found = assess_world(contacts, confirmations, pairing.default_tolerance)
  check_credits_and_leads(found, log, contacts, confirmed)
}
