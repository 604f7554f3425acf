// Finds the unconfirmed contacts whose confirmations are most worth asking for.
import ./awards { Placed, Progress, Standing }
import ./records { Record }
import ./territories { Territory }

// Contacts that would all bring the same credits, so that one confirmation among them is enough.
pub data Lead {
  territory: Territory,
  gains: List<Gain>,       // One for each award that would advance.
  contacts: List<Record>,  // The latest comes first, as its station is the easiest to reach.
}

pub data Gain { award: Text, categories: List<Text>, earns_award: Bool }

// What confirming a contact would do. Two awards or categories may have one name, so `advanced`
// tells them apart by position.
data Effect { territory: Territory, gains: List<Gain>, advanced: List<Bool> }

// Each lead is judged as if it were the only one to be confirmed.
pub fn rank(unconfirmed: [Placed], standings: [Standing]) -> List<Lead> {
  claim every at in 1..result.size { result[at - 1].gains.size >= result[at].gains.size }

  var by_effect = Map<Effect, List<Record>>()
  for placed in reverse unconfirmed.sorted_by(each => each.contact.at) {
    gains = standings.filter_map(standing => gain(standing, placed))
    if gains.is_empty() { continue }
    effect = Effect { territory: placed.territory, gains, advanced: advanced_by(placed, standings) }
    by_effect.get_or_insert(effect, []).push(placed.contact)
  }

  found = by_effect.map((effect, contacts) => Lead {
    territory: effect.territory,
    gains: effect.gains,
    contacts,
  })

  found.sorted_by(lead => {
    earned = lead.gains.count(each => each.earns_award)
    categories = lead.gains.sum(each => each.categories.size)
    (-lead.gains.size, -earned, -categories, lead.territory[..])
  })
}

// Whether it advances each category of each award, in order.
fn advanced_by(placed: Placed, standings: [Standing]) -> List<Bool> {
  var advanced = List<Bool>()
  for standing in standings {
    for progress in standing.progress { advanced.push(advances(standing, progress, placed)) }
  }

  advanced
}

fn gain(standing: Standing, placed: Placed) -> Gain? {
  // An award advances when a category that's still short would get a new place.
  claim (result is not none) == any each in standing.progress {
    each.credits.size < each.category.needed
      and not each.credits.has(placed.territory)
      and awards.meets_conditions(placed, standing.award, each.category)
  }

  // Nobody is sent after a confirmation for an award that she already has.
  claim if standing.is_earned() { result is none }

  categories = standing.progress.filter_map(each => if advances(standing, each, placed) {
    copy each.category.name
  } else {
    none
  })

  if categories.is_empty() { return none }

  earns_award = standing.progress.all(each => {
    each.is_complete()
      or (advances(standing, each, placed) and each.credits.size + 1 == each.category.needed)
  })

  Gain { award: standing.award.name, categories, earns_award }
}

fn advances(standing: Standing, progress: Progress, placed: Placed) -> Bool {
  not progress.is_complete()
    and not progress.credits.has(placed.territory)
    and standing.award.accepts(progress.category, placed)
}
