// Finds the unconfirmed contacts whose confirmations are most worth asking for.
import ./awards { Placed, Progress, Standing }
import ./records { Record }
import ./territories { Territory }

// Contacts that would all bring the same credits, so that one confirmation among them is enough.
pub data Lead {
  territory: Territory,
  gains: List<Gain>,       // One for each award that would advance.
  contacts: List<Record>,  // The latest comes first, as its station is the easiest to reach.
}

pub data Gain { award: Text, categories: List<Text>, earns_award: Bool }

// What confirming a contact would do. Two awards or categories may have one name, so `advanced`
// tells them apart by position.
data Effect { territory: Territory, gains: List<Gain>, advanced: List<Bool> }

// Each lead is judged as if it were the only one to be confirmed.
pub fn rank(unconfirmed: [Placed], standings: [Standing]) -> List<Lead> {
  claim every at in 1..result.size { result[at - 1].gains.size >= result[at].gains.size }
  claim every at in 1..result.size { may_precede(result[at - 1], result[at]) }
  claim are_right_for(result, unconfirmed, standings)

  var by_effect = Map<Effect, List<Record>>()
  by_time = unconfirmed.sorted_by(each => each.contact.at)
  for at, placed in reverse by_time {
    invariant every effect, contacts in by_effect {
      is_lead(effect.territory, effect.gains, contacts, unconfirmed, standings)
    }

    invariant every done in by_time[at..] {
      if standings.any(standing => would_advance(standing, done)) {
        any effect, contacts in by_effect {
          effect.territory == done.territory and contacts.has(done.contact)
        }
      }
    }

    gains = gains_of(placed, standings)
    if gains.is_empty() { continue }
    effect = Effect { territory: placed.territory, gains, advanced: advanced_by(placed, standings) }
    by_effect.get_or_insert(effect, []).push(placed.contact)
  }

  found = by_effect.map((effect, contacts) => Lead {
    territory: effect.territory,
    gains: effect.gains,
    contacts,
  })

  found.sorted_by(lead => {
    earned = lead.gains.count(each => each.earns_award)
    categories = lead.gains.sum(each => each.categories.size)
    (-lead.gains.size, -earned, -categories, lead.territory[..])
  })
}

// More awards advanced come first, then more earned, then more categories, and then the name.
pub spec fn may_precede(a: Lead, b: Lead) -> Bool {
  if a.gains.size != b.gains.size { return a.gains.size > b.gains.size }
  if awards_earned(a) != awards_earned(b) { return awards_earned(a) > awards_earned(b) }
  if categories_filled(a) != categories_filled(b) {
    return categories_filled(a) > categories_filled(b)
  }

  a.territory <= b.territory
}

spec fn awards_earned(lead: Lead) -> Int { lead.gains.count(each => each.earns_award) }

spec fn categories_filled(lead: Lead) -> Int { lead.gains.sum(each => each.categories.size) }

// The leads have just the contacts that would advance an award, each with what it would gain.
pub spec fn are_right_for(leads: [Lead], unconfirmed: [Placed], standings: [Standing]) -> Bool {
  (every lead in leads {
    is_lead(lead.territory, lead.gains, lead.contacts, unconfirmed, standings)
  })
    and every placed in unconfirmed {
      if standings.any(standing => would_advance(standing, placed)) {
        any lead in leads {
          lead.territory == placed.territory and lead.contacts.has(placed.contact)
        }
      }
    }
}

spec fn is_lead(
  territory: Territory,
  gains: [Gain],
  contacts: [Record],
  unconfirmed: [Placed],
  standings: [Standing],
) -> Bool {
  gains.size > 0 and contacts.size > 0 and every contact in contacts {
    unconfirmed.has(Placed { contact, territory })
      and are_gains(gains, Placed { contact, territory }, standings)
  }
}

spec fn are_gains(gains: [Gain], placed: Placed, standings: [Standing]) -> Bool {
  opaque
  advanced = standings.filter(standing => would_advance(standing, placed))
  gains.size == advanced.size and every at, each in gains { is_gain(each, advanced[at], placed) }
}

spec fn is_gain(found: Gain, standing: Standing, placed: Placed) -> Bool {
  found.award == standing.award.name
    and found.categories
      == standing.progress
        .filter(each => would_fill(standing, each, placed))
        .map(each => each.category.name)
    and found.earns_award == every each in standing.progress {
      each.credits.size + Int(would_fill(standing, each, placed)) >= each.category.needed
    }
}

spec fn would_advance(standing: Standing, placed: Placed) -> Bool {
  any each in standing.progress { would_fill(standing, each, placed) }
}

// A category that's still short would get a new place.
spec fn would_fill(standing: Standing, progress: Progress, placed: Placed) -> Bool {
  progress.credits.size < progress.category.needed
    and not progress.credits.has(placed.territory)
    and awards.meets_conditions(placed, standing.award, progress.category)
}

fn gains_of(placed: Placed, standings: [Standing]) -> List<Gain> {
  claim are_gains(result, placed, standings)
  claim result.is_empty() == not standings.any(standing => would_advance(standing, placed))

  var gains = List<Gain>()
  for standing in standings {
    if gain(standing, placed) is some(found) { gains.push(found) }
  }

  gains
}

// Whether it advances each category of each award, in order.
fn advanced_by(placed: Placed, standings: [Standing]) -> List<Bool> {
  var advanced = List<Bool>()
  for standing in standings {
    for progress in standing.progress { advanced.push(advances(standing, progress, placed)) }
  }

  advanced
}

fn gain(standing: Standing, placed: Placed) -> Gain? {
  // An award advances when a category that's still short would get a new place.
  claim (result is not none) == any each in standing.progress {
    each.credits.size < each.category.needed
      and not each.credits.has(placed.territory)
      and awards.meets_conditions(placed, standing.award, each.category)
  }

  // Nobody is sent after a confirmation for an award that she already has.
  claim if standing.is_earned() { result is none }

  claim if result is some(found) { is_gain(found, standing, placed) }

  categories = standing.progress.filter_map(each => if advances(standing, each, placed) {
    copy each.category.name
  } else {
    none
  })

  if categories.is_empty() { return none }

  earns_award = standing.progress.all(each => {
    each.is_complete()
      or (advances(standing, each, placed) and each.credits.size + 1 == each.category.needed)
  })

  Gain { award: standing.award.name, categories, earns_award }
}

fn advances(standing: Standing, progress: Progress, placed: Placed) -> Bool {
  claim result == would_fill(standing, progress, placed)

  not progress.is_complete()
    and not progress.credits.has(placed.territory)
    and standing.award.accepts(progress.category, placed)
}
