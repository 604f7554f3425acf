// Finds the unconfirmed contacts whose confirmations are most worth asking for.
import ./awards { Placed, Progress, Standing }
import ./places { Kind, Place }
import ./records { Record }

// Contacts that would all bring the same credits, so that one confirmation among them is enough.
pub data Lead {
  places: List<Place>,     // Just those that would advance an award, in the order of their kinds.
  gains: List<Gain>,       // One for each award that would advance.
  contacts: List<Record>,  // The latest comes first, as its station is the easiest to reach.
}

// As in Hawaii + HI + Zone 31.
pub fn Lead.title(self) -> Text { @places.join(" + ") }

pub data Gain { award: Text, categories: List<Text>, earns_award: Bool }

// What confirming a contact would do. Names may repeat, so each category that it would advance is
// given by its award's position and its own.
data Effect { places: List<Place>, advanced: List<(Size, Size)> }

// Each lead is judged as if it were the only one to be confirmed.
pub fn rank(unconfirmed: [Placed], standings: [Standing]) -> List<Lead> {
  claim every at in 1..result.size { result[at - 1].gains.size >= result[at].gains.size }
  claim every at in 1..result.size { may_precede(result[at - 1], result[at]) }
  claim are_right_for(result, unconfirmed, standings)

  var by_effect = Map<Effect, Lead>()
  by_time = unconfirmed.sorted_by(each => each.contact.at)
  for at, placed in reverse by_time {
    invariant every effect, lead in by_effect {
      lead.places == effect.places
        and is_lead(lead.places, lead.gains, lead.contacts, unconfirmed, standings)
        and any first in unconfirmed {
          are_advanced(effect.advanced, first, standings)
            and are_gains(lead.gains, first, standings)
        }
    }

    invariant every done in by_time[at..] {
      if standings.any(standing => would_advance(standing, done)) {
        any _, lead in by_effect {
          are_new(lead.places, done, standings) and lead.contacts.has(done.contact)
        }
      }
    }

    advanced = advanced_by(placed, standings)
    if advanced.is_empty() { continue }

    effect = Effect {
      places: Kind.all.filter_map(kind => new_place(placed, kind, standings)),
      advanced,
    }

    if edit by_effect.get(effect) is some(lead) {
      prove every first in unconfirmed {
        if are_advanced(effect.advanced, first, standings)
            and are_gains(lead.gains, first, standings) {
          are_gains(lead.gains, placed, standings)
        }
      } by {
        if are_advanced(effect.advanced, first, standings)
            and are_gains(lead.gains, first, standings) {
          same_gains(lead.gains, effect.advanced, first, placed, standings)
        }
      }

      lead.contacts.push(placed.contact)
    } else {
      by_effect[effect] = Lead {
        places: effect.places,
        gains: gains_of(placed, standings),
        contacts: [placed.contact],
      }
    }
  }

  found = by_effect.values()
  found.sorted_by(lead => {
    earned = lead.gains.count(each => each.earns_award)
    categories = lead.gains.sum(each => each.categories.size)
    (-lead.gains.size, -earned, -categories, lead.title())
  })
}

// More awards advanced come first, then more earned, then more categories, and then the title.
pub spec fn may_precede(a: Lead, b: Lead) -> Bool {
  if a.gains.size != b.gains.size { return a.gains.size > b.gains.size }
  if awards_earned(a) != awards_earned(b) { return awards_earned(a) > awards_earned(b) }
  if categories_filled(a) != categories_filled(b) {
    return categories_filled(a) > categories_filled(b)
  }

  a.title() <= b.title()
}

spec fn awards_earned(lead: Lead) -> Int { lead.gains.count(each => each.earns_award) }

spec fn categories_filled(lead: Lead) -> Int { lead.gains.sum(each => each.categories.size) }

// The leads have just the contacts that would advance an award, each with what it would gain.
pub spec fn are_right_for(leads: [Lead], unconfirmed: [Placed], standings: [Standing]) -> Bool {
  (every lead in leads {
    is_lead(lead.places, lead.gains, lead.contacts, unconfirmed, standings)
  })
    and every placed in unconfirmed {
      if standings.any(standing => would_advance(standing, placed)) {
        any lead in leads {
          are_new(lead.places, placed, standings) and lead.contacts.has(placed.contact)
        }
      }
    }
}

spec fn is_lead(
  brought: [Place],
  gains: [Gain],
  contacts: [Record],
  unconfirmed: [Placed],
  standings: [Standing],
) -> Bool {
  gains.size > 0 and contacts.size > 0 and every contact in contacts {
    any placed in unconfirmed {
      placed.contact == contact
        and are_new(brought, placed, standings)
        and are_gains(gains, placed, standings)
    }
  }
}

spec fn are_new(brought: [Place], placed: Placed, standings: [Standing]) -> Bool {
  brought == Kind.all.filter_map(kind => new_place(placed, kind, standings))
}

// The contact's place of this kind, if it would advance an award.
pub fn new_place(placed: Placed, kind: Kind, standings: [Standing]) -> Place? {
  claim result
    == if any standing in standings {
      standing.award.counts == kind and would_advance(standing, placed)
    } {
      placed.brings(kind)
    } else {
      none
    }

  is_new = standings.any(standing => {
    standing.award.counts == kind
      and standing.progress.any(each => advances(standing, each, placed))
  })

  if is_new { placed.brings(kind) } else { none }
}

spec fn are_gains(gains: [Gain], placed: Placed, standings: [Standing]) -> Bool {
  opaque
  advanced = standings.filter(standing => would_advance(standing, placed))
  gains.size == advanced.size and every at, each in gains { is_gain(each, advanced[at], placed) }
}

spec fn is_gain(found: Gain, standing: Standing, placed: Placed) -> Bool {
  found.award == standing.award.name
    and found.categories
      == standing.progress
        .filter(each => would_fill(standing, each, placed))
        .map(each => each.category.name)
    and found.earns_award == every each in standing.progress {
      each.credits.size + Int(would_fill(standing, each, placed)) >= each.category.needed
    }
}

spec fn would_advance(standing: Standing, placed: Placed) -> Bool {
  any each in standing.progress { would_fill(standing, each, placed) }
}

// A category that's still short would get a new place.
spec fn would_fill(standing: Standing, progress: Progress, placed: Placed) -> Bool {
  progress.credits.size < progress.category.needed
    and placed.brings(standing.award.counts) is some(place)
    and not progress.credits.has(place)
    and (standing.award.places is none or progress.missing.has(place))
    and awards.meets_conditions(placed, standing.award, progress.category)
}

fn gains_of(placed: Placed, standings: [Standing]) -> List<Gain> {
  claim are_gains(result, placed, standings)
  claim result.is_empty() == not standings.any(standing => would_advance(standing, placed))

  var gains = List<Gain>()
  for standing in standings {
    if gain(standing, placed) is some(found) { gains.push(found) }
  }

  gains
}

fn advanced_by(placed: Placed, standings: [Standing]) -> List<(Size, Size)> {
  claim are_advanced(result, placed, standings)
  claim result.is_empty() == not standings.any(standing => would_advance(standing, placed))

  var advanced = List<(Size, Size)>()
  for award, standing in standings {
    // The list is right for the awards so far.
    invariant are_advanced(advanced, placed, standings[..award])
      and advanced.all(each => each.0 < award)

    for category, progress in standing.progress {
      invariant advanced.all(each => each.0 < award or (each.0 == award and each.1 < category))

      if advances(standing, progress, placed) { advanced.push((award, category)) }
    }
  }

  advanced
}

spec fn are_advanced(advanced: [(Size, Size)], placed: Placed, standings: [Standing]) -> Bool {
  every award, standing in standings {
    every category, progress in standing.progress {
      advanced.any(each => each.0 == award and each.1 == category)
        == would_fill(standing, progress, placed)
    }
  }
}

// Two contacts that advance the same categories have the same gains.
proof fn same_gains(
  gains: [Gain],
  advanced: [(Size, Size)],
  a: Placed,
  b: Placed,
  standings: [Standing],
) {
  require are_advanced(advanced, a, standings), are_advanced(advanced, b, standings)
  require are_gains(gains, a, standings)
  claim are_gains(gains, b, standings)

  prove every standing in standings {
    every progress in standing.progress {
      would_fill(standing, progress, a) == would_fill(standing, progress, b)
    }
  }

  // So they advance the same awards.
  filter_same(
    standings,
    standing => would_advance(standing, a),
    standing => would_advance(standing, b),
  )

  advancing = standings.filter(standing => would_advance(standing, a))
  prove every at, each in gains { is_gain(each, advancing[at], b) } by {
    same_gain(each, advancing[at], a, b)
  }
}

proof fn same_gain(found: Gain, standing: Standing, a: Placed, b: Placed) {
  require is_gain(found, standing, a)
  require every each in standing.progress {
    would_fill(standing, each, a) == would_fill(standing, each, b)
  }

  claim is_gain(found, standing, b)

  prove identical(
    standing.progress.filter(each => would_fill(standing, each, a)),
    standing.progress.filter(each => would_fill(standing, each, b)),
  )
}

fn gain(standing: Standing, placed: Placed) -> Gain? {
  // An award advances when a category that's still short would get a new place.
  claim (result is not none) == any each in standing.progress {
    each.credits.size < each.category.needed
      and placed.brings(standing.award.counts) is some(place)
      and not each.credits.has(place)
      and (standing.award.places is none or each.missing.has(place))
      and awards.meets_conditions(placed, standing.award, each.category)
  }

  // Nobody is sent after a confirmation for an award that she already has.
  claim if standing.is_earned() { result is none }

  claim if result is some(found) { is_gain(found, standing, placed) }

  categories = standing.progress.filter_map(each => if advances(standing, each, placed) {
    copy each.category.name
  } else {
    none
  })

  if categories.is_empty() { return none }

  earns_award = standing.progress.all(each => {
    each.is_complete()
      or (advances(standing, each, placed) and each.credits.size + 1 == each.category.needed)
  })

  Gain { award: standing.award.name, categories, earns_award }
}

fn advances(standing: Standing, progress: Progress, placed: Placed) -> Bool {
  claim result == would_fill(standing, progress, placed)

  not progress.is_complete()
    and placed.brings(standing.award.counts) is some(place)
    and not progress.credits.has(place)
    and (standing.award.places is none or progress.missing.has(place))
    and standing.award.accepts(progress.category, placed)
}
