// Finds the unconfirmed contacts whose confirmations are most worth asking for.
import ./awards { Placed, Progress, Standing }
import ./places { Kind, Place }
import ./records { Record }

part proofs/leads

// Contacts that would all bring the same credits, so that one confirmation among them is enough.
pub data Lead {
  places: List<Place>,     // Just those that would advance an award, in the order of their kinds.
  gains: List<Gain>,       // One for each award that would advance.
  contacts: List<Record>,  // The latest comes first, as its station is the easiest to reach.
}

// As in Hawaii + HI + Zone 31.
pub fn Lead.title(self) -> Text { @places.join(" + ") }

pub data Gain { award: Text, categories: List<Text>, earns_award: Bool }

// Each lead is judged as if it were the only one to be confirmed.
pub fn rank(unconfirmed: [Placed], standings: [Standing]) -> List<Lead> {
  claim every at in 1..result.size { may_precede(result[at - 1], result[at]) }
  claim are_right_for(result, unconfirmed, standings)

  found = by_effect(unconfirmed, standings).map((effect, contacts) => {
    Lead { places: effect.places, gains: gains_of(effect.advanced, standings), contacts }
  })

  found.sorted_by(lead => {
    earned = lead.gains.count(each => each.earns_award)
    categories = lead.gains.sum(each => each.categories.size)
    (-lead.gains.size, -earned, -categories, lead.title())
  })
}

// What confirming a contact would do. All that a lead says is read from this.
data Effect { places: List<Place>, advanced: List<Position> }

// A category of an award. Names may repeat, so both are given by where they stand in their lists.
data Position { award: Size, category: Size }

// Groups the contacts that would advance an award, latest first.
fn by_effect(unconfirmed: [Placed], standings: [Standing]) -> Map<Effect, List<Record>> {
  claim are_grouped(result, unconfirmed, standings) and has_leads_of(result, unconfirmed, standings)

  var groups = Map<Effect, List<Record>>()
  by_time = unconfirmed.sorted_by(each => each.contact.at)
  for at, placed in reverse by_time {
    invariant has_leads_of(groups, by_time[at..], standings)

    effect = effect_of(placed, standings)
    if not effect.advanced.is_empty() { groups.get_or_insert(effect, []).push(placed.contact) }
  }

  groups
}

fn effect_of(placed: Placed, standings: [Standing]) -> Effect {
  claim are_new(result.places, placed, standings)
  claim are_advanced(result.advanced, placed, standings)
  claim result.advanced.is_empty() == not standings.any(standing => would_advance(standing, placed))

  advanced = advanced_by(placed, standings)
  brought = Kind.all.filter_map(kind => place_brought(placed, kind, advanced, standings))
  Effect { places: brought, advanced }
}

fn place_brought(
  placed: Placed,
  kind: Kind,
  advanced: [Position],
  standings: [Standing],
) -> Place? {
  proved require are_advanced(advanced, placed, standings)
  claim result == new_place(placed, kind, standings)

  is_new = advanced.any(each => standings[each.award].award.counts == kind)
  if is_new { placed.brings(kind) } else { none }
}

fn advanced_by(placed: Placed, standings: [Standing]) -> List<Position> {
  claim are_advanced(result, placed, standings)
  claim result.is_empty() == not standings.any(standing => would_advance(standing, placed))

  // Nobody is sent after a confirmation for an award that she already has.
  claim every each in result { not standings[each.award].is_earned() }

  var advanced = List<Position>()
  for award, standing in standings {
    invariant are_advanced(advanced, placed, standings[..award])

    for category, progress in standing.progress {
      invariant every done, other in standings[..award] {
        are_filled(of_award(advanced, done), other.progress, other, placed)
      }

      invariant are_filled(
        of_award(advanced, award),
        standing.progress[..category],
        standing,
        placed,
      )

      if advances(standing, progress, placed) { advanced.push(Position { award, category }) }
    }
  }

  advanced
}

pub fn advances(standing: Standing, progress: Progress, placed: Placed) -> Bool {
  claim result == would_fill(standing, progress, placed)

  not progress.is_complete()
    and placed.brings(standing.award.counts) is some(place)
    and not progress.credits.has(place)
    and (standing.award.places is none or progress.missing.has(place))
    and standing.award.accepts(progress.category, placed)
}

fn gains_of(advanced: [Position], standings: [Standing]) -> List<Gain> {
  claim every placed: Placed {
    if are_advanced(advanced, placed, standings) {
      are_gains(result, placed, standings)
        and result.is_empty() == not standings.any(standing => would_advance(standing, placed))
    }
  }

  by_award = advanced.group_by(each => each.award)
  var gains = List<Gain>()
  for award, standing in standings {
    invariant every placed: Placed {
      if are_advanced(advanced, placed, standings) { are_gains(gains, placed, standings[..award]) }
    }

    if by_award.get(award) is some(filled) { gains.push(gain(standing, filled)) }
  }

  gains
}

fn gain(standing: Standing, filled: [Position]) -> Gain {
  claim every placed: Placed {
    if are_filled(filled, standing.progress, standing, placed) { is_gain(result, standing, placed) }
  }

  categories = filled.map(each => copy standing.progress[each.category].category.name)
  var earns_award = true
  for at, progress in standing.progress {
    is_one_short = progress.credits.size + 1 == progress.category.needed
    earns_award = earns_award
      and (progress.is_complete() or (is_one_short and filled.any(each => each.category == at)))
  }

  Gain { award: standing.award.name, categories, earns_award }
}

// What the claims mean

// More awards advanced come first, then more earned, then more categories, and then the title.
pub spec fn may_precede(a: Lead, b: Lead) -> Bool {
  if a.gains.size != b.gains.size { return a.gains.size > b.gains.size }
  if awards_earned(a) != awards_earned(b) { return awards_earned(a) > awards_earned(b) }
  if categories_filled(a) != categories_filled(b) {
    return categories_filled(a) > categories_filled(b)
  }

  a.title() <= b.title()
}

spec fn awards_earned(lead: Lead) -> Int { lead.gains.count(each => each.earns_award) }

spec fn categories_filled(lead: Lead) -> Int { lead.gains.sum(each => each.categories.size) }

// The leads have just the contacts that would advance an award, each with what it would gain.
pub spec fn are_right_for(leads: [Lead], unconfirmed: [Placed], standings: [Standing]) -> Bool {
  (every lead in leads {
    is_lead(lead.places, lead.gains, lead.contacts, unconfirmed, standings)
  })
    and every placed in unconfirmed {
      if standings.any(standing => would_advance(standing, placed)) {
        any lead in leads {
          are_new(lead.places, placed, standings) and lead.contacts.has(placed.contact)
        }
      }
    }
}

spec fn is_lead(
  brought: [Place],
  gains: [Gain],
  contacts: [Record],
  unconfirmed: [Placed],
  standings: [Standing],
) -> Bool {
  gains.size > 0 and contacts.size > 0 and every contact in contacts {
    any placed in unconfirmed {
      placed.contact == contact
        and are_new(brought, placed, standings)
        and are_gains(gains, placed, standings)
    }
  }
}

spec fn are_new(brought: [Place], placed: Placed, standings: [Standing]) -> Bool {
  brought == Kind.all.filter_map(kind => new_place(placed, kind, standings))
}

// The contact's place of this kind, if it would advance an award.
pub spec fn new_place(placed: Placed, kind: Kind, standings: [Standing]) -> Place? {
  if any standing in standings {
    standing.award.counts == kind and would_advance(standing, placed)
  } {
    placed.brings(kind)
  } else {
    none
  }
}

spec fn are_gains(gains: [Gain], placed: Placed, standings: [Standing]) -> Bool {
  opaque
  advanced = standings.filter(standing => would_advance(standing, placed))
  gains.size == advanced.size and every at, each in gains { is_gain(each, advanced[at], placed) }
}

spec fn is_gain(found: Gain, standing: Standing, placed: Placed) -> Bool {
  found.award == standing.award.name
    and found.categories
      == standing.progress
        .filter(each => would_fill(standing, each, placed))
        .map(each => each.category.name)
    and found.earns_award == every each in standing.progress {
      each.credits.size + Int(would_fill(standing, each, placed)) >= each.category.needed
    }
}

spec fn would_advance(standing: Standing, placed: Placed) -> Bool {
  any each in standing.progress { would_fill(standing, each, placed) }
}

// A category that's still short would get a new place.
spec fn would_fill(standing: Standing, progress: Progress, placed: Placed) -> Bool {
  progress.credits.size < progress.category.needed
    and placed.brings(standing.award.counts) is some(place)
    and not progress.credits.has(place)
    and (standing.award.places is none or progress.missing.has(place))
    and awards.meets_conditions(placed, standing.award, progress.category)
}
