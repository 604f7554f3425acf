// Finds the confirmations that are worth having corrected, as they lack a place that the log has.
import ./awards { Placed, Standing }
import ./leads
import ./places { Kind, Place }
import ./records { Record }

pub data Correction {
  contact: Record,
  kind: Kind,
  logged: Place,
  given: Place?,  // What the confirmation gives instead.
}

// Each of `confirmed` has its confirmation's places. The answer is in order of time, as near
// matches are, and then of kind.
pub fn find(confirmed: [Placed], standings: [Standing]) -> List<Correction> {
  claim are_right_for(result, confirmed, standings)

  var found = List<Correction>()
  for at, placed in confirmed {
    // The list is right for the contacts so far.
    invariant are_right_for(found, confirmed[..at], standings)

    for done, kind in Kind.all {
      invariant every each: Correction {
        found.has(each)
          == ((any other in confirmed[..at] { is_due(each, other, standings) })
            or (Int(each.kind) < done and is_due(each, placed, standings)))
      }

      if correction(placed, kind, standings) is some(each) { found.push(each) }
    }
  }

  found.sorted_by(each => (each.contact.at, each.contact.sort_key(), Int(each.kind)))
}

// They're just the places in the log that the confirmation doesn't give, and that would be leads.
pub spec fn are_right_for(found: [Correction], confirmed: [Placed], standings: [Standing]) -> Bool {
  every each: Correction {
    found.has(each) == any placed in confirmed { is_due(each, placed, standings) }
  }
}

spec fn is_due(each: Correction, placed: Placed, standings: [Standing]) -> Bool {
  opaque
  each.contact == placed.contact
    and placed.contact.places.get(each.kind) == each.logged
    and placed.places.get(each.kind) == each.given
    and each.given != each.logged
    and leads.new_place(Placed { ..placed, places: placed.contact.places }, each.kind, standings)
      is not none
}

fn correction(placed: Placed, kind: Kind, standings: [Standing]) -> Correction? {
  claim every each: Correction {
    (result == each) == (each.kind == kind and is_due(each, placed, standings))
  }

  logged = try placed.contact.places.get(kind)
  given = placed.places.get(kind)
  as_logged = Placed { ..placed, places: placed.contact.places }
  if given == logged or not would_be_lead(as_logged, kind, standings) { return none }
  Correction { contact: placed.contact, kind, logged, given }
}

// One category that would advance is enough here, so this stops at the first.
fn would_be_lead(placed: Placed, kind: Kind, standings: [Standing]) -> Bool {
  claim result == (leads.new_place(placed, kind, standings) is not none)

  standings.any(standing => {
    standing.award.counts == kind
      and standing.progress.any(each => leads.advances(standing, each, placed))
  })
}
