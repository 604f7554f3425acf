// Why a contact's effect is enough to tell what it would gain.
part of leads

// Each group has contacts, and they all have its effect.
spec fn are_grouped(
  groups: Map<Effect, List<Record>>,
  unconfirmed: [Placed],
  standings: [Standing],
) -> Bool {
  every effect, contacts in groups {
    contacts.size > 0 and every contact in contacts {
      any placed in unconfirmed {
        placed.contact == contact
          and standings.any(standing => would_advance(standing, placed))
          and are_new(effect.places, placed, standings)
          and are_advanced(effect.advanced, placed, standings)
      }
    }
  }
}

// Each of these contacts that would advance an award is in a group with its places.
spec fn has_leads_of(
  groups: Map<Effect, List<Record>>,
  unconfirmed: [Placed],
  standings: [Standing],
) -> Bool {
  every placed in unconfirmed {
    if standings.any(standing => would_advance(standing, placed)) {
      any effect, contacts in groups {
        are_new(effect.places, placed, standings) and contacts.has(placed.contact)
      }
    }
  }
}

// They're the positions of just the categories that the contact would advance.
spec fn are_advanced(advanced: [Position], placed: Placed, standings: [Standing]) -> Bool {
  opaque
  (every each in advanced { each.award < standings.size }) and every award, standing in standings {
    are_filled(of_award(advanced, award), standing.progress, standing, placed)
  }
}

spec fn of_award(advanced: [Position], award: Int) -> [Position] {
  advanced.filter(each => each.award == award)
}

// The same for some of one award's categories, whose positions are also in order.
spec fn are_filled(
  filled: [Position],
  some_of: [Progress],
  standing: Standing,
  placed: Placed,
) -> Bool {
  due = some_of.filter(each => would_fill(standing, each, placed))
  filled.size == due.size
    and (every at, each in filled {
      each.category < some_of.size and some_of[each.category].category.name == due[at].category.name
    })
    and every at, progress in some_of {
      filled.any(each => each.category == at) == would_fill(standing, progress, placed)
    }
}
