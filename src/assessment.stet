// The library's entry point: from an operator's records to her awards.
import time
import ./awards { Award, Placed, Standing }
import ./leads { Lead }
import ./near_matches { NearMatch }
import ./pairing { Pairing, Tolerance }
import ./records { Record }
import ./territories { Atlas, Finding, Territory }

pub data Assessment {
  pairing: Pairing,
  standings: List<Standing>,  // One for each award, in the order that they were given.
  near_matches: List<NearMatch>,
  leads: List<Lead>,         // Those that would advance the most awards come first.
  unplaced: List<Unplaced>,  // The contacts that have no territory, in the log's order.
}

pub data Unplaced { contact: Record, finding: Finding }

// An award names a territory that no table has. It's most likely misspelled, and then its contacts
// would go uncredited without a word.
pub data UnknownTerritory { award: Text, territory: Text }

UnknownTerritory is Shown {
  fn text(self) -> LogLine {
    "the award {@award} names {@territory}, which no table lists"
  }
}

pub fn assess(
  log: [Record],
  confirmations: [Record],
  atlas: Atlas,
  offered: [Award],
  tolerance: Tolerance = pairing.default_tolerance,
) -> Assessment {
  claim if succeeds {
    result.pairing == pairing.pair_up(log, confirmations, tolerance)
      and result.standings.size == offered.size
      and every at, standing in result.standings {
        standing.award == offered[at]
          and awards.is_right_for(standing, place_confirmed(atlas, result.pairing))
      }
  }

  // Every credit can be shown to an award's sponsor: it has a contact in the log, a confirmation
  // that agrees, and that territory on the day of the contact.
  claim if succeeds {
    every standing in result.standings {
      every each in standing.progress {
        every territory, contact in each.credits {
          log.has(contact)
            and confirmations.any(confirmation => pairing.agrees(contact, confirmation, tolerance))
            and atlas.locate(contact.call, time.date(contact.at)).territory() == territory
        }
      }
    }
  }

  // A contact whose confirmation could validate no other earns its place, in every category whose
  // conditions it meets.
  claim if succeeds {
    every contact in log {
      if pairing.has_own_confirmation(contact, log, confirmations, tolerance)
          and atlas.locate(contact.call, time.date(contact.at)).territory() is some(territory) {
        is_credited(Placed { contact, territory }, result.standings)
      }
    }
  }

  // The rest of the answer is for the same pairing and standings, and the operator's tolerance.
  claim if succeeds {
    near_matches.are_right_for(result.near_matches, result.pairing, tolerance)
  }

  claim if succeeds {
    result.leads == leads.rank(place_unconfirmed(atlas, result.pairing), result.standings)
  }

  claim if succeeds { result.unplaced == find_unplaced(atlas, log) }

  // Nothing is refused but an award that names an unlisted territory.
  claim fails == any award in offered {
    award.territories is some(named) and any territory in named { not atlas.lists(territory) }
  }

  for award in offered { check_territories(award, atlas) }

  paired = pairing.pair_up(log, confirmations, tolerance)
  confirmed = place_confirmed(atlas, paired)
  standings = offered.map(award => award.standing(confirmed))
  Assessment {
    pairing: paired,
    standings,
    near_matches: near_matches.find(paired, tolerance),
    leads: leads.rank(place_unconfirmed(atlas, paired), standings),
    unplaced: find_unplaced(atlas, log),
  }
}

spec fn is_credited(placed: Placed, standings: [Standing]) -> Bool {
  every standing in standings {
    every each in standing.progress {
      if awards.meets_conditions(placed, standing.award, each.category) {
        each.credits.has(placed.territory)
      }
    }
  }
}

fn check_territories(award: Award, atlas: Atlas) {
  for territory in award.territories else return {
    if not atlas.lists(territory) { fail UnknownTerritory { award: award.name, territory } }
  }
}

// It's the contact's own date that counts, even if its confirmation is dated a day later.
fn place(atlas: Atlas, contact: Record) -> Placed? {
  Placed { contact, territory: try atlas.locate(contact.call, contact.date()).territory() }
}

fn place_confirmed(atlas: Atlas, paired: Pairing) -> List<Placed> {
  claim every placed in result {
    paired.pairs.any(pair => pair.contact == placed.contact)
      and atlas.locate(placed.contact.call, time.date(placed.contact.at)).territory()
        == placed.territory
  }

  claim every pair in paired.pairs {
    if atlas.locate(pair.contact.call, time.date(pair.contact.at)).territory() is some(territory) {
      result.any(placed => placed.contact == pair.contact and placed.territory == territory)
    }
  }

  paired.pairs.filter_map(pair => place(atlas, pair.contact))
}

fn place_unconfirmed(atlas: Atlas, paired: Pairing) -> List<Placed> {
  claim every placed in result {
    paired.unconfirmed.has(placed.contact)
      and atlas.locate(placed.contact.call, time.date(placed.contact.at)).territory()
        == placed.territory
  }

  claim every contact in paired.unconfirmed {
    if atlas.locate(contact.call, time.date(contact.at)).territory() is some(territory) {
      result.has(Placed { contact, territory })
    }
  }

  paired.unconfirmed.filter_map(contact => place(atlas, contact))
}

fn find_unplaced(atlas: Atlas, log: [Record]) -> List<Unplaced> {
  // They're just the contacts that have no territory on their own dates.
  claim every each in result {
    log.has(each.contact)
      and each.finding == atlas.locate(each.contact.call, time.date(each.contact.at))
      and each.finding.territory() is none
  }

  claim every contact in log {
    if atlas.locate(contact.call, time.date(contact.at)).territory() is none {
      result.any(each => each.contact == contact)
    }
  }

  log.filter_map(contact => {
    finding = atlas.locate(contact.call, contact.date())
    if finding.territory() is none { Unplaced { contact, finding } } else { none }
  })
}
