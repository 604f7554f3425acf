// The library's entry point: from an operator's records to her awards.
import time
import ./awards { Award, Placed, Standing }
import ./corrections { Correction }
import ./leads { Lead }
import ./near_matches { NearMatch }
import ./pairing { Pairing, Tolerance }
import ./places { Kind, Place, Places }
import ./records { Record }
import ./territories { Atlas, Finding, Territory }

part proofs/assessment

pub data Assessment {
  pairing: Pairing,
  standings: List<Standing>,  // One for each award, in the order that they were given.
  near_matches: List<NearMatch>,
  corrections: List<Correction>,
  leads: List<Lead>,         // Those that would advance the most awards come first.
  unplaced: List<Unplaced>,  // The contacts that have no territory, in the log's order.
}

pub data Unplaced { contact: Record, finding: Finding }

// An award names a territory that no table has. It's most likely misspelled, and then its contacts
// would go uncredited without a word.
pub data UnknownTerritory { award: Text, territory: Text }

UnknownTerritory is Shown {
  fn text(self) -> LogLine {
    "the award {@award} names {@territory}, which no table lists"
  }
}

pub fn assess(
  log: [Record],
  confirmations: [Record],
  atlas: Atlas,
  offered: [Award],
  tolerance: Tolerance = pairing.default_tolerance,
) -> Assessment {
  claim if succeeds {
    result.pairing == pairing.pair_up(log, confirmations, tolerance)
      and result.standings.size == offered.size
      and every at, standing in result.standings {
        standing.award == offered[at]
          and awards.is_right_for(standing, place_confirmed(atlas, result.pairing))
      }
  }

  // Every credit can be shown to an award's sponsor.
  claim if succeeds {
    every standing in result.standings {
      are_backed(standing, log, confirmations, atlas, result.pairing, tolerance)
    }
  }

  // A contact whose confirmation could validate no other earns its territory, in every category
  // that counts territories and whose conditions it meets.
  claim if succeeds {
    every contact in log {
      if pairing.has_own_confirmation(contact, log, confirmations, tolerance)
          and atlas.locate(contact.call, time.date(contact.at)).territory() is some(territory) {
        is_credited(contact, territory, result.standings)
      }
    }
  }

  // The rest of the answer is for the same pairing and standings, and the operator's tolerance.
  claim if succeeds {
    near_matches.are_right_for(result.near_matches, result.pairing, atlas, tolerance)
  }

  claim if succeeds {
    result.corrections == corrections.find(place_confirmed(atlas, result.pairing), result.standings)
  }

  claim if succeeds {
    result.leads == leads.rank(place_unconfirmed(atlas, result.pairing), result.standings)
  }

  claim if succeeds { result.unplaced == find_unplaced(atlas, log) }

  // Nothing is refused but an award that names an unlisted territory.
  claim fails == any award in offered {
    award.territories is some(named) and any territory in named { not atlas.lists(territory) }
  }

  for award in offered { check_territories(award, atlas) }

  paired = pairing.pair_up(log, confirmations, tolerance)
  confirmed = place_confirmed(atlas, paired)
  standings = offered.map(award => award.standing(confirmed))
  prove every standing in standings {
    are_backed(standing, log, confirmations, atlas, paired, tolerance)
  } by {
    credits_are_backed(standing, confirmed, log, confirmations, atlas, paired, tolerance)
  }

  prove every contact in log {
    if paired.pairs.any(pair => pair.contact.repeats(contact))
        and atlas.locate(contact.call, time.date(contact.at)).territory() is some(territory) {
      is_credited(contact, territory, standings)
    }
  } by {
    if atlas.locate(contact.call, time.date(contact.at)).territory() is some(territory) {
      territory_is_credited(contact, territory, standings, confirmed, atlas, paired)
    }
  }

  Assessment {
    pairing: paired,
    standings,
    near_matches: near_matches.find(paired, atlas, tolerance),
    corrections: corrections.find(confirmed, standings),
    leads: leads.rank(place_unconfirmed(atlas, paired), standings),
    unplaced: find_unplaced(atlas, log),
  }
}

// Each credit has a contact in the log and a confirmation that agrees. A territory is the one on
// the day of the contact, and any other place is the confirmation's.
spec fn are_backed(
  standing: Standing,
  log: [Record],
  confirmations: [Record],
  atlas: Atlas,
  paired: Pairing,
  tolerance: Tolerance,
) -> Bool {
  every each in standing.progress {
    every place, contact in each.credits {
      log.has(contact)
        and confirmations.any(confirmation => pairing.agrees(contact, confirmation, tolerance))
        and if standing.award.counts is :territories {
          atlas.locate(contact.call, time.date(contact.at)).territory() == place
        } else {
          is_given(place, standing.award.counts, contact, paired, confirmations)
        }
    }
  }
}

// The confirmation that validates the contact gives the place, as one of its supplied copies does.
spec fn is_given(
  place: Place,
  kind: Kind,
  contact: Record,
  paired: Pairing,
  confirmations: [Record],
) -> Bool {
  any pair in paired.pairs {
    pair.contact == contact
      and pair.confirmation.places.get(kind) == place
      and any supplied in confirmations {
        supplied.repeats(pair.confirmation) and supplied.places.get(kind) == place
      }
  }
}

spec fn is_credited(contact: Record, territory: Territory, standings: [Standing]) -> Bool {
  every standing in standings {
    every each in standing.progress {
      if standing.award.counts is :territories
          and awards.meets_conditions(
            Placed { contact, territory },
            standing.award,
            each.category,
          ) {
        each.credits.has(territory)
      }
    }
  }
}

fn check_territories(award: Award, atlas: Atlas) {
  for territory in award.territories else return {
    if not atlas.lists(territory) { fail UnknownTerritory { award: award.name, territory } }
  }
}

// It's the contact's own date that counts, even if its confirmation is dated a day later.
fn locate(atlas: Atlas, contact: Record, given: Places) -> Placed {
  claim result == Placed {
    contact,
    territory: atlas.locate(contact.call, time.date(contact.at)).territory(),
    places: given,
  }

  territory = atlas.locate(contact.call, contact.date()).territory()
  Placed { contact, territory, places: given }
}

// The log's places are often guesses, so a confirmed contact has only its confirmation's.
fn place_confirmed(atlas: Atlas, paired: Pairing) -> List<Placed> {
  claim result.size == paired.pairs.size and every at, pair in paired.pairs {
    result[at] == locate(atlas, pair.contact, pair.confirmation.places)
  }

  paired.pairs.map(pair => locate(atlas, pair.contact, pair.confirmation.places))
}

fn place_unconfirmed(atlas: Atlas, paired: Pairing) -> List<Placed> {
  claim result.size == paired.unconfirmed.size and every at, contact in paired.unconfirmed {
    result[at] == locate(atlas, contact, contact.places)
  }

  paired.unconfirmed.map(contact => locate(atlas, contact, contact.places))
}

fn find_unplaced(atlas: Atlas, log: [Record]) -> List<Unplaced> {
  // They're just the contacts that have no territory on their own dates.
  claim every each in result {
    log.has(each.contact)
      and each.finding == atlas.locate(each.contact.call, time.date(each.contact.at))
      and each.finding.territory() is none
  }

  claim every contact in log {
    if atlas.locate(contact.call, time.date(contact.at)).territory() is none {
      result.any(each => each.contact == contact)
    }
  }

  log.filter_map(contact => {
    finding = atlas.locate(contact.call, contact.date())
    if finding.territory() is none { Unplaced { contact, finding } } else { none }
  })
}
