// The library's entry point: from an operator's records to her awards.
import time
import ./awards { Award, Placed, Standing }
import ./leads { Lead }
import ./near_matches { NearMatch }
import ./pairing { Pairing, Tolerance }
import ./records { Record }
import ./territories { Atlas, Finding, Territory }

pub data Assessment {
  pairing: Pairing,
  standings: List<Standing>,  // One for each award, in the order that they were given.
  near_matches: List<NearMatch>,
  leads: List<Lead>,         // Those that would advance the most awards come first.
  unplaced: List<Unplaced>,  // The contacts that have no territory, in the log's order.
}

pub data Unplaced { contact: Record, finding: Finding }

// An award names a territory that no table has. It's most likely misspelled, and then its contacts
// would go uncredited without a word.
pub data UnknownTerritory { award: Text, territory: Text }

UnknownTerritory is Shown {
  fn text(self) -> LogLine {
    "the award {@award} names {@territory}, which no table lists"
  }
}

pub fn assess(
  log: [Record],
  confirmations: [Record],
  atlas: Atlas,
  offered: [Award],
  tolerance: Tolerance = pairing.default_tolerance,
) -> Assessment {
  claim if succeeds {
    result.pairing == pairing.pair_up(log, confirmations, tolerance)
      and result.standings.size == offered.size
      and every at, standing in result.standings {
        standing.award == offered[at]
          and awards.is_right_for(standing, place_confirmed(atlas, result.pairing))
      }
  }

  // Every credit can be shown to an award's sponsor: it has a contact in the log, a confirmation
  // that agrees, and that territory on the day of the contact.
  claim if succeeds {
    every standing in result.standings {
      every each in standing.progress {
        every territory, contact in each.credits {
          log.has(contact)
            and confirmations.any(confirmation => pairing.agrees(contact, confirmation, tolerance))
            and atlas.locate(contact.call, time.date(contact.at)).territory() == territory
        }
      }
    }
  }

  for award in offered { check_territories(award, atlas) }

  paired = pairing.pair_up(log, confirmations, tolerance)
  confirmed = place_confirmed(atlas, paired)
  standings = offered.map(award => award.standing(confirmed))
  unconfirmed = paired.unconfirmed.filter_map(contact => place(atlas, contact))
  Assessment {
    pairing: paired,
    standings,
    near_matches: near_matches.find(paired, tolerance),
    leads: leads.rank(unconfirmed, standings),
    unplaced: find_unplaced(atlas, log),
  }
}

fn check_territories(award: Award, atlas: Atlas) {
  for territory in award.territories else return {
    if not atlas.lists(territory) { fail UnknownTerritory { award: award.name, territory } }
  }
}

// It's the contact's own date that counts, even if its confirmation is dated a day later.
fn place(atlas: Atlas, contact: Record) -> Placed? {
  Placed { contact, territory: try atlas.locate(contact.call, contact.date()).territory() }
}

fn place_confirmed(atlas: Atlas, paired: Pairing) -> List<Placed> {
  claim every placed in result {
    paired.pairs.any(pair => pair.contact == placed.contact)
      and atlas.locate(placed.contact.call, time.date(placed.contact.at)).territory()
        == placed.territory
  }

  claim every pair in paired.pairs {
    if atlas.locate(pair.contact.call, time.date(pair.contact.at)).territory() is some(territory) {
      result.any(placed => placed.contact == pair.contact and placed.territory == territory)
    }
  }

  paired.pairs.filter_map(pair => place(atlas, pair.contact))
}

fn find_unplaced(atlas: Atlas, log: [Record]) -> List<Unplaced> {
  log.filter_map(contact => {
    finding = atlas.locate(contact.call, contact.date())
    if finding.territory() is none { Unplaced { contact, finding } } else { none }
  })
}
