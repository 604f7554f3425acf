// Why the credits follow from the pairs.
part of assessment

spec fn are_located(confirmed: [Placed], atlas: Atlas, paired: Pairing) -> Bool {
  confirmed.size == paired.pairs.size and every at, pair in paired.pairs {
    confirmed[at].contact == pair.contact
      and confirmed[at].places == pair.confirmation.places
      and confirmed[at].territory
        == atlas.locate(pair.contact.call, time.date(pair.contact.at)).territory()
  }
}

proof fn credits_are_backed(
  standing: Standing,
  confirmed: [Placed],
  log: [Record],
  confirmations: [Record],
  atlas: Atlas,
  paired: Pairing,
  tolerance: Tolerance,
) {
  require awards.is_right_for(standing, confirmed), are_located(confirmed, atlas, paired)
  require every pair in paired.pairs {
    log.has(pair.contact)
      and pairing.is_merged(pair.confirmation, confirmations)
      and pairing.agrees(pair.contact, pair.confirmation, tolerance)
  }

  claim are_backed(standing, log, confirmations, atlas, paired, tolerance)

  kind = standing.award.counts
  prove every at, placed in confirmed {
    log.has(placed.contact)
      and confirmations.any(confirmation => pairing.agrees(placed.contact, confirmation, tolerance))
      and if kind is not :territories and placed.brings(kind) is some(place) {
        is_given(place, kind, placed.contact, paired, confirmations)
      }
  } by {
    was_supplied(paired.pairs[at].confirmation, kind, confirmations)
  }
}

proof fn was_supplied(merged: Record, kind: Kind, confirmations: [Record]) {
  require pairing.is_merged(merged, confirmations)
  claim any supplied in confirmations {
    supplied.repeats(merged)
      and (merged.places.get(kind) is none or supplied.places.get(kind) == merged.places.get(kind))
  }

  copies = confirmations.filter(record => record.repeats(merged))
  places.some_record_gives(merged.places, kind, copies.map(record => record.places))
}

proof fn territory_is_credited(
  contact: Record,
  territory: Territory,
  standings: [Standing],
  confirmed: [Placed],
  atlas: Atlas,
  paired: Pairing,
) {
  require every standing in standings { awards.is_right_for(standing, confirmed) }
  require are_located(confirmed, atlas, paired),
    paired.pairs.any(pair => pair.contact.repeats(contact))
  require atlas.locate(contact.call, time.date(contact.at)).territory() == territory
  claim is_credited(contact, territory, standings)

  if paired.pairs.find_where(pair => pair.contact.repeats(contact)) is some(at) {
    prove confirmed[at].brings(:territories) == territory
  }
}
