// Why no pairing is better than the plan's. `optimum` is a slow recurrence. No pairing beats it
// (`none_is_better`), and each of the plan's steps does as well as it (`two_choices_are_enough`).
// A confirmation is called a card here, for short.
part of pairing

spec data Merit { pairs: Int, drift: Int }

spec fn Merit.is_at_most(self, other: Merit) -> Bool {
  @pairs < other.pairs or (@pairs == other.pairs and @drift >= other.drift)
}

spec fn Merit.plus(self, pairs: Int, drift: Int) -> Merit {
  Merit { pairs: @pairs + pairs, drift: @drift + drift }
}

spec fn merit_of(score: Score) -> Merit { Merit { pairs: score.pairs, drift: score.drift_micros } }

// The drift of pairing two lists in order.
spec fn run_drift(contacts: [Record], cards: [Record]) -> Int {
  if contacts.is_empty() or cards.is_empty() { return 0 }
  run_drift(contacts[..contacts.size - 1], cards[..cards.size - 1])
    + micros_apart(contacts[contacts.size - 1], cards[cards.size - 1])
}

spec fn precedes(a: Record, b: Record) -> Bool { a.sort_key() <= b.sort_key() }

spec fn is_in_order(records: [Record]) -> Bool {
  every later in 0..records.size {
    every earlier in 0..=later { precedes(records[earlier], records[later]) }
  }
}

// The best that the first `i` contacts and the first `j` confirmations can do. The last record of
// them all is either left out, or paired with the last one on the other side.
spec fn optimum(
  contacts: [Record],
  cards: [Record],
  i: Int,
  j: Int,
  tolerance: Tolerance,
) -> Merit {
  decreases i + j

  if not (0 < i <= contacts.size and 0 < j <= cards.size) { return Merit { pairs: 0, drift: 0 } }

  left_out = if precedes(contacts[i - 1], cards[j - 1]) {
    optimum(contacts, cards, i, j - 1, tolerance)
  } else {
    optimum(contacts, cards, i - 1, j, tolerance)
  }

  paired = optimum(contacts, cards, i - 1, j - 1, tolerance)
    .plus(1, micros_apart(contacts[i - 1], cards[j - 1]))
  if agrees(contacts[i - 1], cards[j - 1], tolerance) and left_out.is_at_most(paired) {
    paired
  } else {
    left_out
  }
}

// Whatever sorts between two records that agree has their call sign, band and mode.
proof fn between(low: Record, middle: Record, high: Record, tolerance: Tolerance) {
  require precedes(low, middle), precedes(middle, high)
  require agrees(low, high, tolerance) or agrees(high, low, tolerance)
  claim middle.repeats(Record { ..low, at: middle.at }) and low.at <= middle.at <= high.at
}

spec fn uses_only(
  pairs: [Pair],
  contacts: [Record],
  cards: [Record],
  tolerance: Tolerance,
) -> Bool {
  (every pair in pairs { agrees(pair.contact, pair.confirmation, tolerance) })
    and every record: Record {
      pairs.count(pair => pair.contact == record) <= contacts.count_of(record)
        and pairs.count(pair => pair.confirmation == record) <= cards.count_of(record)
    }
}

proof fn none_is_better(
  rival: [Pair],
  contacts: [Record],
  cards: [Record],
  i: Int,
  j: Int,
  tolerance: Tolerance,
) {
  require is_in_order(contacts), is_in_order(cards), 0 <= i <= contacts.size, 0 <= j <= cards.size
  require uses_only(rival, contacts[..i], cards[..j], tolerance)
  decreases i + j
  claim Merit { pairs: rival.size, drift: drift(rival) }.is_at_most(
    optimum(contacts, cards, i, j, tolerance)
  )

  prove every pair in rival {
    contacts[..i].has(pair.contact) and cards[..j].has(pair.confirmation)
  }

  if i == 0 or j == 0 { return }

  contact = contacts[i - 1]
  card = cards[j - 1]
  with_contact = rival.find_where(pair => pair.contact == contact)
  with_card = rival.find_where(pair => pair.confirmation == card)
  if precedes(contact, card) and with_card is none {
    none_is_better(rival, contacts, cards, i, j - 1, tolerance)
  } else if not precedes(contact, card) and with_contact is none {
    none_is_better(rival, contacts, cards, i - 1, j, tolerance)
  } else {
    // Pairing the two last records with each other loses nothing.
    prove every pair in rival {
      precedes(pair.contact, contact) and precedes(pair.confirmation, card)
    }

    rest = without_both(rival, contact, card)
    pairing_last_loses_nothing(rival, contact, card, tolerance)
    none_is_better(rest, contacts, cards, i - 1, j - 1, tolerance)
  }
}

// Takes a contact and a confirmation out, and pairs any two partners that they leave behind.
spec fn without_both(pairs: [Pair], contact: Record, card: Record) -> [Pair] {
  match (
    pairs.find_where(pair => pair.contact == contact),
    pairs.find_where(pair => pair.confirmation == card),
  ) {
    (some(p), some(q)) => pairs.with_item_at(q, Pair {
      contact: pairs[q].contact,
      confirmation: pairs[p].confirmation,
    }).without(p)
    (some(p), none) | (none, some(p)) => pairs.without(p)
    (none, none) => pairs
  }
}

proof fn pairing_last_loses_nothing(
  pairs: [Pair],
  contact: Record,
  card: Record,
  tolerance: Tolerance,
) {
  require every pair in pairs {
    agrees(pair.contact, pair.confirmation, tolerance)
      and precedes(pair.contact, contact)
      and precedes(pair.confirmation, card)
  }

  require any pair in pairs {
    if precedes(contact, card) { pair.confirmation == card } else { pair.contact == contact }
  }

  spec rest = without_both(pairs, contact, card)
  claim agrees(contact, card, tolerance)
  claim rest.size == pairs.size - 1 and drift(rest) + micros_apart(contact, card) <= drift(pairs)
  claim every pair in rest { agrees(pair.contact, pair.confirmation, tolerance) }
  claim every record: Record {
    rest.count(pair => pair.contact == record)
      <= max(pairs.count(pair => pair.contact == record) - Int(record == contact), 0)
  }

  claim every record: Record {
    rest.count(pair => pair.confirmation == record)
      <= max(pairs.count(pair => pair.confirmation == record) - Int(record == card), 0)
  }

  with_contact = pairs.find_where(pair => pair.contact == contact)
  with_card = pairs.find_where(pair => pair.confirmation == card)
  if precedes(contact, card) {
    if with_card is some(q) { between(pairs[q].contact, contact, card, tolerance) }
  } else if with_contact is some(p) {
    between(pairs[p].confirmation, card, contact, tolerance)
  }
}

// Whether merging the two lists passes through this point. In a tie the contact goes first.
spec fn is_cut(contacts: [Record], cards: [Record], i: Int, j: Int) -> Bool {
  0 <= i <= contacts.size
    and 0 <= j <= cards.size
    and (if i > 0 and j < cards.size { precedes(contacts[i - 1], cards[j]) })
    and (if j > 0 and i < contacts.size { not precedes(contacts[i], cards[j - 1]) })
}

// If the last record is worth pairing, so are all those back to the last cut with the same surplus.
proof fn one_run_is_enough(
  contacts: [Record],
  cards: [Record],
  i: Int,
  j: Int,
  run: Int,
  tolerance: Tolerance,
) {
  require is_in_order(contacts),
    is_in_order(cards),
    0 < i <= contacts.size,
    0 < j <= cards.size,
    run >= 1
  require every back in 1..run { not is_cut(contacts, cards, i - back, j - back) }
  decreases run

  spec found = optimum(contacts, cards, i, j, tolerance)
  spec left_out = if precedes(contacts[i - 1], cards[j - 1]) {
    optimum(contacts, cards, i, j - 1, tolerance)
  } else {
    optimum(contacts, cards, i - 1, j, tolerance)
  }

  claim found.is_at_most(left_out)
    or (run <= i
      and run <= j
      and (every at in i - run..i { agrees(contacts[at], cards[at - i + j], tolerance) })
      and found == optimum(contacts, cards, i - run, j - run, tolerance)
        .plus(run, run_drift(contacts[i - run..i], cards[j - run..j])))

  if run > 1 and agrees(contacts[i - 1], cards[j - 1], tolerance) {
    // With no cut here, another record lies between these two, and would be a closer partner.
    if precedes(contacts[i - 1], cards[j - 1]) {
      between(contacts[i - 1], cards[j - 2], cards[j - 1], tolerance)
    } else {
      between(cards[j - 1], contacts[i - 2], contacts[i - 1], tolerance)
    }

    if i > 1 and j > 1 {
      one_run_is_enough(contacts, cards, i - 1, j - 1, run - 1, tolerance)
    }
  }
}

// It has just these records, and its pairs agree.
spec fn is_made_of(
  paired: Pairing,
  contacts: [Record],
  confirmations: [Record],
  tolerance: Tolerance,
) -> Bool {
  (every pair in paired.pairs { agrees(pair.contact, pair.confirmation, tolerance) })
    and every record: Record {
      times_as_contact(paired, record) == contacts.count_of(record)
        and times_as_confirmation(paired, record) == confirmations.count_of(record)
    }
}

// Each step takes one more record than the one before it, and a run starts at an earlier step.
spec fn is_plan(
  steps: [Step],
  contacts: [Record],
  confirmations: [Record],
  tolerance: Tolerance,
) -> Bool {
  every at, step in steps {
    step.contacts + step.confirmations == at
      and run_agrees(step, contacts, confirmations, tolerance)
      and steps[at - 2 * step.run].contacts == step.contacts - step.run
      and merit_of(step.score)
        == if at == 0 {
          Merit { pairs: 0, drift: 0 }
        } else {
          merit_of(steps[at - max(2 * step.run, 1)].score).plus(
            step.run,
            run_drift(
              contacts[step.contacts - step.run..step.contacts],
              confirmations[step.confirmations - step.run..step.confirmations],
            ),
          )
        }
      and (if at > 0 { 0 <= step.contacts - steps[at - 1].contacts <= 1 })
  }
}

spec fn run_agrees(
  step: Step,
  contacts: [Record],
  confirmations: [Record],
  tolerance: Tolerance,
) -> Bool {
  step.run <= step.contacts <= contacts.size
    and step.run <= step.confirmations <= confirmations.size
    and every offset in 0..step.run {
      agrees(
        contacts[step.contacts - step.run + offset],
        confirmations[step.confirmations - step.run + offset],
        tolerance,
      )
    }
}

spec fn are_best(steps: [Step], contacts: [Record], cards: [Record], tolerance: Tolerance) -> Bool {
  every step in steps {
    is_cut(contacts, cards, step.contacts, step.confirmations)
      and optimum(contacts, cards, step.contacts, step.confirmations, tolerance)
        .is_at_most(merit_of(step.score))
  }
}

spec fn finds_last_steps(last_with_surplus: Map<Int, Int>, steps: [Step]) -> Bool {
  (every at, step in steps {
    last_with_surplus.get(step.contacts - step.confirmations) is some(last) and at <= last
  })
    and every surplus, last in last_with_surplus {
      0 <= last < steps.size and steps[last].contacts - steps[last].confirmations == surplus
    }
}

// The merge has only one cut of each length, so every cut is one of the steps.
proof fn cuts_are_steps(
  steps: [Step],
  contacts: [Record],
  cards: [Record],
  i: Int,
  j: Int,
  run: Int,
) {
  require is_in_order(contacts), is_in_order(cards), steps.size == i + j, run <= min(i, j) + 1
  require every at, step in steps {
    step.contacts + step.confirmations == at
      and is_cut(contacts, cards, step.contacts, step.confirmations)
      and (if at > i + j - 2 * run { step.contacts - step.confirmations != i - j })
  }

  claim every back in 1..run { not is_cut(contacts, cards, i - back, j - back) } by {
    step = steps[i + j - 2 * back]
    prove step.contacts != i - back
  }
}

// The next step, at `i` and `j`, does best by leaving its record out or by ending the shortest run.
proof fn two_choices_are_enough(
  steps: [Step],
  last_with_surplus: Map<Int, Int>,
  contacts: [Record],
  cards: [Record],
  i: Int,
  j: Int,
  tolerance: Tolerance,
) {
  require is_in_order(contacts), is_in_order(cards), is_cut(contacts, cards, i, j)
  require steps.size == i + j > 0, 0 <= i - steps[i + j - 1].contacts <= 1
  require every at, step in steps { step.contacts + step.confirmations == at }
  require are_best(steps, contacts, cards, tolerance), finds_last_steps(last_with_surplus, steps)

  spec goal = optimum(contacts, cards, i, j, tolerance)
  spec start = last_with_surplus.get(i - j)
  spec run = if start is some(at) { i - steps[at].contacts } else { min(i, j) + 1 }
  claim goal.is_at_most(merit_of(steps[i + j - 1].score))
    or (start is some(at)
      and 1 <= run <= min(i, j)
      and (every k in i - run..i { agrees(contacts[k], cards[k - i + j], tolerance) })
      and goal.is_at_most(
        merit_of(steps[at].score).plus(run, run_drift(contacts[i - run..i], cards[j - run..j]))
      ))

  cuts_are_steps(steps, contacts, cards, i, j, run)
  if i > 0 and j > 0 { one_run_is_enough(contacts, cards, i, j, run, tolerance) }
}

// Two left-over records that agreed would make one more pair than the optimum has.
proof fn nothing_is_left_to_pair(
  paired: Pairing,
  contacts: [Record],
  cards: [Record],
  tolerance: Tolerance,
) {
  require is_in_order(contacts), is_in_order(cards), is_made_of(paired, contacts, cards, tolerance)
  require optimum(contacts, cards, contacts.size, cards.size, tolerance).pairs <= paired.pairs.size
  claim every contact in paired.unconfirmed {
    every confirmation in paired.spare { not agrees(contact, confirmation, tolerance) }
  } by {
    if agrees(contact, confirmation, tolerance) {
      one_more = paired.pairs + [Pair { contact, confirmation }]
      none_is_better(one_more, contacts, cards, contacts.size, cards.size, tolerance)
    }
  }
}

proof fn own_confirmation_is_used(
  contact: Record,
  paired: Pairing,
  contacts: [Record],
  cards: [Record],
  tolerance: Tolerance,
) {
  require contacts.has(contact), has_own_confirmation(contact, contacts, cards, tolerance)
  require is_made_of(paired, contacts, cards, tolerance)
  require every left in paired.unconfirmed {
    every card in paired.spare { not agrees(left, card, tolerance) }
  }

  claim paired.pairs.any(pair => pair.contact.repeats(contact))

  prove every card in cards {
    paired.spare.has(card) or paired.pairs.any(pair => pair.confirmation == card)
  }
}

proof fn none_is_used_twice(pairs: [Pair]) {
  require every record: Record { pairs.count(pair => pair.confirmation == record) <= 1 }
  claim pairs.all_distinct(pair => pair.confirmation)
}

// Each run has all the copies of one record, and every record has a run.
spec fn are_copies(runs: [[Record]], records: [Record]) -> Bool {
  (every run in runs {
    run.size > 0 and every record: Record {
      run.has(record) == (records.has(record) and record.repeats(run[0]))
    }
  })
    and (every record in records {
      any run in runs { run[0].repeats(record) }
    })
    and every later in 0..runs.size {
      every earlier in 0..later { not precedes(runs[later][0], runs[earlier][0]) }
    }
}

proof fn runs_are_copies(records: [Record]) {
  require is_in_order(records)
  decreases records.size

  spec runs = records.chunks_by(record => record.sort_key())
  claim are_copies(runs, records)

  if records.is_empty() { return }

  end = runs[0].size
  rest = records[end..].chunks_by(record => record.sort_key())
  prove identical(runs, [records[..end]] + rest)
  prove every record in records[..end] { record.repeats(records[0]) }
  prove end == records.size or not precedes(records[end], records[0])
  prove every record in records[end..] { not precedes(record, records[0]) }
  runs_are_copies(records[end..])
  prove every run in rest { records[end..].has(run[0]) }
}

proof fn pooled_is_merged(merged: Record, copies: [Record], confirmations: [Record]) {
  require copies.size > 0, merged.places.is_agreed_by(copies.map(record => record.places))
  require every record: Record {
    copies.has(record) == (confirmations.has(record) and record.repeats(merged))
  }

  claim is_merged(merged, confirmations)

  others = confirmations.filter(record => record.repeats(merged))
  prove others.has(copies[0])
  prove every record in copies { others.map(each => each.places).has(record.places) }
  prove every record in others { copies.map(each => each.places).has(record.places) }
}
