// Decides which confirmation validates which contact.
import ./places { Places }
import ./records { Record }

part proofs/pairing

// The largest difference between two clocks that's forgiven.
pub type Tolerance = Duration where it >= 0s, "can't be negative"

pub const default_tolerance: Tolerance = 30m

pub data Pair { contact: Record, confirmation: Record }

// Each list is in the order of `Record.sort_key`.
pub data Pairing {
  pairs: List<Pair>,
  unconfirmed: List<Record>,  // The contacts that are in no pair.
  spare: List<Record>,        // The confirmations that are in no pair.
}

pub fn agrees(contact: Record, confirmation: Record, tolerance: Tolerance) -> Bool {
  claim result
    == (contact.call == confirmation.call
      and contact.band == confirmation.band
      and contact.mode == confirmation.mode
      and contact.at - confirmation.at <= tolerance
      and confirmation.at - contact.at <= tolerance)

  contact.gap(confirmation) <= tolerance
    and contact.call == confirmation.call
    and contact.band == confirmation.band
    and contact.mode == confirmation.mode
}

// Confirms as many contacts as can be confirmed, and of the ways to do that, takes the one whose
// clock differences add up to the least. Places play no part. The order of the records doesn't
// matter, except that it decides between two entries of the log that differ only in their places.
pub fn pair_up(log: [Record], confirmations: [Record], tolerance: Tolerance) -> Pairing {
  claim every pair in result.pairs {
    log.has(pair.contact)
      and is_merged(pair.confirmation, confirmations)
      and agrees(pair.contact, pair.confirmation, tolerance)
  }

  // This compares confirmations by what they say, so it covers one that was supplied twice, even
  // with other places.
  claim result.pairs.all_distinct(pair => pair.confirmation.sort_key())

  // Each entry of the log is in one pair or else is unconfirmed. None is lost or used twice.
  claim every record: Record { times_as_contact(result, record) == log.count_of(record) }

  // Likewise each confirmation is in one pair or else is spare, however often it was supplied.
  claim every record: Record {
    times_as_confirmation(result, record) == Int(merge(confirmations).has(record))
  }

  // No other way to pair them confirms more contacts, or as many with closer times.
  claim every rival: List<Pair> {
    if is_allowed(rival, log, merge(confirmations), tolerance) { is_no_better(rival, result.pairs) }
  }

  // No contact goes unconfirmed while a confirmation that agrees with it is left over.
  claim every contact in result.unconfirmed {
    every confirmation in result.spare { not agrees(contact, confirmation, tolerance) }
  }

  // So a contact is confirmed if it agrees with a confirmation that no other contact does.
  claim every contact in log {
    if has_own_confirmation(contact, log, confirmations, tolerance) {
      result.pairs.any(pair => pair.contact.repeats(contact))
    }
  }

  contacts = sorted(log)
  distinct = merge(confirmations)
  prove every record: Record { distinct.count_of(record) == Int(distinct.has(record)) }

  found = pair_sorted(contacts, distinct, tolerance)
  proof none_is_used_twice(found.pairs)
  prove every rival: List<Pair> {
    if is_allowed(rival, log, distinct, tolerance) { is_no_better(rival, found.pairs) }
  } by {
    none_is_better(rival, contacts, distinct, contacts.size, distinct.size, tolerance)
  }

  proof nothing_is_left_to_pair(found, contacts, distinct, tolerance)
  prove every contact in log {
    if has_own_confirmation(contact, log, confirmations, tolerance) {
      found.pairs.any(pair => pair.contact.repeats(contact))
    }
  } by {
    prove has_own_confirmation(contact, contacts, distinct, tolerance)
    own_confirmation_is_used(contact, found, contacts, distinct, tolerance)
  }

  found
}

// Makes one confirmation of the records that are the same but for their places.
pub fn merge(confirmations: [Record]) -> List<Record> {
  claim is_in_order(result) and result.all_distinct(record => record.sort_key())
  claim every merged in result { is_merged(merged, confirmations) }
  claim every record in confirmations { result.any(merged => merged.repeats(record)) }

  in_order = sorted(confirmations)
  runs = in_order.chunks_by(record => record.sort_key())
  proof runs_are_copies(in_order)
  prove are_copies(runs, in_order)
  found = runs.map(copies => pool(copies))
  prove every at, merged in found {
    merged.repeats(runs[at][0]) and merged.sort_key() == runs[at][0].sort_key()
  }

  prove every at, merged in found { is_merged(merged, confirmations) } by {
    pooled_is_merged(merged, runs[at], confirmations)
  }

  found
}

fn pool(copies: [Record]) -> Record {
  require copies.size > 0
  claim result.repeats(copies[0])
    and result.places.is_agreed_by(copies.map(record => record.places))

  Record { ..copies[0], places: Places.agreed(copies.map(record => record.places)) }
}

// It was supplied, and gives just the places that its copies agree on.
pub spec fn is_merged(merged: Record, confirmations: [Record]) -> Bool {
  opaque
  copies = confirmations.filter(record => record.repeats(merged))
  copies.size > 0 and merged.places.is_agreed_by(copies.map(record => record.places))
}

// The pairs agree, and use no contact more often than it was logged, and no confirmation twice.
pub spec fn is_allowed(
  pairs: [Pair],
  log: [Record],
  confirmations: [Record],
  tolerance: Tolerance,
) -> Bool {
  (every pair in pairs { agrees(pair.contact, pair.confirmation, tolerance) })
    and every record: Record {
      pairs.count(pair => pair.contact == record) <= log.count_of(record)
        and pairs.count(pair => pair.confirmation == record) <= Int(confirmations.has(record))
    }
}

pub spec fn has_own_confirmation(
  contact: Record,
  log: [Record],
  confirmations: [Record],
  tolerance: Tolerance,
) -> Bool {
  any confirmation in confirmations {
    agrees(contact, confirmation, tolerance) and every other in log {
      other.repeats(contact) or not agrees(other, confirmation, tolerance)
    }
  }
}

pub spec fn is_no_better(rival: [Pair], pairs: [Pair]) -> Bool {
  rival.size < pairs.size or (rival.size == pairs.size and drift(rival) >= drift(pairs))
}

pub spec fn times_as_contact(paired: Pairing, record: Record) -> Int {
  paired.pairs.count(pair => pair.contact == record) + paired.unconfirmed.count_of(record)
}

pub spec fn times_as_confirmation(paired: Pairing, record: Record) -> Int {
  paired.pairs.count(pair => pair.confirmation == record) + paired.spare.count_of(record)
}

spec fn micros_apart(a: Record, b: Record) -> Int {
  max(a.at.micros() - b.at.micros(), b.at.micros() - a.at.micros())
}

spec fn drift(pairs: [Pair]) -> Int {
  pairs.sum(pair => micros_apart(pair.contact, pair.confirmation))
}

fn sorted(unsorted: [Record]) -> List<Record> {
  claim is_in_order(result)
  claim every record: Record { result.count_of(record) == unsorted.count_of(record) }
  claim every record: Record { result.has(record) == unsorted.has(record) }

  unsorted.sorted_by(record => record.sort_key())
}

// Makes a plan, and follows it back from its last step.
fn pair_sorted(contacts: [Record], confirmations: [Record], tolerance: Tolerance) -> Pairing {
  proved require is_in_order(contacts), is_in_order(confirmations)
  claim is_made_of(result, contacts, confirmations, tolerance)
  claim optimum(contacts, confirmations, contacts.size, confirmations.size, tolerance)
    .is_at_most(Merit { pairs: result.pairs.size, drift: drift(result.pairs) })

  steps = plan(contacts, confirmations, tolerance)
  spec planned = merit_of(steps[steps.size - 1].score)
  var found = Pairing { pairs: [], unconfirmed: [], spare: [] }
  var i = contacts.size, j = confirmations.size
  while i + j > 0 {
    invariant 0 <= i <= contacts.size and 0 <= j <= confirmations.size
    invariant steps[i + j].contacts == i
    invariant is_made_of(found, contacts[i..], confirmations[j..], tolerance)
    invariant merit_of(steps[i + j].score).plus(found.pairs.size, drift(found.pairs)) == planned

    run = steps[i + j].run
    if run > 0 {
      for back in 0..run {
        invariant is_made_of(found, contacts[i - back..], confirmations[j - back..], tolerance)
        invariant merit_of(steps[i + j - 2 * run].score).plus(
          found.pairs.size + run - back,
          drift(found.pairs)
            + run_drift(contacts[i - run..i - back], confirmations[j - run..j - back]),
        ) == planned

        pair = Pair { contact: contacts[i - back - 1], confirmation: confirmations[j - back - 1] }
        found.pairs.push(pair)
      }

      i -= run
      j -= run
    } else if steps[i + j - 1].contacts < i {
      i -= 1
      found.unconfirmed.push(contacts[i])
    } else {
      j -= 1
      found.spare.push(confirmations[j])
    }
  }

  found.pairs.reverse()
  found.unconfirmed.reverse()
  found.spare.reverse()
  found
}

// The best pairing of the first `contacts` contacts with the first `confirmations` confirmations.
data Step {
  contacts: Size = 0,
  confirmations: Size = 0,
  // It ends by pairing this many of each, in order. If 0, its last record is left out.
  run: Size = 0,
  score: Score = Score {},
}

data Score { pairs: Size = 0, drift_micros: i128 = 0 }

fn Score.beats(self, other: Score) -> Bool {
  @pairs > other.pairs or (@pairs == other.pairs and @drift_micros < other.drift_micros)
}

// Merges the two sorted lists, and returns a step for each length of the merged list.
//
// Some best pairing has no pairs that cross, and leaves out no record between the two of a pair,
// since that record would be a closer partner. So it's made of left-out records and of runs with as
// many contacts as confirmations. The shortest run that ends at a step starts at the last step
// that had the same surplus of contacts, which leaves each step only two choices.
fn plan(contacts: [Record], confirmations: [Record], tolerance: Tolerance) -> List<Step> {
  proved require is_in_order(contacts), is_in_order(confirmations)
  claim is_plan(result, contacts, confirmations, tolerance)
  claim result.size == contacts.size + confirmations.size + 1
  claim are_best(result, contacts, confirmations, tolerance)

  var steps: List<Step> = [Step {}], last_with_surplus = Map.of_pairs([(0, 0)]), i = 0, j = 0
  while i < contacts.size or j < confirmations.size {
    invariant 0 <= i <= contacts.size and 0 <= j <= confirmations.size
    invariant steps.size == i + j + 1 and steps[i + j].contacts == i
    invariant is_plan(steps, contacts, confirmations, tolerance)
    invariant are_best(steps, contacts, confirmations, tolerance)
    invariant finds_last_steps(last_with_surplus, steps)

    if is_contact_next(contacts[i..], confirmations[j..]) { i += 1 } else { j += 1 }
    proof two_choices_are_enough(steps, last_with_surplus, contacts, confirmations, i, j, tolerance)

    var best = Step { contacts: i, confirmations: j, score: steps[steps.size - 1].score }
    if last_with_surplus.get(i - j) is some(start) {
      run = i - steps[start].contacts
      if with_run(steps[start].score, contacts[i - run..i], confirmations[j - run..j], tolerance)
            is some(score)
          and score.beats(best.score) {
        best = Step { ..best, run, score }
      }
    }

    prove optimum(contacts, confirmations, i, j, tolerance).is_at_most(merit_of(best.score))
    last_with_surplus[i - j] = steps.size
    steps.push(best)
  }

  steps
}

fn is_contact_next(contacts: [Record], confirmations: [Record]) -> Bool {
  contact = contacts.first() else return false
  confirmation = confirmations.first() else return true
  contact.sort_key() <= confirmation.sort_key()
}

// Adds the score of pairing these records in order, or returns none if two of them don't agree.
fn with_run(
  score: Score,
  contacts: [Record],
  confirmations: [Record],
  tolerance: Tolerance,
) -> Score? {
  require contacts.size == confirmations.size
  claim (result is not none)
    == every at, contact in contacts { agrees(contact, confirmations[at], tolerance) }
  claim if result is some(total) {
    merit_of(total) == merit_of(score).plus(contacts.size, run_drift(contacts, confirmations))
  }

  var drift_micros = score.drift_micros
  for at, contact in contacts {
    invariant drift_micros == score.drift_micros + run_drift(contacts[..at], confirmations[..at])

    if not agrees(contact, confirmations[at], tolerance) { return none }
    drift_micros += contact.gap(confirmations[at]).micros()
  }

  Score { pairs: score.pairs + contacts.size, drift_micros }
}
