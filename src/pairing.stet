// Decides which confirmation validates which contact.
import ./records { Record }

// The largest difference between two clocks that's forgiven.
pub type Tolerance = Duration where it >= 0s, "can't be negative"

pub const default_tolerance: Tolerance = 30m

pub data Pair { contact: Record, confirmation: Record }

// Each list is in the order of `Record.sort_key`.
pub data Pairing {
  pairs: List<Pair>,
  unconfirmed: List<Record>,  // The contacts that are in no pair.
  spare: List<Record>,        // The confirmations that are in no pair.
}

pub fn agrees(contact: Record, confirmation: Record, tolerance: Tolerance) -> Bool {
  claim result
    == (contact.call == confirmation.call
      and contact.band == confirmation.band
      and contact.mode == confirmation.mode
      and contact.at - confirmation.at <= tolerance
      and confirmation.at - contact.at <= tolerance)

  contact.gap(confirmation) <= tolerance and Record { ..confirmation, at: contact.at } == contact
}

// Confirms as many contacts as can be confirmed, and of the ways to do that, takes the one whose
// clock differences add up to the least. The order of the records doesn't matter.
pub fn pair_up(log: [Record], confirmations: [Record], tolerance: Tolerance) -> Pairing {
  claim every pair in result.pairs {
    log.has(pair.contact)
      and confirmations.has(pair.confirmation)
      and agrees(pair.contact, pair.confirmation, tolerance)
  }

  // This compares confirmations by what they say, so it covers one that was supplied twice.
  claim result.pairs.all_distinct(pair => pair.confirmation)

  contacts = sorted(log)
  distinct = sorted(Set.of(confirmations).keys())
  collect(contacts, distinct, choose_partners(contacts, distinct, tolerance))
}

fn sorted(unsorted: [Record]) -> List<Record> {
  claim every record in result { unsorted.has(record) }
  claim if unsorted.all_distinct(record => record) { result.all_distinct(record => record) }

  unsorted.sorted_by(record => record.sort_key())
}

fn collect(contacts: [Record], confirmations: [Record], partners: [Size?]) -> Pairing {
  require partners.size == confirmations.size
  claim every pair in result.pairs { is_chosen(pair, contacts, confirmations, partners) }
  claim if confirmations.all_distinct(record => record) {
    result.pairs.all_distinct(pair => pair.confirmation)
  }

  var pairs = List<Pair>(), spare = List<Record>(), is_confirmed = List.filled(contacts.size, false)
  for at, confirmation in confirmations {
    // The pairs so far hold only earlier confirmations, so this one isn't among them.
    invariant every pair in pairs {
      any earlier in 0..at { confirmations[earlier] == pair.confirmation }
    }

    if partners[at] is some(partner) {
      pairs.push(Pair { contact: contacts[partner], confirmation })
      is_confirmed[partner] = true
    } else {
      spare.push(confirmation)
    }
  }

  var unconfirmed = List<Record>()
  for at, contact in contacts {
    if not is_confirmed[at] { unconfirmed.push(contact) }
  }

  Pairing { pairs, unconfirmed, spare }
}

spec fn is_chosen(
  pair: Pair,
  contacts: [Record],
  confirmations: [Record],
  partners: [Size?],
) -> Bool {
  any at, confirmation in confirmations {
    pair.confirmation == confirmation
      and at < partners.size
      and partners[at] is some(partner)
      and partner < contacts.size
      and pair.contact == contacts[partner]
  }
}

// Returns, for each confirmation, the position of the contact that it validates.
fn choose_partners(
  contacts: [Record],
  confirmations: [Record],
  tolerance: Tolerance,
) -> List<Size?> {
  claim all_agree(result, contacts, confirmations, tolerance)

  steps = plan(contacts, confirmations, tolerance)
  var partners = List.filled<Size?>(confirmations.size, none), at = steps.size - 1
  while at > 0 {
    step = steps[at]
    for offset in 0..step.run {
      partners[step.confirmations - step.run + offset] = step.contacts - step.run + offset
    }

    at -= max(2 * step.run, 1)
  }

  partners
}

spec fn all_agree(
  partners: [Size?],
  contacts: [Record],
  confirmations: [Record],
  tolerance: Tolerance,
) -> Bool {
  partners.size == confirmations.size and every at, choice in partners {
    if choice is some(partner) {
      partner < contacts.size and agrees(contacts[partner], confirmations[at], tolerance)
    }
  }
}

// The best pairing of the first `contacts` contacts with the first `confirmations` confirmations.
data Step {
  contacts: Size = 0,
  confirmations: Size = 0,
  // It ends by pairing this many of each, in order. If 0, its last record is left out.
  run: Size = 0,
  score: Score = Score {},
}

data Score { pairs: Size = 0, drift_ms: i128 = 0 }

fn Score.beats(self, other: Score) -> Bool {
  @pairs > other.pairs or (@pairs == other.pairs and @drift_ms < other.drift_ms)
}

// Merges the two sorted lists, and returns a step for each length of the merged list.
//
// Some best pairing has no pairs that cross, and leaves out no record between the two of a pair,
// since that record would be a closer partner. So it's made of left-out records and of runs with as
// many contacts as confirmations. The shortest run that ends at a step starts at the last step
// that had the same surplus of contacts, which leaves each step only two choices.
fn plan(contacts: [Record], confirmations: [Record], tolerance: Tolerance) -> List<Step> {
  claim every step in result { run_agrees(step, contacts, confirmations, tolerance) }

  var steps: List<Step> = [Step {}], last_with_surplus = Map.of_pairs([(0, 0)]), i = 0, j = 0
  while i < contacts.size or j < confirmations.size {
    if is_contact_next(contacts[i..], confirmations[j..]) { i += 1 } else { j += 1 }

    var best = Step { contacts: i, confirmations: j, score: steps[steps.size - 1].score }
    if last_with_surplus.get(i - j) is some(start) {
      run = i - steps[start].contacts
      if with_run(steps[start].score, contacts[i - run..i], confirmations[j - run..j], tolerance)
            is some(score)
          and score.beats(best.score) {
        best = Step { ..best, run, score }
      }
    }

    last_with_surplus[i - j] = steps.size
    steps.push(best)
  }

  steps
}

spec fn run_agrees(
  step: Step,
  contacts: [Record],
  confirmations: [Record],
  tolerance: Tolerance,
) -> Bool {
  step.run <= step.contacts <= contacts.size
    and step.run <= step.confirmations <= confirmations.size
    and every offset in 0..step.run {
      agrees(
        contacts[step.contacts - step.run + offset],
        confirmations[step.confirmations - step.run + offset],
        tolerance,
      )
    }
}

fn is_contact_next(contacts: [Record], confirmations: [Record]) -> Bool {
  contact = contacts.first() else return false
  confirmation = confirmations.first() else return true
  contact.sort_key() <= confirmation.sort_key()
}

// Adds the score of pairing these records in order, or returns none if two of them don't agree.
fn with_run(
  score: Score,
  contacts: [Record],
  confirmations: [Record],
  tolerance: Tolerance,
) -> Score? {
  require contacts.size == confirmations.size
  claim if result is not none {
    every at, contact in contacts { agrees(contact, confirmations[at], tolerance) }
  }

  var drift_ms = score.drift_ms
  for at, contact in contacts {
    if not agrees(contact, confirmations[at], tolerance) { return none }
    drift_ms += contact.gap(confirmations[at]).ms()
  }

  Score { pairs: score.pairs + contacts.size, drift_ms }
}
