// Explains unconfirmed contacts, by finding confirmations that fail to match in just one way.
import ./bands { Band }
import ./calls { Call }
import ./modes { Mode }
import ./pairing { Pairing, Tolerance }
import ./records { Record }

pub data NearMatch { contact: Record, confirmation: Record, reason: Reason }

// The likeliest explanations come first.
pub type Reason =
  | portable_form  // The home call is the same, but not what the slashes add.
  | time
  | band
  | mode
  | spelling  // The call signs differ by one slip.
  | taken     // The confirmation agrees, but it validates another contact.

// How far past the tolerance a time is still near. It covers local time and a wrong day.
const time_reach = 24h

// Each list is in order of time.
data Candidates {
  spare_by_call: Map<Call, List<Record>>,
  spare_by_channel: Map<(Band, Mode), List<Record>>,
  used_by_call: Map<Call, List<Record>>,
}

// Returns the likeliest near match of each unconfirmed contact that has one, in order of time.
pub fn find(paired: Pairing, tolerance: Tolerance) -> List<NearMatch> {
  spare = paired.spare.sorted_by(record => record.at)
  used = paired.pairs.map(pair => pair.confirmation).sorted_by(record => record.at)
  candidates = Candidates {
    spare_by_call: spare.group_by(record => record.call),
    spare_by_channel: spare.group_by(record => (record.band, record.mode)),
    used_by_call: used.group_by(record => record.call),
  }

  contacts = paired.unconfirmed.sorted_by(contact => contact.at)
  contacts.filter_map(contact => candidates.likeliest(contact, tolerance))
}

fn Candidates.likeliest(self, contact: Record, tolerance: Tolerance) -> NearMatch? {
  var found = List<NearMatch>()
  for confirmation in around(
    @spare_by_call.get(contact.call) else [],
    contact,
    tolerance + time_reach,
  ) {
    if same_call_reason(contact, confirmation, tolerance) is some(reason) {
      found.push(NearMatch { contact, confirmation, reason })
    }
  }

  for confirmation in around(
    @spare_by_channel.get((contact.band, contact.mode)) else [],
    contact,
    tolerance,
  ) {
    if other_call_reason(contact.call, confirmation.call) is some(reason) {
      found.push(NearMatch { contact, confirmation, reason })
    }
  }

  for confirmation in around(@used_by_call.get(contact.call) else [], contact, tolerance) {
    if pairing.agrees(contact, confirmation, tolerance) {
      found.push(NearMatch { contact, confirmation, reason: :taken })
    }
  }

  found.min_by(
    each => (Int(each.reason), contact.gap(each.confirmation), each.confirmation.sort_key())
  )
}

fn around(by_time: [Record], contact: Record, reach: Duration) -> [Record] {
  first = by_time.partition_point(record => contact.at - record.at > reach)
  end = by_time.partition_point(record => record.at - contact.at <= reach)
  by_time[first..end]
}

// Its columns say whether the time, the band and the mode agree.
table sole_difference(time: Bool, band: Bool, mode: Bool) -> Reason? {
  false | true  | true  => :time
  true  | false | true  => :band
  true  | true  | false => :mode
  _     | _     | _     => none
}

fn same_call_reason(contact: Record, confirmation: Record, tolerance: Tolerance) -> Reason? {
  sole_difference(
    contact.gap(confirmation) <= tolerance,
    contact.band == confirmation.band,
    contact.mode == confirmation.mode,
  )
}

fn other_call_reason(logged: Call, confirmed: Call) -> Reason? {
  if calls.share_home(logged, confirmed) { return :portable_form }
  if calls.differ_by_one_slip(logged, confirmed) { :spelling } else { none }
}
