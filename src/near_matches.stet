// Explains unconfirmed contacts, by finding confirmations that fail to match in just one way.
import time { Date }
import ./bands { Band }
import ./calls { Call }
import ./home_calls { Station }
import ./modes { Mode }
import ./pairing { Pairing, Tolerance }
import ./records { Record }
import ./territories { Atlas }

pub data NearMatch { contact: Record, confirmation: Record, reason: Reason }

// The likeliest explanations come first.
pub type Reason =
  | portable_form  // The home call is the same, but not what the slashes add.
  | time
  | band
  | mode
  | spelling  // The call signs differ by one slip.
  | taken     // The confirmation agrees, but it validates another contact.

// How far past the tolerance a time is still near. It covers local time and a wrong day.
const time_reach = 24h

// Returns the likeliest near match of each unconfirmed contact that has one, in order of time.
pub fn find(paired: Pairing, atlas: Atlas, tolerance: Tolerance) -> List<NearMatch> {
  claim are_right_for(result, paired, atlas, tolerance)

  candidates = Candidates.of(paired)
  contacts = by_time(paired.unconfirmed)
  var shown = List<NearMatch>()
  for at, contact in contacts {
    invariant every record: Record {
      shown.count(each => each.contact == record) <= contacts[..at].count_of(record)
    }

    invariant every other: NearMatch {
      if contacts[..at].has(other.contact) and is_near(other, paired, atlas, tolerance) {
        any each in shown { each.contact == other.contact and is_as_likely(each, other) }
      }
    }

    if candidates.likeliest(contact, atlas, tolerance) is some(near) { shown.push(near) }
  }

  shown
}

// Each is a true near match of an unconfirmed contact, and a contact is shown no more often than
// it's unconfirmed. Every one that has a near match is there, with one that's at least as likely.
pub spec fn are_right_for(
  shown: [NearMatch],
  paired: Pairing,
  atlas: Atlas,
  tolerance: Tolerance,
) -> Bool {
  (every each in shown {
    paired.unconfirmed.has(each.contact) and is_near(each, paired, atlas, tolerance)
  })
    and (every record: Record {
      shown.count(each => each.contact == record) <= paired.unconfirmed.count_of(record)
    })
    and every other: NearMatch {
      if paired.unconfirmed.has(other.contact) and is_near(other, paired, atlas, tolerance) {
        any each in shown { each.contact == other.contact and is_as_likely(each, other) }
      }
    }
}

spec fn is_near(near: NearMatch, paired: Pairing, atlas: Atlas, tolerance: Tolerance) -> Bool {
  opaque
  differs_as_said(near, atlas, tolerance)
    and if near.reason is :taken {
      paired.pairs.map(pair => pair.confirmation).has(near.confirmation)
    } else {
      paired.spare.has(near.confirmation)
    }
}

spec fn differs_as_said(near: NearMatch, atlas: Atlas, tolerance: Tolerance) -> Bool {
  a = near.contact
  b = near.confirmation
  gap = (a.at - b.at).abs()

  // Whether the call sign, the time, the band and the mode agree.
  same = (a.call == b.call, gap <= tolerance, a.band == b.band, a.mode == b.mode)
  shares_home = Station(a.call, atlas, time.date(a.at)).shares_home(b.call)
  match near.reason {
    :portable_form => same is (_, true, true, true) and shares_home
    :time => same is (true, false, true, true) and gap <= tolerance + 24h
    :band => same is (true, true, false, true)
    :mode => same is (true, true, true, false)
    :spelling =>
      same is (_, true, true, true) and calls.differ_by_one_slip(a.call, b.call) and not shares_home
    :taken => same is (true, true, true, true)
  }
}

// This repeats the order of `Reason` on purpose, so that moving a case there breaks the proof.
spec fn precedence(reason: Reason) -> Int {
  match reason {
    :portable_form => 1
    :time => 2
    :band => 3
    :mode => 4
    :spelling => 5
    :taken => 6
  }
}

spec fn is_as_likely(a: NearMatch, b: NearMatch) -> Bool {
  precedence(a.reason) < precedence(b.reason)
    or (a.reason == b.reason
      and (a.contact.at - a.confirmation.at).abs() <= (b.contact.at - b.confirmation.at).abs())
}

// The confirmations, filed so that those near a contact are quick to find.
type Candidates {
  spare_by_call: Map<Call, List<Record>>,
  spare_by_channel: Map<(Band, Mode), List<Record>>,
  used_by_call: Map<Call, List<Record>>,
  paired: ProofOnly<Pairing>,
}
  claim every call: Call {
    is_group(@spare_by_call.get(call) else [], @paired.spare, each => each.call == call)
  }
  claim every band: Band {
    every mode: Mode {
      is_group(
        @spare_by_channel.get((band, mode)) else [],
        @paired.spare,
        each => each.band == band and each.mode == mode,
      )
    }
  }
  claim every call: Call {
    is_group(
      @used_by_call.get(call) else [],
      @paired.pairs.map(pair => pair.confirmation),
      each => each.call == call,
    )
  }

fn Candidates.of(paired: Pairing) -> Candidates {
  claim identical(result.paired, paired)

  spare = by_time(paired.spare)
  used = by_time(paired.pairs.map(pair => pair.confirmation))
  Candidates {
    spare_by_call: by_call(spare),
    spare_by_channel: by_channel(spare),
    used_by_call: by_call(used),
    paired: proof_only(paired),
  }
}

fn by_time(records: [Record]) -> List<Record> {
  claim is_by_time(result)
  claim every record: Record { result.has(record) == records.has(record) }
  claim every record: Record { result.count_of(record) == records.count_of(record) }

  records.sorted_by(record => record.at)
}

fn by_call(records: [Record]) -> Map<Call, List<Record>> {
  proved require is_by_time(records)
  claim every call: Call {
    is_group(result.get(call) else [], records, each => each.call == call)
  }

  records.group_by(record => record.call)
}

fn by_channel(records: [Record]) -> Map<(Band, Mode), List<Record>> {
  proved require is_by_time(records)
  claim every band: Band {
    every mode: Mode {
      is_group(
        result.get((band, mode)) else [],
        records,
        each => each.band == band and each.mode == mode,
      )
    }
  }

  records.group_by(record => (record.band, record.mode))
}

spec fn is_by_time(records: [Record]) -> Bool {
  every later in 0..records.size {
    every earlier in 0..later { records[earlier].at <= records[later].at }
  }
}

// The group has just the records that belong in it, in order of time.
spec fn is_group(group: [Record], records: [Record], belongs: fn(Record) -> Bool) -> Bool {
  is_by_time(group) and every record: Record {
    group.has(record) == (records.has(record) and belongs(record))
  }
}

fn Candidates.likeliest(self, contact: Record, atlas: Atlas, tolerance: Tolerance) -> NearMatch? {
  claim if result is some(near) {
    near.contact == contact and is_near(near, @paired, atlas, tolerance)
  }

  claim every other: NearMatch {
    if other.contact == contact and is_near(other, @paired, atlas, tolerance) {
      result is some(near) and is_as_likely(near, other)
    }
  }

  same_call = around(@spare_by_call.get(contact.call) else [], contact, tolerance + time_reach)
  same_channel =
    around(@spare_by_channel.get((contact.band, contact.mode)) else [], contact, tolerance)
  used = around(@used_by_call.get(contact.call) else [], contact, tolerance)

  var found = List<NearMatch>()
  for at, confirmation in same_call {
    invariant every near: NearMatch {
      found.has(near)
        == (near.contact == contact
          and same_call[..at].has(near.confirmation)
          and same_call_reason(contact, near.confirmation, tolerance) == near.reason)
    }

    if same_call_reason(contact, confirmation, tolerance) is some(reason) {
      found.push(NearMatch { contact, confirmation, reason })
    }
  }

  prove every near: NearMatch {
    found.has(near)
      == (near.contact == contact
        and near.reason is :time | :band | :mode
        and is_near(near, @paired, atlas, tolerance))
  }

  spec first = found

  // Most contacts have no confirmation here, and then their call signs needn't be taken apart.
  if not same_channel.is_empty() {
    station = Station(contact.call, atlas, contact.date())
    for at, confirmation in same_channel {
      invariant every near: NearMatch {
        found.has(near)
          == (first.has(near)
            or (near.contact == contact
              and same_channel[..at].has(near.confirmation)
              and other_call_reason(station, near.confirmation.call) == near.reason))
      }

      if other_call_reason(station, confirmation.call) is some(reason) {
        found.push(NearMatch { contact, confirmation, reason })
      }
    }
  }

  prove every near: NearMatch {
    found.has(near)
      == (near.contact == contact
        and near.reason is not :taken
        and is_near(near, @paired, atlas, tolerance))
  }

  spec second = found

  for at, confirmation in used {
    invariant every near: NearMatch {
      found.has(near)
        == (second.has(near)
          or (near.contact == contact
            and used[..at].has(near.confirmation)
            and near.reason is :taken
            and pairing.agrees(contact, near.confirmation, tolerance)))
    }

    if pairing.agrees(contact, confirmation, tolerance) {
      found.push(NearMatch { contact, confirmation, reason: :taken })
    }
  }

  prove every near: NearMatch {
    found.has(near) == (near.contact == contact and is_near(near, @paired, atlas, tolerance))
  }

  found.min_by(
    each => (Int(each.reason), contact.gap(each.confirmation), each.confirmation.sort_key())
  )
}

fn around(records: [Record], contact: Record, reach: Duration) -> [Record] {
  proved require is_by_time(records)
  claim every record: Record {
    result.has(record) == (records.has(record) and (contact.at - record.at).abs() <= reach)
  }

  first = records.partition_point(record => contact.at - record.at > reach)
  end = records.partition_point(record => record.at - contact.at <= reach)
  records[first..end]
}

// Its columns say whether the time, the band and the mode agree.
table sole_difference(time: Bool, band: Bool, mode: Bool) -> Reason? {
  false | true  | true  => :time
  true  | false | true  => :band
  true  | true  | false => :mode
  _     | _     | _     => none
}

fn same_call_reason(contact: Record, confirmation: Record, tolerance: Tolerance) -> Reason? {
  sole_difference(
    contact.gap(confirmation) <= tolerance,
    contact.band == confirmation.band,
    contact.mode == confirmation.mode,
  )
}

fn other_call_reason(logged: Station, confirmed: Call) -> Reason? {
  if logged.shares_home(confirmed) { return :portable_form }
  if calls.differ_by_one_slip(logged.call, confirmed) { :spelling } else { none }
}
