// The library's answers, as text for people.
import printf
import time
import unicode
import ./assessment { Assessment }
import ./awards { Progress, Standing }
import ./corrections { Correction }
import ./leads { Gain, Lead }
import ./near_matches { NearMatch }
import ./pairing { Pairing }
import ./records { Record }
import ./territories { Entry, Finding }

pub data Detail { lists_places: Bool, most_leads: Size }

pub fn report(found: Assessment, detail: Detail) -> Text {
  unplaced = found.unplaced.map(each => "{record(each.contact)}: {finding(each.finding)}")
  summary(found.pairing)
    + section("Awards", found.standings.flat_map(each => standing(each, detail)))
    + section("Near matches that failed", found.near_matches.map(near_match))
    + section("Confirmed without the place", found.corrections.map(correction))
    + section("Worth confirming", best_leads(found.leads, detail.most_leads))
    + section("Contacts that count for no territory", unplaced)
}

// Names come from other people's files, so control characters are kept from the terminal.
fn section(title: Str, lines: [Text]) -> Text {
  if lines.is_empty() { return "" }
  "\n{title}\n" + lines.map(line => "  {printf.replace_control_chars(line)}\n").join("")
}

fn indent(lines: [Text]) -> List<Text> { lines.map(line => "  {line}") }

fn summary(paired: Pairing) -> Text {
  contacts = (paired.pairs.size + paired.unconfirmed.size).with_noun("contact", "contacts")
  spare = paired.spare.size.with_noun("confirmation", "confirmations")
  "{contacts}, {paired.pairs.size.with_commas()} confirmed. {spare} left over.\n"
}

fn standing(shown: Standing, detail: Detail) -> List<Text> {
  verdict = if shown.is_earned() { "EARNED" } else { "not yet" }
  heading: List<Text> = ["{shown.award.name}: {verdict}"]
  heading + indent(shown.progress.flat_map(each => progress(each, detail)))
}

fn progress(shown: Progress, detail: Detail) -> List<Text> {
  heading: List<Text> = ["{shown.category.name}: {shown.credits.size} of {shown.category.needed}"]
  if not detail.lists_places { return heading }

  rows: List<List<Text>> = shown.credits.map((name, contact) => [name, record(contact)])
  var lines = unicode.format_table(rows.sorted(), []).lines().map(line => copy line)
  if not shown.missing.is_empty() {
    lines.push("Missing: {shown.missing.keys().sorted().join(", ")}")
  }

  heading + indent(lines)
}

fn near_match(shown: NearMatch) -> Text {
  other = shown.confirmation
  reason = match shown.reason {
    :portable_form => "is from {other.call}, another form of the call sign"
    :time => "is for {moment(other.at)}"
    :band => "is for {other.band}"
    :mode => "is for {other.mode.name}"
    :spelling => "is from {other.call}, so the call sign may be miscopied"
    :taken => "for {moment(other.at)} validates another contact"
  }

  "{record(shown.contact)}: the confirmation {reason}"
}

fn correction(shown: Correction) -> Text {
  given = shown.given else "none"
  "{record(shown.contact)}: the log has {shown.logged}, but the confirmation gives {given}"
}

fn best_leads(ranked: [Lead], most: Size) -> List<Text> {
  var lines = ranked.first_items(most).flat_map(lead)
  if ranked.size > most {
    lines.push("and {ranked.size - most} more, which --top shows")
  }

  lines
}

fn lead(shown: Lead) -> List<Text> {
  count = shown.gains.size.with_noun("award", "awards")
  heading: List<Text> = ["{shown.title()} advances {count}: {shown.gains.map(gain).join(", ")}"]
  heading + indent(shown.contacts.map(record))
}

fn gain(shown: Gain) -> Text {
  "{shown.award} ({shown.categories.join(", ")}{if shown.earns_award { "; earns it" } else { "" }})"
}

fn record(shown: Record) -> Text {
  "{shown.call} {moment(shown.at)} {shown.band} {shown.mode.name}"
}

fn moment(at: Moment) -> Text {
  clock = time.time_of_day(at)
  seconds = if clock.second == 0 { "" } else { ":{clock.second.zero_pad(2)}" }
  "{time.date(at)} {clock.hour.zero_pad(2)}:{clock.minute.zero_pad(2)}{seconds}"
}

pub fn finding(found: Finding) -> Text {
  match found {
    :by_exception(entry) => "{territory_name(entry)} (exception for {entry.pattern})"
    :by_prefix(entry) => "{territory_name(entry)} (prefix {entry.pattern})"
    :at_sea_or_aloft => "no territory (at sea or in the air)"
    :unclear => "no territory (unclear which part names the place)"
    :unlisted => "no territory (no prefix is listed for that date)"
  }
}

fn territory_name(entry: Entry) -> Text {
  printf.replace_control_chars(entry.territory else "no territory")
}
