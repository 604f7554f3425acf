// The library's answers, as text for people.
import printf
import ./territories { Entry, Finding }

pub fn finding(found: Finding) -> Text {
  match found {
    :by_exception(entry) => "{place(entry)} (exception for {entry.pattern})"
    :by_prefix(entry) => "{place(entry)} (prefix {entry.pattern})"
    :at_sea_or_aloft => "no territory (at sea or in the air)"
    :unclear => "no territory (unclear which part names the place)"
    :unlisted => "no territory (no prefix is listed for that date)"
  }
}

fn place(entry: Entry) -> Text {
  printf.replace_control_chars(entry.territory else "no territory")
}
