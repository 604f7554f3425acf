// What a row of a territory table matches.
import ./calls

// A call sign or its beginning, and then any number of wildcards, each a ?, as in KG4??.
pub type Pattern = Text where is_pattern(it)

fn is_pattern(text: Str) -> Bool {
  first_wildcard = text.bytes.find_or_end('?')
  calls.is_call(text[..first_wildcard]) and text.bytes[first_wildcard..].all(byte => byte == '?')
}

// Accepts any case, and spaces around the pattern.
pub fn parse(text: Str) -> Pattern? { Pattern.of(text.trim().upper_ascii()) }

pub fn wildcard_count(pattern: Pattern) -> Size {
  claim result < pattern.size
  claim every at in 0..pattern.size { (pattern[at] == '?') == (at >= pattern.size - result) }

  pattern.size - pattern.bytes.find_or_end('?')
}

// Whether the text begins with the prefix, where each wildcard stands for just one letter.
pub spec fn fits(prefix: Str, text: Str) -> Bool {
  prefix.size <= text.size and every at in 0..prefix.size {
    if prefix[at] == '?' { text[at] is 'A'..='Z' } else { text[at] == prefix[at] }
  }
}
