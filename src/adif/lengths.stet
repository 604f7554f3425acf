// The ways in which a tag's length can be seen to be wrong. Lengths go wrong when a file is edited
// by hand, or when its line endings or its encoding are converted.
import unicode
import ./tags { Tag, Walk }

// Whether the value plainly goes on past its length. That isn't known of one with characters beyond
// ASCII, since some loggers count those in bytes and some in characters.
pub fn stops_short(tag: Tag) -> Bool {
  value = tag.value()
  byte = tag.rest.get(value.size) else return false
  goes_on = if byte < 128 {
    byte.is_letter() or byte.is_digit() or byte == '/'
  } else {
    // Qu isn't the whole of Québec, in UTF-8 or in Latin-1, and however its accent was typed.
    next = if tag.rest.decode_char(value.size) is some((decoded, _)) { decoded } else { Char(byte) }
    unicode.is_letter(next) or unicode.category(next) is :decimal_number | :nonspacing_mark
  }

  goes_on and value.is_ascii()
}

// Whether an <EOH> begins in the value. A header that lost its end that way would give its own
// places to the next record.
pub fn takes_in_eoh(tag: Tag) -> Bool {
  for at, byte in tag.value() {
    if byte == '<'
        and tag.rest[at..].first_items(5).lower_ascii().utf8() is some("<eoh>" | "<eoh:") {
      return true
    }
  }

  false
}

// Whether the value ends inside another field, in a way that could change what's read. A listener's
// report that lost its flag that way would pass for a confirmation.
pub fn is_harmful_overrun(tag: Tag, is_read: fn(Tag) -> Bool) -> Bool {
  value = tag.value()
  var walk = Walk(tag.rest, tag.section), last_end = 0, costs_a_field = is_read(tag)
  while last_end < value.size and walk.next() is some(inner) and inner.start < value.size {
    costs_a_field = costs_a_field or is_read(inner)
    last_end = inner.value_end()
  }

  if last_end <= value.size { return false }

  // What's left of the other field would be searched for tags, so it mustn't quote one.
  left = tag.rest[value.size..].first_items(last_end - value.size)
  costs_a_field or Walk(left, tag.section).first() is not none or tags.cut_off(left) is not none
}
