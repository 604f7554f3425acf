// Finds ADIF's tags, such as <CALL:4> and <EOR>, among the text that may stand between them.
import unicode

// A header is free text, so more of what's in angle brackets is plain text there.
pub type Section = header | record

pub data Tag {
  name: [u8],
  length: Size?,
  start: Size,       // Where its < is.
  end: Size,         // Just past its >.
  rest: [u8],        // All the text from `end` on, which begins with its value.
  section: Section,  // What the text was read as.
}

pub fn Tag.is_named(self, name: Str) -> Bool { @name.equals_no_case_ascii(name) }
pub fn Tag.shown(self) -> Text { @name.utf8_lossy().upper_ascii() }

// As much of the value as the text has.
pub fn Tag.value(self) -> [u8] { @rest.first_items(@length else 0) }

// Where the length says that the value ends, which may be past the end of the text.
pub fn Tag.value_end(self) -> Int { @end + (@length else 0) }

fn Tag.is_plain_text(self) -> Bool {
  not is_name(@name) or (@section is :header and @length is none and not @is_named("eoh"))
}

// <14:30> and <at 9:45> don't name fields.
fn is_name(text: [u8]) -> Bool {
  if text.any(byte => byte.is_space()) { return false }
  text.any(byte => byte.is_letter()) or text.utf8_lossy().chars.any(unicode.is_letter)
}

// Goes from tag to tag, and steps over each one's value.
pub type Walk { text: [u8], section: Section, pub readonly at: Int }

pub fn Walk.new(text: [u8], section: Section, from: Size = 0) -> Walk {
  Walk { text, section, at: from }
}

pub Walk is Iterator {
  fn next(edit self) -> Tag? {
    if @at > @text.size { return none }

    var from = @at
    loop {
      first_open = from + try @text[from..].find('<')
      close = first_open + try @text[first_open..].find('>')
      start = @text[..close].find_last('<') else panic("there's one at first_open")
      (name, details) = @text[start + 1..close].cut(':')
      length = if details is some(text) { parse_length(text.cut(':').0) } else { none }
      end = close + 1
      tag = Tag { name, length, start, end, rest: @text[end..], section: @section }
      if not tag.is_plain_text() {
        @at = tag.value_end()
        return tag
      }

      from = end
    }
  }
}

fn parse_length(digits: [u8]) -> Size? { Size.of(try digits.parse_digits(10)) }

// Where a tag begins that the text ends inside. <CAL is one, and so is a lone <, but not <3.
pub fn cut_off(text: [u8]) -> Size? {
  open = try text.find_last('<')
  rest = text[open + 1..].trim_end()
  if rest.has('>') { return none }
  if rest.is_empty() or is_name(rest.cut(':').0) { open } else { none }
}
