// The kinds of place that awards count, and the states, zones and grid squares that records give.

// Several places are always shown in this order.
pub type Kind = territories | states | zones | grids

// A place's name as it's shown, such as Hawaii, HI, Zone 31 or BL11. Within a kind, each place has
// just one.
pub type Place = Text

// What one record gives. A log may have millions of records, so this holds no Text.
pub type Places { state: State? = none, zone: Zone? = none, grid: Grid? = none }

type State = [u8; 3]  // It's padded with spaces.
type Zone = u8 where 1 <= it <= 40
type Grid = [u8; 4]

// Takes values as they're written in ADIF. One that doesn't fit is taken as absent.
pub fn Places.new(state: Str = "", zone: Str = "", grid: Str = "") -> Places {
  Places {
    state: parse_state(state.trim()),
    zone: parse_zone(zone.trim()),
    grid: parse_grid(grid.trim()),
  }
}

fn parse_state(text: [u8]) -> State? {
  if not (1 <= text.size <= 3 and text.all(byte => byte.is_letter() or byte.is_digit())) {
    return none
  }

  var state: State = [' '; 3]
  for at, byte in text { state[at] = byte.upper_ascii() }
  state
}

fn parse_zone(text: [u8]) -> Zone? { Zone.of(try text.parse_digits(10)) }

fn parse_grid(text: [u8]) -> Grid? {
  [first, second, third, fourth, ..] = text else return none
  grid = [first.upper_ascii(), second.upper_ascii(), third, fourth]
  if grid is ['A'..='R', 'A'..='R', '0'..='9', '0'..='9'] { grid } else { none }
}

const zone_names: List<Text> = List.filled_by(40, at => "Zone {(at + 1).zero_pad(2)}")

// Borrows the place's name. A record gives no territory, as that comes from its call sign.
pub fn Places.get(self, kind: Kind) -> Str? {
  match kind {
    :territories => none
    :states => @state?.trim().utf8()
    :zones => zone_names[(try @zone) - 1]
    :grids => @grid?.utf8()
  }
}

// Reads one place of this kind, as it would be read from a record.
pub fn Kind.read(self, text: Str) -> Place? {
  given = match self {
    :territories => return none
    :states => Places(state: text)
    :zones => Places(zone: text)
    :grids => Places(grid: text)
  }

  copy try given.get(self)
}

pub Places is Shown {
  fn text(self) -> Text { "{Kind.all.filter_map(kind => @get(kind))}" }
}

// What several records give together: whatever any gives, but no kind on which two disagree.
pub fn Places.agreed(all: [Places]) -> Places {
  claim result.is_agreed_by(all)

  Places {
    state: undisputed(all, each => each.state),
    zone: undisputed(all, each => each.zone),
    grid: undisputed(all, each => each.grid),
  }
}

pub spec fn Places.is_agreed_by(self, all: [Places]) -> Bool {
  is_undisputed(@state, all, each => each.state)
    and is_undisputed(@zone, all, each => each.zone)
    and is_undisputed(@grid, all, each => each.grid)
}

// Pooling makes no place up.
pub proof fn some_record_gives(agreed: Places, kind: Kind, all: [Places]) {
  require agreed.is_agreed_by(all)
  claim agreed.get(kind) is none or any each in all { each.get(kind) == agreed.get(kind) }
}

spec fn is_undisputed<T: Exact>(found: T?, all: [Places], value: fn(Places) -> T?) -> Bool {
  if found is none {
    every a in all {
      value(a) is none or any b in all { value(b) is not none and value(b) != value(a) }
    }
  } else {
    (any each in all { value(each) == found })
      and every each in all { value(each) is none or value(each) == found }
  }
}

fn undisputed<T: Plain + Equal>(all: [Places], value: fn(Places) -> T?) -> T? {
  first = value(try all.first_where(each => value(each) is not none))
  if all.all(each => value(each) is none or value(each) == first) { first } else { none }
}
