// A model of which call signs are forms of one another, by the rules in README.md and NOTES.md. Its
// call signs are built from their parts, so it never has to take one apart.
import ../assessment { assess }
import ../calls { Call }
import ../helpers { record }
import ../territory_table

const parts_table = """
  match,territory,from,to
  VP2E,Anguilla,,
  VK9X,Christmas Island,,2023-12-31
  VK9C,,2024-01-01,
  ZK1?,Cook Islands,,
  =ZK1A,Cook Islands,,
  KH6,Hawaii,,
  F,France,,
  W,United States,,
  DL,Germany,,
  """

table Part     | text: Str | looks_whole: Bool | is_listed: [Bool; 2] {
  w1aw         | "W1AW"    | true              | [false, false]
  k1abc        | "K1ABC"   | true              | [false, false]
  event        | "DL2024"  | false             | [false, false]
  king         | "JY1"     | false             | [false, false]
  anguilla     | "VP2E"    | true              | [true, true]
  lapsed       | "VK9X"    | true              | [true, false]
  no_territory | "VK9C"    | true              | [false, true]
  wildcard     | "ZK1A"    | true              | [false, false]
  hawaii       | "KH6"     | false             | [true, true]
  france       | "F"       | false             | [true, true]
}

table Suffix | text: Str {
  bare       | ""
  portable   | "/P"
  area       | "/4"
  at_sea     | "/MM"
  aloft      | "/AM"
  low_power  | "/QRP"
  several    | "/MM2/100"
}

data Signed { parts: List<Part>, suffix: Suffix }

fn Signed.call(self) -> Call { Call(@parts.map(each => each.text).join("/") + @suffix.text) }
fn Signed.is_bare(self) -> Bool { @parts.size == 1 and @suffix is :bare }

// `year` is 0 for 2023, and 1 for 2024.
fn Signed.home(self, year: Int) -> Part? {
  if @parts is [only] { return only }
  unlisted = @parts.filter(each => not each.is_listed[year])
  look_alike = @parts[0].looks_whole == @parts[1].looks_whole
  if look_alike and unlisted.size == 1 { unlisted[0] } else { none }
}

// Without the tables, a call sign is a form of another if it has all that could be that one's home.
fn Signed.is_plainly_form_of(self, other: Signed) -> Bool {
  needed = other.parts.filter(each => each.looks_whole or other.is_bare())
  not @is_bare() and not needed.is_empty() and needed.all(each => @parts.has(each))
}

// The part alone, and on each side of the other.
fn placings(shared: Part, other: Part) -> List<List<Part>> {
  [[shared], [shared, other], [other, shared]]
}

test "another form of the call sign is shown just when the home call is the same" (
  shared: Part,
  others: [Part; 2],
  suffixes: [Suffix; 2],
) {
  // The two clocks are on either side of the midnight when the tables change.
  times = ["2023-12-31 23:55", "2024-01-01 00:05"]
  atlas = territory_table.read(parts_table)
  for year in 0..2 {
    for logged in placings(shared, others[0]) {
      for sent in placings(shared, others[1]) + [[others[1]]] {
        a = Signed { parts: logged, suffix: suffixes[0] }
        b = Signed { parts: sent, suffix: suffixes[1] }
        if a.call() == b.call() { continue }

        found =
          assess([record(a.call(), times[year])], [record(b.call(), times[1 - year])], atlas, [])
        is_same_home = a.home(year) is some(home) and b.home(year) == home
        expect found.pairing.pairs.is_empty()
        expect found.near_matches.any(near => near.reason is :portable_form)
          == (is_same_home or a.is_plainly_form_of(b) or b.is_plainly_form_of(a))
      }
    }
  }
}
