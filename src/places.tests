fn state(text: Str) -> Place? { Places(state: text).get(:states) }
fn zone(text: Str) -> Place? { Places(zone: text).get(:zones) }
fn grid(text: Str) -> Place? { Places(grid: text).get(:grids) }

test "a state is one to three letters or digits" {
  expect state(each("WA", "wa", "Wa", " wa ")) == "WA"
  expect state("nsw") == "NSW" and state("m") == "M"
  expect state("01") == "01" and state("1") == "1"
  expect state(each("", " ", "WASH", "W A", "W-", "Ö", "Tokyo-to")) is none
}

test "a zone is digits that make 1 to 40" {
  expect zone(each("5", "05", "005", "{"0".repeat(30)}5")) == "Zone 05"
  expect zone("1") == "Zone 01" and zone("40") == "Zone 40"
  expect zone(each("", "0", "41", "261", "+5", "-5", "5.0", "5,6", "Zone 05", "{"9".repeat(30)}"))
    is none
}

test "a grid begins with two letters from A to R and two digits" {
  expect grid(each("FN31", "fn31pr", "Fn31PR55", "FN315", "FN31?", "FN31ü", "FN31,FN32")) == "FN31"
  expect grid("aa00") == "AA00" and grid("rr99") == "RR99"
  expect grid(each("", "FN", "FN3", "SA11", "AS11", "@A11", "FNA1", "FN1A", "31FN", "FN3ü")) is none
}

test "each kind has its own value" {
  given = Places("10", "25", "PM95")
  expect Kind.all.map(kind => given.get(kind) else "none") == ["none", "10", "Zone 25", "PM95"]
  expect Kind.all.all(kind => Places().get(kind) is none)
}

test "records together give what any gives, unless two disagree" {
  expect Places.agreed([Places("CT", grid: "FN31pr"), Places(), Places("??", "05", "fn31")])
    == Places("CT", "5", "FN31")

  washington = Places("WA", "3")
  oregon = Places("OR", "03")
  expect Places.agreed(
    each(
      [washington, washington, oregon],
      [washington, oregon, washington],
      [oregon, washington, washington],
    )
  ) == Places(zone: "3")
}
