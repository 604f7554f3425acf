test "a call sign is read in any case" {
  expect parse(" dl/w1aw/p ") == "DL/W1AW/P"
  expect parse(each("", " ", "/", "W1AW/", "/W1AW", "DL//W1AW", "W1 AW", "W1AW?", "DØX")) is none
}

test "a call sign's names are what's left without its suffixes, which never come first" {
  expect take_apart(each("DL2024", "DL2024/P", "DL2024/4/MM")).names == ["DL2024"]
  expect take_apart("MM/DL2024/P")
    == Parts { names: ["MM", "DL2024"], call_areas: [], is_at_sea_or_aloft: false }
  expect take_apart("W1AW/4/VP2E/AM")
    == Parts { names: ["W1AW", "VP2E"], call_areas: ["4"], is_at_sea_or_aloft: true }
}

test "two names look alike if both look like whole calls, or neither does" {
  expect take_apart("MM/DL2024/P").look_alikes() == LookAlikes { first: "MM", second: "DL2024" }
  expect take_apart("W1AW/4/VP2E").look_alikes() == LookAlikes { first: "W1AW", second: "VP2E" }
  expect take_apart(each("DL2024/P", "DL/W1AW", "VP2E/W1AW/VK9X")).look_alikes() is none
}

test "notes don't move a station" {
  note = each("", "/P", "/M", "/QRP", "/P/QRP", "/LH", "/YOTA", "/100")
  expect whereabouts("DL1ABC{note}") == :under("DL1ABC")
}

test "the notes are a few short ones, long words and numbers" {
  note = each("P", "M", "A", "B", "J", "R", "T", "LH", "YL", "AE", "AG", "KT", "QRP", "25")
  expect whereabouts("DL1ABC/{note}") == :under("DL1ABC")
  expect forms("DL1ABC/{note}") == ["DL1ABC/{note}", "DL1ABC"]
}

test "any other letter is a prefix, and any other two have to be listed as they are" {
  letters = "ABCDEFGHIJKLMNOPQRSTUVWXYZ".chars.map(letter => "{letter}")
  suffixes = letters + letters.flat_map(first => letters.map(second => first + second))
  others = suffixes.filter(suffix => {
    expected: Whereabouts = if suffix.size == 1 { :under(suffix) } else { :exactly(suffix) }
    whereabouts(Call("W1AW/{suffix}")) != expected
  })

  expect others.join(" ") == "A B J M P R T AE AG AM KT LH MM YL"
}

test "a prefix moves a station, on either side of the home call" {
  expect whereabouts(each("KH6/W1AW", "W1AW/KH6", "KH6/W1AW/P", "W1AW/M/KH6")) == :under("KH6")
  expect whereabouts(each("F/G4ABC", "G4ABC/F")) == :under("F")
  expect whereabouts(each("9A/K1A", "K1A/9A")) == :under("9A")
  expect whereabouts("3DA0/K1A") == :under("3DA0")
}

test "M and MM are prefixes only at the front" {
  expect whereabouts("M/W1AW") == :under("M")
  expect whereabouts("MM/W1AW") == :under("MM")
  expect whereabouts(each("W1AW/MM", "W1AW/AM", "DL/W1AW/MM", "W1AW/MM/QRP")) == :at_sea_or_aloft
}

test "a digit changes the call area" {
  expect whereabouts("UA1ABC/9") == :under("UA9")
  expect whereabouts("7K1ABC/2/P") == :under("7K2")
  expect whereabouts("AP2AB/3") == :under("AP3")
  expect whereabouts("RAEM/3") == :unclear
}

test "a country's prefix may end in a digit" {
  expect whereabouts("S51A/3") == :under("S53")
  expect whereabouts("A61AB/2") == :under("A62")
}

// Each call sign is built from its parts, so the answer is known without taking it apart.
test "a call area follows the country's prefix, whatever number the home call has" {
  country = each("B", "F", "G", "I", "M", "R", "EA", "FO", "RA", "C4", "S5", "9A", "2E", "3DA")
  number = each("1", "9", "75", "100", "2024")
  area = each("0", "8")
  expect whereabouts("{country}{number}{each("A", "ABC")}/{area}") == :under("{country}{area}")
}

test "a digit in the country's prefix is never taken for the call area" {
  country = each("A6", "C4", "E7", "H2", "P3", "S5", "T7", "Z3")
  expect whereabouts("{country}{each("A", "ABC")}/2") == :under("{country}2")
}

test "an American call area is on the mainland" {
  expect whereabouts(each("KH6ABC/4", "KG6AB/4", "K1ABC/4")) == :under("K4")
  expect whereabouts("WL7A/6") == :under("W6")
  expect whereabouts("NP4A/2") == :under("N2")
  expect whereabouts(each("AA1A/0", "AH6A/0", "AL7A/0")) == :under("AA0")
  expect whereabouts("AM1A/0") == :under("AM0")
}

test "what the shape doesn't settle isn't guessed" {
  expect whereabouts("VP2E/K1A") == :either(LookAlikes { first: "VP2E", second: "K1A" })
  expect whereabouts(each("DL/W1AW/F", "DL/W1AW/4", "VP2E/W1AW/4", "W1AW/4/5")) == :unclear
}

test "only final notes are dropped from a call sign's forms" {
  expect forms("3D2AG/P/QRP") == ["3D2AG/P/QRP", "3D2AG/P", "3D2AG"]
  expect forms("DL/W1AW/P") == ["DL/W1AW/P", "DL/W1AW"]
  expect forms("W1AW/MM") == ["W1AW/MM"]
  expect forms("RAEM") == ["RAEM"]
}

test "any call sign can be interpreted" (picks: List<u8>) {
  pieces = ["/", "/", "A", "K", "M", "P", "1", "W1AW"]
  call = parse(picks.map(pick => pieces[Int(pick) % pieces.size]).join("")) else return
  _ = whereabouts(call)
  expect forms(call).all(form => call.starts_with(form))
}

test "a slip is one change to a call sign" {
  slipped = each("W1AX", "K1AW", "W1A", "W1AAW", "W1WA", "1WAW")
  expect differ_by_one_slip("W1AW", slipped) and differ_by_one_slip(slipped, "W1AW")
  expect not differ_by_one_slip("W1AW", each("W1AW", "K1AX", "W1", "W1AWAW", "WWA1", "W1XA"))
}
