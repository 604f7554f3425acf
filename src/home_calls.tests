// The part that the tables play is compared with a model, in models/home_calls.tests.

fn without_tables(a: Call, b: Call) -> Bool {
  Station(a, Atlas.new(), Date { year: 2024, month: 3, day: 1 }).shares_home(b)
}

test "portable forms share a home call" {
  expect without_tables(each("W1AW", "W1AW/4", "DL/W1AW"), each("W1AW/P", "VP2E/W1AW", "W1AW/DL"))
  expect without_tables("RAEM/P", "RAEM")
  expect not without_tables(each("VP2E/W1AW", "DL/W1AW/P"), each("VP2E/K1A", "DL/K1A/P", "W1AWA"))
}

test "an only name is the home call, whatever it looks like" {
  expect without_tables("DL2024/P", each("DL2024/QRP", "DL2024/4/MM"))
  expect not without_tables("DL2024/P", each("DL202/P", "DL20245/P"))
}
