// The amateur bands, with the names and edges that ADIF gives them.

pub table Band | label: Str | low_mhz: F64 | high_mhz: F64 {
  m2190        | "2190m"    | 0.1357       | 0.1378
  m630         | "630m"     | 0.472        | 0.479
  m560         | "560m"     | 0.501        | 0.504
  m160         | "160m"     | 1.8          | 2.0
  m80          | "80m"      | 3.5          | 4.0
  m60          | "60m"      | 5.06         | 5.45
  m40          | "40m"      | 7.0          | 7.3
  m30          | "30m"      | 10.1         | 10.15
  m20          | "20m"      | 14.0         | 14.35
  m17          | "17m"      | 18.068       | 18.168
  m15          | "15m"      | 21.0         | 21.45
  m12          | "12m"      | 24.89        | 24.99
  m10          | "10m"      | 28.0         | 29.7
  m8           | "8m"       | 40.0         | 45.0
  m6           | "6m"       | 50.0         | 54.0
  m5           | "5m"       | 54.000001    | 69.9
  m4           | "4m"       | 70.0         | 71.0
  m2           | "2m"       | 144.0        | 148.0
  m1_25        | "1.25m"    | 222.0        | 225.0
  cm70         | "70cm"     | 420.0        | 450.0
  cm33         | "33cm"     | 902.0        | 928.0
  cm23         | "23cm"     | 1240.0       | 1300.0
  cm13         | "13cm"     | 2300.0       | 2450.0
  cm9          | "9cm"      | 3300.0       | 3500.0
  cm6          | "6cm"      | 5650.0       | 5925.0
  cm3          | "3cm"      | 10_000.0     | 10_500.0
  cm1_25       | "1.25cm"   | 24_000.0     | 24_250.0
  mm6          | "6mm"      | 47_000.0     | 47_200.0
  mm4          | "4mm"      | 75_500.0     | 81_000.0
  mm2_5        | "2.5mm"    | 119_980.0    | 123_000.0
  mm2          | "2mm"      | 134_000.0    | 149_000.0
  mm1          | "1mm"      | 241_000.0    | 250_000.0
  submm        | "submm"    | 300_000.0    | 7_500_000.0
}

pub Band is Shown {
  fn text(self) -> Text { @label }
}

pub Band is FromText {
  misfit = "must be a band, such as 20m or 70cm"

  fn read(text: Str) -> Band? {
    Band.all.first_where(band => band.label.equals_no_case_ascii(text))
  }
}

pub fn at_frequency(mhz: F64) -> Band? {
  Band.all.first_where(band => band.low_mhz <= mhz <= band.high_mhz)
}

expect Band.read("70CM") == :cm70
expect Band.read("11m") is none
expect at_frequency(each(14.0, 14.074, 14.35)) == :m20
expect at_frequency(each(13.999, 14.351, 14_074.0, -14.0)) is none

test "each band is found by its own name and edges" {
  band = each(Band.all)
  expect Band.read("{band}") == band
  expect at_frequency(band.low_mhz) == band and at_frequency(band.high_mhz) == band
}
