// Transmission modes, in the groups by which contacts are confirmed and credited.

pub type Mode = cw | phone | digital | image

// ADIF's modes, and the submodes and group names that logs often have instead. They're all
// listed, here or by family, so that a slip such as SBB is refused and not credited as digital.
table names(mode: Mode) -> List<Text> {
  :cw      => words("CW PCW")
  :phone   => words("PHONE SSB USB LSB AM FM DIGITALVOICE C4FM DMR DSTAR FREEDV M17")
  :image   => words("IMAGE ATV FAX SSTV")
  :digital => words(digital_names)
}

const digital_names = """
  DIGITAL DATA AMTOR AMTORFEC ARDOP ASCI CHIP CHIP64 CHIP128 CLO CONTESTI DOMINO DOMINOF DYNAMIC
  FMHELL FSK FSK31 FSK441 FST4 FST4W FT4 FT8 GTOR HELL HELL80 HFSK ISCAT JS8 JT4 JT44 JT4A JT4B
  JT4C JT4D JT4E JT4F JT4G JT65 JT65A JT65B JT65C JT6M JT9 MFSK MSK144 MT63 MTONE OFDM OLIVIA
  OPERA PAC PAC2 PAC3 PAX PAX2 PKT PSK PSK63F PSK2K PSKAM10 PSKAM31 PSKAM50 PSKFEC31 PSKHELL Q15
  Q65 QRA64 ROS RTTY RTTYM T10 THOR THRB THRBX TOR V4 VARA VOI WINMOR WSPR
  """

fn words(text: Str) -> List<Text> { text.words().map(word => copy word) }

const by_name: Map<Text, Mode> =
  Map.of_pairs(Mode.all.flat_map(mode => names(mode).map(name => (name, mode))))

// Each of these digital modes comes in many speeds, which are named by a number, as in PSK250.
const numbered_families: [Str] = ["PSK", "BPSK", "QPSK", "MFSK"]

fn is_numbered_digital(name: Str) -> Bool {
  numbered_families.any(family => {
    number = name.strip_prefix(family) else return false
    not number.is_empty() and number.bytes.all(byte => byte.is_digit())
  })
}

pub fn group_of(name: Str) -> Mode? {
  capitals = name.upper_ascii()
  if is_numbered_digital(capitals) { :digital } else { by_name.get(capitals) }
}

expect group_of("cw") == :cw
expect group_of(each("SSB", "usb", "FM", "DIGITALVOICE")) == :phone
expect group_of(each("FT8", "RTTY", "DATA", "WSPR", "ofdm", "PSK63F")) == :digital
expect group_of("SSTV") == :image
expect group_of(each("SBB", "")) is none

test "no mode is in the wrong group, or in two" {
  expect group_of(each("CW", "PCW")) == :cw
  expect group_of(each("PHONE", "SSB", "USB", "LSB", "AM", "FM")) == :phone
  expect group_of(each("DIGITALVOICE", "C4FM", "DMR", "DSTAR", "FREEDV", "M17")) == :phone
  expect group_of(each("IMAGE", "ATV", "FAX", "SSTV")) == :image
  expect by_name.count((_, mode) => mode != :digital) == 18
  expect by_name.size == Mode.all.sum(mode => names(mode).size)
}

test "PSK and MFSK are digital with any number, in any case" (number: u32, small_letters: u8) {
  family = each("PSK", "BPSK", "QPSK", "MFSK")
  at = Int(small_letters) % (family.size + 1)
  expect group_of("{family[..at].lower_ascii()}{family[at..]}{each("", "0")}{number}") == :digital
}

test "a number doesn't make any other name a mode" (number: u32) {
  expect group_of("{each("", "PKS", "8PSK", "XPSK", "OFDM", "CW", "SSB")}{number}") is none

  family = each("PSK", "BPSK", "QPSK", "MFSK")
  for rest in [
    "{number}O",
    "{number}.5",
    "-{number}",
    "+{number}",
    " {number}",
    "{number}\u{663}",
  ] {
    expect group_of(family + rest) is none
  }
}

expect group_of(each("BPSK", "QPSK")) is none
