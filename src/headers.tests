import ./pattern

fn headers_of(lines: Str) -> List<Header> {
  pattern.parse("{lines}\nhorizontal\n0 0\n120 0\n240 0\nvertical\n0 0\n120 0\n240 0\n").headers
}

test "a gain is in dBi or dBd, in any letter case" {
  (line, dbi) = each(
    ("GAIN 17 dBi", Gain(17)),
    ("Gain 15.35 dBd", Gain(17.5)),
    ("  gain\t-200 DBI # measured", Gain(-200)),
    ("GAIN 197.85 dBd", Gain(200)),
    ("GAIN -202.15 dBd", Gain(-200)),
  )
  expect gain(headers_of(line), 0) == dbi
}

test "a frequency may have its unit" {
  expect frequency(headers_of(each("FREQUENCY 1800.5", "frequency 1800.5 mHZ"))) == 1800.5
}

test "a gain in another form or out of limits is refused with its line" {
  words = each(
    "",
    "17",
    "dBi",
    "17 dB",
    "17dBi",
    "15,35 dBd",
    "17 dBi typical",
    "nan dBi",
    "200.000001 dBi",
    "197.850001 dBd",
    "9223372036854 dBd",
  )
  expect gain(headers_of("name x\nGAIN {words}"), 0) fails Unusable {
    key: :gain,
    problem: :unreadable(2),
  }
}

test "so is such a frequency" {
  words = each("", "1710-1880", "1,800", "1.8 GHz", "1800MHz", "1800 MHz 2", "0.9", "1000001")
  expect frequency(headers_of("\n\nFREQUENCY {words}")) fails Unusable {
    key: :frequency,
    problem: :unreadable(3),
  }
}

test "a repeated line is refused, even if it agrees, and a missing one is told apart" {
  found = headers_of("GAIN 17 dBi\n# FREQUENCY 900\nFREQUENCY_BAND 900\ngain 17 dBi")
  expect gain(found, 0) fails Unusable { key: :gain, problem: :repeated(4) }
  expect frequency(found) fails Unusable { key: :frequency, problem: :missing }
}
