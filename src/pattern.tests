import ./antennas { Antenna }
import ./cut { Level }
import ./helpers { cut_of }

const horizontal = "horizontal\n0 17\n120 2\n240 -3\n"
const vertical = "vertical\n0 0\n120 -20\n240 -30\n"

const expected = Pattern {
  name: none,
  horizontal: cut_of([(0, 17), (120, 2), (240, -3)]),
  vertical: cut_of([(0, 0), (120, -20), (240, -30)]),
}

test "the cuts may come in either order" {
  expect parse(horizontal + vertical) == expected
  expect parse(vertical + horizontal) == expected
}

test "comments, commas, capitals, CR LF and a byte-order mark are accepted" {
  text = "\u{feff}Horizontal,\r\n# in dBi\r\n\r\n0,17 # peak\r\n 120;\t2\r\n-120, -3e0\r\n"
  expect parse(text + vertical) == expected
}

test "an MSI file's values are losses, and its gain and frequency lines are kept" {
  text = """
    NAME Panel #2, 65°
    FREQUENCY 1800
    GAIN 17 dBi
    HORIZONTAL 3
    0 0.00
    120 15.00
    240 20.00
    VERTICAL 3
    0 -0.00
    120 20.00
    240 30.00
    """
  headers: List<Header> = [
    Header { key: :frequency, line_number: 2, words: ["1800"] },
    Header { key: :gain, line_number: 3, words: ["17", "dbi"] },
  ]
  expect parse(text) == Pattern {
    ..expected,
    name: "Panel #2, 65°",
    horizontal: cut_of([(0, 0), (120, -15), (240, -20)]),
    headers,
    has_losses: true,
  }
}

test "a reading may be repeated, but not contradicted" {
  expect parse(horizontal + "120 2.0\n" + vertical) == expected
  expect parse(horizontal + "120 3\n" + vertical) fails :line(5, :repeated_angle)
}

test "a damaged reading is refused with its line" {
  reading = each("10", "10 1 2", "ten 1", "10 nan", "10 -inf", "1e99 0", "10 0,25", "name x")
  expect parse("{horizontal}{reading}\n{vertical}") fails :line(5, :bad_reading)
}

test "a file with the wrong shape is refused" {
  expect parse("") fails :missing(:horizontal)
  expect parse(horizontal) fails :missing(:vertical)
  expect parse("0 1\n" + horizontal) fails :line(1, :no_heading)
  expect parse("horizontal cut\n") fails :line(1, :bad_heading)
  expect parse(horizontal + horizontal) fails :line(5, :repeated_heading)
  expect parse(horizontal + "10 1000001\n") fails :line(5, :out_of_range)
  expect parse(horizontal + "vertical\n0 0\n90 -3\n") fails :line(5, :too_few)
  expect parse(horizontal + "vertical 3\n0 0\n90 -3\n") fails :line(7, :negative_loss)
  expect parse(horizontal + "vertical 4\n0 0\n90 3\n180 9\n") fails :line(5, :wrong_count)
}

test "a missing count is only reported if the file has no other fault" {
  counted = "horizontal 3\n0 0\n120 10\n240 10\n"
  expect parse(counted + vertical) fails :line(5, :missing_count)
  expect parse(vertical + counted) fails :line(1, :missing_count)
  expect parse(counted) fails :missing(:vertical)
  expect parse(counted + vertical + "x\n") fails :line(9, :bad_reading)
  expect parse("vertical\n0 0\n" + counted) fails :line(1, :too_few)
  expect parse(vertical + counted + "300 5\n") fails :line(5, :wrong_count)
}

test "two readable cuts are measurements, even if their counts get them refused" {
  counted = "horizontal 3\n0 9\n120 10\n240 10\n"
  expect has_measurements(horizontal + vertical) and has_measurements(counted + vertical)
  expect has_measurements(counted + counted.replace("horizontal", "vertical"))
  expect not has_measurements(each("", horizontal, "{horizontal}{vertical}x\n"[..]))
}

test "a damaged file never causes a panic" (position: u16, new_byte: u8?) {
  var input = copy "name x\nhorizontal 3\n0 0\n120 1e1\n240 3\n{vertical}".bytes
  at = Int(position) % input.size
  if new_byte is some(byte) { input[at] = byte } else { input.truncate(at) }
  _ = parse(input.utf8_lossy()) catch _ { return }
}

// The lines of a file that has this cut twice. An MSI file has counts and losses.
fn lines_for(cut: Cut, is_msi: Bool, separator: Str) -> List<Text> {
  readings: List<Text> = cut.samples.reversed().map(sample => {
    "{sample.angle - 360}{separator}{if is_msi { -sample.level } else { sample.level + 17 }}"
  })

  Plane.all.flat_map(plane => {
    heading: Text = if is_msi { "{plane.name} {readings.size}" } else { plane.name }
    [heading] + readings
  })
}

test "any pattern reads back, in either format" (antenna: Antenna, is_msi: Bool) {
  text = lines_for(antenna.cut(), is_msi, each(" ", "\t", ", ", ";")).join("\n")
  peak: Strength = if is_msi { 0 } else { 17 }
  cut = cut_of(antenna.cut().samples.map(sample => (sample.angle, Strength(sample.level + peak))))
  expect cut.samples == antenna.cut().samples
  expect parse(text) == Pattern { name: none, horizontal: cut, vertical: cut, has_losses: is_msi }
}

type Padding = List<u8> where it.size <= 3

fn separators_for(padding: Padding) -> Text {
  padding.map(choice => [" ", "\t", ",", ";"][choice % 4]).join("")
}

test "a name reads back whole, whatever separates it from the rest of its line" (
  first: u8,
  before: Padding,
  after: Padding,
) {
  name: Text? = each(none, "X", "name", "Panel #2, 65°; tilted")
  line =
    "Name{separators_for([first])}{separators_for(before)}{name else ""}{separators_for(after)}"
  expect parse("{line}\n{horizontal}{vertical}") == Pattern { ..expected, name }
}

table Token | text: Str | is_number: Bool {
  whole     | "742215"  | true
  decimal   | "2.4"     | true
  negative  | "-3e0"    | true
  word      | "GHz"     | false
  with_unit | "65°"     | false
  band      | "700-960" | false
  comment   | "#5"      | false
}

type Title = List<Token> where it.size <= 4

test "a line before the first heading changes nothing, unless it starts with two numbers" (
  titles: List<Title>,
  first: u8,
  more: Padding,
) {
  separator = separators_for([first]) + separators_for(more)
  lines = titles.map(title => title.map(token => token.text).join(separator))
  text = "{lines.join("\n")}\n{horizontal}{vertical}"
  if titles.find_where(title => title is [a, b, ..] and a.is_number and b.is_number) is some(at) {
    expect parse(text) fails Invalid.line(at + 1, :no_heading)
  } else {
    expect parse(text) == expected
  }
}

test "an unreadable line is reported wherever it is in either cut" (
  antenna: Antenna,
  is_msi: Bool,
  position: u8,
) {
  var lines = lines_for(antenna.cut(), is_msi, " ")
  at = 1 + Int(position) % lines.size
  lines.insert(at, each("7", "7 1 1", "x 1", "7 1dB", "7° 1", "7 −1", "gain 17", "name x", "end"))
  expect parse(lines.join("\n")) fails Invalid.line(at + 1, :bad_reading)
}

test "a spreadsheet's commas aren't part of the name, and an empty name is none" {
  expect parse("name,Panel,\n{horizontal}{vertical}").name == "Panel"
  expect parse("NAME\n{horizontal}{vertical}").name is none
}

// One cut of a file. Its smallest value is `least`, wherever that falls among its readings.
data Listing { antenna: Antenna, has_count: Bool, least: Least }
type Least = just_over_3 | exactly_3 | zero | sixty

fn Listing.lines(self, plane: Plane) -> List<Text> {
  least: Decibels = match @least {
    :zero => 0
    :exactly_3 => 3
    :just_over_3 => 3.000001
    :sixty => 60
  }

  readings: List<Text> =
    @antenna.cut().samples.map(sample => "{sample.angle} {least - sample.level}")
  heading: Text = if @has_count { "{plane.name} {readings.size}" } else { plane.name }
  [heading] + readings
}

test "both cuts are read alike, and only as losses if one value in either is 3 dB or less" (
  first: Listing,
  second: Listing,
) {
  planes: [Plane; 2] = each([:horizontal, :vertical], [:vertical, :horizontal])
  lines = ["name x"] + first.lines(planes[0]) + second.lines(planes[1])
  counted = [first, second].filter(listing => listing.has_count)
  is_believable = counted.is_empty() or counted.any(listing => listing.least is :zero | :exactly_3)
  (earlier, later) = (2, 2 + first.lines(planes[0]).size)
  (with_count, without) = if first.has_count { (earlier, later) } else { (later, earlier) }
  found = parse(lines.join("\n")) catch e {
    expect not is_believable or counted.size == 1
    (heading, advice) = if is_believable {
      (without, "both need a count, or neither")
    } else {
      (with_count, "remove the count")
    }

    expect e is :line(number, _) and number == heading and e.message().ends_with(advice)
    return
  }

  expect is_believable and counted.size == if found.has_losses { 2 } else { 0 }

  // A cut's strongest reading is its largest value, or its smallest if they're losses.
  for at, listing in [first, second] {
    cut = if planes[at] == :horizontal { found.horizontal } else { found.vertical }
    original = listing.antenna.cut().samples
    lowest = original.map(sample => sample.level).min() else panic("a cut has samples")
    for n, sample in cut.samples {
      level = original[n].level
      expect sample.level == if found.has_losses { level } else { Level(lowest - level) }
    }
  }
}
