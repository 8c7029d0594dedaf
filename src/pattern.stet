// Reads a pattern file, in the plain format or as an MSI (Planet) file. README.md describes both.
import ./cut { Cut, Plane, Reading, Strength }
import ./headers { Header, Key }
import ./units { Decibels, Degrees, read_number }

const separators = ascii_set(" \t,;")

pub data Pattern {
  name: Text?,
  horizontal: Cut,
  vertical: Cut,
  headers: List<Header> = [],
  has_losses: Bool = false,
}

// How far the vertical cut's peak is under the one that a GAIN line is for. Losses are from the
// antenna's own peak, which that cut may miss.
pub fn Pattern.vertical_loss(self) -> Strength {
  if @has_losses { -@vertical.peak_strength } else { 0 }
}

pub table Problem  | message: Str {
  no_heading       | "expected the heading \"horizontal\" or \"vertical\" before the readings"
  bad_heading      | "a heading can only be followed by a count of its readings"
  repeated_heading | "this cut has already been given"
  bad_reading      | "expected an angle in degrees and a strength in dB"
  out_of_range     | "a strength has to be within 1,000,000 dB of zero"
  negative_loss    | "a heading with a count is followed by losses, which can't be negative; for strengths, remove the count"
  no_small_loss    | "a heading with a count is followed by losses, but none is 3 dB or less; for strengths, remove the count"
  missing_count    | "only the other heading has a count; both need a count, or neither"
  repeated_angle   | "this angle has already been given another strength"
  wrong_count      | "this heading's count isn't the number of readings that follow it"
  too_few          | "this cut needs readings in at least three directions"
}

pub type Invalid = line(Int, Problem) | missing(Plane)

pub fn Invalid.message(self) -> Text {
  match self {
    :line(number, problem) => "line {number}: {problem.message}"
    :missing(plane) => "there's no {plane.name} cut"
  }
}

// The lines from one heading to the next. Only an MSI file's headings give a count.
type Section {
  plane: Plane,
  line_number: Int,
  stated_count: Int?,
  count: Int = 0,
  strengths: Map<Degrees, Strength> = Map(),
}

fn Section.has_losses(self) -> Bool { @stated_count is not none }

pub fn parse(text: Str) -> Pattern {
  (pattern, sections) = read_cuts(text)
  check_losses(sections)
  check_both_counted(sections)
  pattern
}

// Whether the text has two cuts that can be read. If its counts leave it in doubt whether they're
// strengths or losses, `parse` refuses it, but it's still somebody's measurements.
pub fn has_measurements(text: Str) -> Bool {
  _ = read_cuts(text) catch _ { return false }
  true
}

// Takes each heading's word for whether strengths or losses follow it.
fn read_cuts(text: Str) -> (Pattern, List<Section>) {
  var name: Text? = none, sections = List<Section>(), headers = List<Header>()
  for index, line in text.trim_prefix("\u{feff}").lines() {
    line_number = index + 1
    fields = line.cut('#').0.split_in(separators).filter(field => not field.is_empty())
    first = fields.first() else continue
    keyword = first.lower_ascii()
    {
      if Plane.from_name(keyword) is some(plane) {
        if sections.any(section => section.plane == plane) { fail Problem.repeated_heading }
        sections.push(Section { plane, line_number, stated_count: stated_count(fields[1..]) })
      } else if not sections.is_empty() {
        sections[sections.size - 1].add(fields)
      } else if starts_as_reading(fields) {
        fail Problem.no_heading
      } else if keyword == "name" {
        name = name_after(first, line)
      } else if Key.from_name(keyword) is some(key) {
        headers.push(Header {
          key,
          line_number,
          words: fields[1..].map(word => word.lower_ascii()),
        })
      }
    } catch problem {
      fail Invalid.line(line_number, problem)
    }
  }

  (horizontal, vertical) = (cut_in(sections, :horizontal), cut_in(sections, :vertical))
  has_losses = sections.any(section => section.has_losses())
  (Pattern { name, horizontal, vertical, headers, has_losses }, sections)
}

// A title may start with one number, as "2.4 GHz sector" does.
fn starts_as_reading(fields: [Str]) -> Bool {
  fields is [angle, value, ..] and angle.to_float() is not none and value.to_float() is not none
}

// Losses are from the antenna's peak, so if none is small, they're more likely to be strengths.
fn check_losses(sections: [Section]) {
  first = sections.first_where(section => section.has_losses()) else return
  has_small_loss = sections.any(section => {
    section.has_losses() and section.strengths.any((_, strength) => strength >= -3)
  })

  if not has_small_loss { fail Invalid.line(first.line_number, :no_small_loss) }
}

fn check_both_counted(sections: [Section]) {
  bare = sections.first_where(section => not section.has_losses()) else return
  if sections.any(section => section.has_losses()) {
    fail Invalid.line(bare.line_number, :missing_count)
  }
}

// A name may have separators or a # inside it, so it's taken from the line and not from the fields.
fn name_after(keyword: Str, line: Str) -> Text? {
  rest = line.cut_text(keyword).1 else panic("the keyword is a field of the line")
  name = rest.trim().trim_chars(separators)
  if name.is_empty() { none } else { name }
}

fn stated_count(fields: [Str]) -> Int? {
  match fields {
    [] => none
    [count] => count.to_int() else fail Problem.bad_heading
    else => fail Problem.bad_heading
  }
}

fn Section.add(edit self, fields: [Str]) {
  [angle_text, value_text] = fields else fail Problem.bad_reading
  angle = read_number<Degrees>(angle_text) else fail Problem.bad_reading
  number = read_number<Decibels>(value_text) else fail Problem.bad_reading
  value = Strength.of(number) else fail Problem.out_of_range

  // Strengths that were taken for losses would turn the pattern inside out.
  is_loss = @has_losses()
  if is_loss and value < 0 { fail Problem.negative_loss }
  strength = if is_loss { -value } else { value }
  if @strengths.get_or_insert(angle, strength) != strength { fail Problem.repeated_angle }
  @count += 1
}

fn cut_in(sections: [Section], plane: Plane) -> Cut {
  section = sections.first_where(each => each.plane == plane) else fail Invalid.missing(plane)
  if section.stated_count is some(stated) and stated != section.count {
    fail Invalid.line(section.line_number, :wrong_count)
  }

  readings = section.strengths.map((angle, strength) => Reading { angle, strength })
  Cut.from_readings(readings) else fail Invalid.line(section.line_number, :too_few)
}
