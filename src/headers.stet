// Reads the gain and the frequency from the lines before a pattern file's first heading. A line is
// only judged when its option is missing, since makers write them in many ways.
import ./cut { Strength }
import ./link { Frequency, Gain }
import ./units { Decibels, Number, read_number }

// A dipole's own gain, which is what dBd is measured from.
const dipole_gain: Decibels = 2.15

// A key's name is both its line's first word and its option.
pub table Key | form: Str {
  gain        | "a gain from -200 to 200 dBi with its unit, as in GAIN 17 dBi or GAIN 15.35 dBd"
  frequency   | "a frequency from 1 to 1,000,000 MHz, as in FREQUENCY 1800"
}

// `words` are those after the key, in lower case.
pub data Header { key: Key, line_number: Int, words: List<Text> }

pub type Problem = missing | repeated(Int) | unreadable(Int)
pub data Unusable { key: Key, problem: Problem }

pub fn Unusable.message(self) -> Text {
  name = @key.name
  match @problem {
    :missing => "--need requires --{name}, or a {name.upper_ascii()} line before the first heading"
    :repeated(line) => "line {line}: the {name} has already been given; remove one, or use --{name}"
    :unreadable(line) => "line {line}: expected {@key.form}; correct it, or use --{name}"
  }
}

// The gain at a place that's `loss` under the one that the line is for.
pub fn gain(headers: [Header], loss: Strength) -> Gain {
  header = only(headers, :gain)
  stated = read_gain(header.words) else fail header.unreadable()
  Gain.of(stated - loss) else fail header.unreadable()
}

pub fn frequency(headers: [Header]) -> Frequency {
  header = only(headers, :frequency)
  read_frequency(header.words) else fail header.unreadable()
}

fn only(headers: [Header], key: Key) -> Header {
  match headers.filter(header => header.key == key) {
    [] => fail Unusable { key, problem: :missing }
    [header] => header
    [_, again, ..] => fail Unusable { key, problem: :repeated(again.line_number) }
  }
}

fn Header.unreadable(self) -> Unusable {
  Unusable { key: @key, problem: :unreadable(@line_number) }
}

fn read_gain(words: [Text]) -> Gain? {
  match words {
    [number, "dbi"] => Gain.of(try read_number<Decibels>(number))
    [number, "dbd"] => Gain.of(try (try read_number<Decibels>(number)).checked_add(dipole_gain))
    else => none
  }
}

fn read_frequency(words: [Text]) -> Frequency? {
  match words {
    [number] | [number, "mhz"] => Frequency.of(try read_number<Number>(number))
    else => none
  }
}
