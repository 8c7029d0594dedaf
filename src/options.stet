// The command line. The comments on Options are its help.
import cli
import ./ground { Height, Tilt }
import ./headers
import ./link { Exponent, Frequency, Gain, Link, Power, free_space }
import ./pattern { Pattern }
import ./plan { Goal, Site }
import ./ranges { Range }
import ./scale { Scale }
import ./turns { Depth }
import ./units { Degrees, Meters, read_number }

// Charts an antenna's beams and gaps, and where they land as it's tilted.
pub data Options {
  file: cli.File?,        // the pattern; without it, standard input is read
  out: cli.File?,         // save the result here instead of printing it
  text: Bool,             // write the findings as text instead of SVG
  report: Bool,           // with -o NAME.svg, also save the text as NAME.txt
  scale: Scale = 40,      // the decibels from a chart's rim to its center
  depth: Depth = 3,       // a rise or a dip smaller than this is a ripple
  height: Height?,        // the antenna's height above the ground
  tilts: TiltList?,       // the tilts to compare, positive downward, such as 0,2,4,6
  range: RangeOption?,    // the distances to cover, such as 200-800
  power: Power?,          // what feeds the antenna
  need: Power?,           // the least usable signal, which then decides what's covered
  gain: Gain?,            // the gain at the vertical cut's peak, in place of the file's GAIN line
  frequency: Frequency?,  // the frequency, in place of the file's FREQUENCY line
  exponent: Exponent?,    // how fast the signal fades, from 2 (free space, the default) to 6
}
  where (height is none) == (tilts is none), "--height and --tilts go together",
    range is none or tilts is not none, "--range needs --height and --tilts",
    (power is none) == (need is none), "--power and --need go together",
    need is none or range is not none, "--power and --need require --range",
    gain is none or need is not none, "--gain needs --power and --need",
    frequency is none or need is not none, "--frequency needs --power and --need",
    exponent is none or need is not none, "--exponent needs --power and --need",
    not (report and text), "--report doesn't go with --text",
    not report or (out is some(picture) and picture.text().lower_ascii().ends_with(".svg")),
    "--report requires -o with a name that ends in .svg"

pub Options is cli.Cli {
  file as "FILE",
  out as "-o --out FILE",
  scale as "--scale DB",
  depth as "--depth DB",
  height as "--height METERS",
  tilts as "--tilts DEGREES",
  range as "--range METERS",
  power as "--power DBM",
  need as "--need DBM",
  gain as "--gain DBI",
  frequency as "--frequency MHZ",
  exponent as "--exponent N"
}

// The picture's path, with .txt in place of its final .svg.
pub fn Options.report_path(self) -> Path? {
  if not @report { return none }
  picture = (try @out).setting()

  // To with_extension, a dot that begins a name starts no extension.
  if "/{picture.path_text()}".lower_ascii().ends_with("/.svg") {
    return "{picture.parent_folder()}/.txt"
  }

  renamed = picture.with_extension("txt") else panic("the picture's name ends in .svg")
  "{renamed}"
}

pub fn Options.site(self, antenna: Pattern) -> Site? {
  Site { height: try @height, tilts: (try @tilts).tilts, goal: @goal(antenna) }
}

fn Options.goal(self, antenna: Pattern) -> Goal? {
  Goal { range: (try @range).range, link: @link(antenna) }
}

fn Options.link(self, antenna: Pattern) -> Link? {
  Link {
    power: try @power,
    need: try @need,
    gain: @gain else headers.gain(antenna.headers, antenna.vertical_loss()),
    frequency: @frequency else headers.frequency(antenna.headers),
    exponent: @exponent else free_space,
  }
}

pub type TiltList { tilts: List<Tilt> }

pub TiltList is Shown {
  fn text(self) -> Text { @tilts.map(tilt => "{tilt}").join(",") }
}

pub TiltList is FromText {
  misfit = "must be angles from -90 to 90 with commas between them, such as 0,2,4"

  fn read(text: Str) -> TiltList? {
    var tilts = List<Tilt>()
    for item in text.split(',') {
      tilts.push_unique(try Tilt.of(try read_number<Degrees>(item)))
    }

    TiltList { tilts }
  }
}

pub type RangeOption { range: Range }

pub RangeOption is Shown {
  fn text(self) -> Text { "{@range.near}-{@range.far}" }
}

pub RangeOption is FromText {
  misfit = "must be a distance and a larger one, such as 200-800"

  fn read(text: Str) -> RangeOption? {
    (first, second) = text.cut('-')
    near = try read_number<Meters>(first)
    far = try read_number<Meters>(try second)
    if 0 <= near < far { RangeOption { range: Range { near, far } } } else { none }
  }
}
