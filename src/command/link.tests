// The link's numbers: their options, and the file's GAIN and FREQUENCY lines.
import server/scenarios { CommandResult, run_command }
import ./samples { one_beam_findings, pattern_file, sector, sector_site }
import ./tool { expect_signal_report, refusal, with_tool }

test "a link that makes no sense is refused, and the message names the option" with scenarios {
  (arguments, option) = each(
    ("--range 1-2 --power 15", "--need"),
    ("--range 1-2 --need -90", "--power"),
    ("--power 15 --need -90 --gain 1 --frequency 1", "--range"),
    ("--range 1-2 --gain 1", "--gain"),
    ("--range 1-2 --frequency 1", "--frequency"),
    ("--range 1-2 --exponent 2", "--exponent"),
    ("--range 1-2 --power 15 --need -90 --frequency 1", "--gain"),
    ("--range 1-2 --power 15 --need -90 --gain 1", "--frequency"),
  )
  with_tool(() => {
    result = run_command("in --height 30 --tilts 2 {arguments}")
    expect result.exit_code == 2 and result.stdout == "" and result.stderr.contains(option)
  })
}

test "a link's numbers are accepted up to their limits, and no further" with scenarios {
  (option, inside, outside) = each(
    ("--power", "200", "200.000001"),
    ("--power", "-200", "-200.000001"),
    ("--need", "200", "200.000001"),
    ("--need", "-200", "-200.000001"),
    ("--gain", "200", "200.000001"),
    ("--gain", "-200", "-200.000001"),
    ("--frequency", "1", "0.999999"),
    ("--frequency", "1000000", "1000000.000001"),
    ("--exponent", "2", "1.999999"),
    ("--exponent", "6", "6.000001"),
  )
  command = "in --text {sector_site} --power 15 --need -90 --gain 1 --frequency 900 {option}"
  with_tool(() => {
    expect run_command("{command} {inside}").exit_code == 0
    result = run_command("{command} {outside}")
    expect result.exit_code == 2 and result.stdout == "" and result.stderr.contains(option)
  })
}

test "the gain and the frequency come from the file, unless their options are given"
    with scenarios {
  (header, options) = each(
    ("FREQUENCY 1800, Gain 15.35 dBd", ""),
    ("FREQUENCY 1800 MHz, GAIN 3, GAIN 4 dBi", "--gain 17.5"),
    ("FREQUENCY 1710-1880, GAIN 17.5 dBi", "--frequency 1800"),
  )
  with_tool(() => {
    command = "--text {sector_site} --power 15 --need -100 {options}"
    expect run_command(command, input: pattern_file(header: header, vertical: sector)).stdout
      .contains("\nSignal from 15 dBm and 17.5 dBi at 1800 MHz, exponent 2, needing -100 dBm\n")
  })
}

test "a line that's needed has to be there once, and be readable" with scenarios {
  (header, exit_code, message) = each(
    ("GAIN 17 dBi", 2, "--need requires --frequency, or a FREQUENCY line before the first heading"),
    (
      "FREQUENCY 1800, GAIN 15.35",
      1,
      "line 2: expected a gain from -200 to 200 dBi with its unit, as in GAIN 17 dBi or GAIN 15.35 dBd; correct it, or use --gain",
    ),
    (
      "FREQUENCY 900, GAIN 1 dBi, FREQUENCY 1800",
      1,
      "line 3: the frequency has already been given; remove one, or use --frequency",
    ),
  )
  input = pattern_file(header: header, vertical: sector)
  with_tool(() => {
    expect run_command("--text {sector_site} --power 15 --need -100", input: input)
      == refusal(u8(exit_code), message)
    expect run_command("--text {sector_site}", input: input)
      == run_command("--text {sector_site}", input: pattern_file(vertical: sector))
  })
}

// Its vertical cut runs between its beams, and is 10 dB down at best.
const twin_beam = pattern_file(
  header: "FREQUENCY 1800",
  horizontal: "0 10, 30 0, 120 25, 240 25, 330 0",
  vertical: "-10 30, 0 10, 10 25, 30 40",
  headings: ("HORIZONTAL 5", "VERTICAL 4"),
)

const twin_site = "--height 30 --tilts 3 --range 150-600"
const twin_link = "--power 15 --need -95 --exponent 3"

test "an MSI file's gain is lowered by the loss at its vertical cut's peak" with scenarios {
  input = "GAIN 17 dBi\n{twin_beam}"
  summary = "Signal from 15 dBm and 7 dBi at 1800 MHz, exponent 3, needing -95 dBm"
  report = """
    {summary}

    Tilt 3° at a height of 30 m covers 47.5%
      lower edge  343 m, -94.7 dBm
      main beam   572 m, -98.3 dBm
      upper edge  1,146 m, -110.3 dBm
      weakest     600 m, -99.2 dBm
      too weak    364 m to 600 m
      reach       364 m

    Best tilt: 3°, which covers 47.5% of 150 to 600 m

    """
  with_tool(() => {
    expect_signal_report(input, twin_site, twin_link, report)
    expect run_command("{twin_site} {twin_link}", input: input).stdout.contains(">{summary}<")
  })
}

test "the loss that comes off a GAIN line is that of the averaged readings" with scenarios {
  input = pattern_file(
    header: "GAIN 15.35 dBd, FREQUENCY 1800",
    horizontal: "0 0, 120 10, 240 10",
    vertical: "-10 25, 0 4, 10 20, 360 6",
    headings: ("HORIZONTAL 3", "VERTICAL 4"),
  )
  report = """
    {one_beam_findings}
    Signal from 15 dBm and 12.5 dBi at 1800 MHz, exponent 3, needing -95 dBm

    Tilt 3° at a height of 30 m covers 100%
      lower edge  343 m, -89.2 dBm
      main beam   572 m, -92.8 dBm
      upper edge  1,146 m, -104.8 dBm
      weakest     600 m, -93.7 dBm
      reach       644 m

    Best tilt: 3°, which covers 100% of 150 to 600 m

    """
  with_tool(() => {
    expect run_command("--text {twin_site} {twin_link}", input: input)
      == CommandResult { stdout: report }
  })
}

test "--gain is at the vertical cut's peak, even in an MSI file" with scenarios {
  report = """
    Signal from 15 dBm and 12 dBi at 1800 MHz, exponent 3, needing -95 dBm

    Tilt 3° at a height of 30 m covers 100%
      lower edge  343 m, -89.7 dBm
      main beam   572 m, -93.3 dBm
      upper edge  1,146 m, -105.3 dBm
      weakest     600 m, -94.2 dBm
      reach       627 m

    Best tilt: 3°, which covers 100% of 150 to 600 m

    """
  with_tool(() => {
    expect_signal_report("GAIN 17 dBi\n{twin_beam}", twin_site, "{twin_link} --gain 12", report)
  })
}

fn bad_gain(line: Int) -> CommandResult {
  refusal(
    1,
    "line {line}: expected a gain from -200 to 200 dBi with its unit, "
      + "as in GAIN 17 dBi or GAIN 15.35 dBd; correct it, or use --gain",
  )
}

test "a GAIN line has to be within its limits both before and after the loss" with scenarios {
  (inside, shown, outside) = each(
    ("-190 dBi", "-200 dBi", "-190.000001 dBi"),
    ("-192.15 dBd", "-200 dBi", "-192.150001 dBd"),
    ("200 dBi", "190 dBi", "200.000001 dBi"),
  )
  command = "--text {twin_site} {twin_link}"
  with_tool(() => {
    expect run_command(command, input: "GAIN {inside}\n{twin_beam}").stdout
      .contains(" and {shown} at ")
    expect run_command(command, input: "GAIN {outside}\n{twin_beam}") == bad_gain(1)
  })
}

test "a GAIN line that the loss takes out of its limits is refused with its line" with scenarios {
  input = pattern_file(
    header: "FREQUENCY 1800, GAIN -191 dBi",
    horizontal: "0 0, 120 10, 240 10",
    vertical: "-10 30, 0 10, 10 25",
    headings: ("HORIZONTAL 3", "VERTICAL 3"),
  )
  with_tool(() => {
    expect run_command("--text {twin_site} {twin_link}", input: input) == bad_gain(2)
  })
}

test "a count on only one heading is reported before a bad GAIN line" with scenarios {
  input = pattern_file(
    header: "GAIN 17, FREQUENCY 1800",
    horizontal: "0 0, 120 -10, 240 -10",
    vertical: "-10 20, 0 0, 10 15",
    headings: ("horizontal", "VERTICAL 3"),
  )
  with_tool(() => {
    expect run_command("--text {twin_site} {twin_link}", input: input)
      == refusal(1, "line 3: only the other heading has a count; both need a count, or neither")
  })
}

type Loss = Int where 0 <= it <= 60

// One direction's loss, and maybe another that was measured a turn later.
data Losses { first: Loss, again: Loss? }

fn Losses.average(self) -> F64 { F64(@first + (@again else @first)) / 2.0 }

// The losses are 45 degrees apart, from the horizon in front to the one behind.
test "a GAIN line's signal is lowered by the whole loss that's given for each direction" (
  losses: [Losses; 5],
  is_msi: Bool,
) with scenarios {
  var readings: List<(Int, Int)> = [(225, 99), (315, 99)]
  for at, each_way in losses {
    readings.push((45 * at, each_way.first))
    if each_way.again is some(loss) { readings.push((45 * at - 360, loss)) }
  }

  lines = readings.map(((angle, loss)) => "{angle} {if is_msi { loss } else { -loss }}")
  (stated, dbi) = each(("17 dBi", 17.0), ("-5.15 dBd", -3.0))
  counts = if is_msi { ("3", "{readings.size}"[..]) } else { ("", "") }
  input = pattern_file(
    header: "GAIN {stated}",
    vertical: lines.join(", "),
    headings: ("horizontal {counts.0}", "vertical {counts.1}"),
  )

  // Strengths have no reference, so there the gain is at the strongest.
  averages = losses.map(each_way => each_way.average())
  reference = if is_msi { 0.0 } else { averages.sorted_by(loss => loss)[0] }

  // Each tilt turns one direction straight down, where 0 dBi gives -132 dBm.
  site = "--height 100000 --tilts 90,45,0,-45,-90 --range 0-0.001"
  link = "--power 0.45 --frequency 1000 --need -100"
  with_tool(() => {
    report = run_command("--text {site} {link}", input: input).stdout
    rows = report.lines().filter(line => line.starts_with("  weakest"))
    expect rows.size == 5
    for at, row in rows {
      expect row.ends_with(", {dbi - (averages[at] - reference) - 132.0} dBm")
    }
  })
}
