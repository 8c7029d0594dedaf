// --report: the two files that it saves, and the files that it keeps.
import file_details
import server/scenarios { CommandResult, read_file, run_command, write_file }
import ../antennas { Antenna }
import ./samples {
  antenna, counted_strengths, findings, one_beam, one_beam_findings, pattern_file, readings_of,
  sector_site,
}
import ./tool { all_files, expect_no_change, refusal, with_tool }

const sector_file = pattern_file(
  horizontal: "0 0, 120 -10, 240 -10",
  vertical: "-10 -20, 0 -6, 4 0, 8 -6, 11 -31, 14 -13, 22 -20",
)

// Nothing is printed, and no other file changes.
fn expect_both_saved(arguments: Str, input: Str, picture: Str, report: Str) {
  var expected = all_files()
  expected[picture] = copy run_command(arguments, input: input).stdout.bytes
  expected[report] = copy run_command("{arguments} --text", input: input).stdout.bytes
  expect run_command("{arguments} -o {picture} --report", input: input) == CommandResult {}
  expect all_files() == expected
}

fn not_a_report(name: Str) -> CommandResult {
  refusal(2, "--report would overwrite \"{name}\", which isn't an earlier report")
}

test "--report saves the text beside the picture, and a rerun replaces both" with scenarios {
  site = "--height 35 --range 100-800"
  link = "--power 15 --need -100 --gain 17.5 --frequency 1800"
  (picture, report) = ("plots/site.2.SVG", "plots/site.2.txt")
  with_tool(() => {
    write_file("sector.pat", sector_file)
    write_file("plots/keep", "")
    expect_both_saved("sector.pat {site} --tilts 0,2,4", "", picture, report)
    expect run_command(report)
      == refusal(1, "line 2: expected an angle in degrees and a strength in dB")
    expect_both_saved("{site} --tilts 1,3 {link}", sector_file, picture, report)
  })
}

test "--report replaces an earlier report of another antenna" with scenarios {
  earlier = """
    Horizontal
      No lobes: even to within 0 dB

    Vertical
      Main beam at 0°, half-power width 3.5° (-1.5° to 2°)

    """
  with_tool(() => {
    write_file("north.txt", earlier)
    expect_both_saved("", one_beam, "north.svg", "north.txt")
    expect read_file("north.txt") == one_beam_findings
  })
}

test "only the final .svg of the picture's name becomes .txt" with scenarios {
  (picture, report) = each(
    ("north.svg", "north.txt"),
    ("North.sVg", "North.txt"),
    ("a.svg.svg", "a.svg.txt"),
    ("Süd.svg", "Süd.txt"),
    ("old.svg/a.svg", "old.svg/a.txt"),
    ("/tmp/a.svg", "/tmp/a.txt"),
    (".a.svg", ".a.txt"),
    ("..svg", "..txt"),
    (".svg", ".txt"),
    ("old.svg/.SVG", "old.svg/.txt"),
  )
  with_tool(() => {
    write_file("old.svg/keep", "")
    expect_both_saved("in", "", picture, report)
  })
}

test "the report has the warnings" with scenarios {
  input = pattern_file(vertical: "-10 -20, -5 -9, 0 0, 5 -9, 10 -20, 40 -30, 360 -4")
  with_tool(() => {
    expect_both_saved("", input, "north.svg", "north.txt")
    report = read_file("north.txt") else ""
    expect report.contains("No readings from 10° to 40°: filled in")
    expect report.contains("Readings at 0° differ by 4 dB: averaged")
  })
}

test "--report saves what two runs would print, or is refused as they are" (drawn: Antenna)
    with scenarios {
  readings = readings_of(drawn.cut())
  input = pattern_file(horizontal: readings, vertical: readings)
  options =
    each("--depth 2 --scale 5", "{sector_site} --power 15 --need -70 --gain 17 --frequency 1800")
  with_tool(() => {
    as_text = run_command("{options} --text", input: input)
    if as_text.exit_code == 0 {
      expect_both_saved(options, input, "north.svg", "north.txt")

      // Whatever the report says, the next run takes it for one.
      expect_both_saved("in", "", "north.svg", "north.txt")
    } else {
      expect_no_change("{options} -o north.svg --report", input, as_text)
    }
  })
}

test "--report needs a picture that's saved as .svg" with scenarios {
  needs_svg = "--report requires -o with a name that ends in .svg"
  (arguments, message) = each(
    ("", needs_svg),
    ("--text -o north.svg", "--report doesn't go with --text"),
    ("-o north.svg.png", needs_svg),
    ("-o svg", needs_svg),
    ("-o north.svg/", needs_svg),
  )
  with_tool(() => {
    expect_no_change("{arguments} --report", sector_file, refusal(2, "{message} (see --help)"))
  })
}

test "the help has --report" with scenarios {
  with_tool(() => {
    expect run_command("--help").stdout
      .contains("  --report         with -o NAME.svg, also save the text as NAME.txt\n")
  })
}

test "a run that exits with 1 or 2 writes neither file" with scenarios {
  link = "--height 35 --range 100-800 --tilts 0,2 --power 15 --need -100 --gain 17.5"
  (arguments, exit_code) = each(
    ("bad"[..], 1),
    ("{link} --frequency 1800"[..], 1),
    ("missing", 2),
    ("in {link}"[..], 2),
    ("in --height 35", 2),
  )
  input = pattern_file(vertical: "-10 -1, 0 0, 10 -1, 30 -2")
  is_rerun = each(false, true)
  with_tool(() => {
    if is_rerun { expect_both_saved("in", "", "north.svg", "north.txt") }
    plain = run_command(arguments, input: input)
    expect plain.exit_code == exit_code
    expect_no_change("{arguments} -o north.svg --report", input, plain)
  })
}

test "a pattern at either name is kept, and neither file is written" with scenarios {
  (mine, message) = each(
    ("north.svg", "--out would overwrite the pattern file"),
    ("north.txt", "--report would overwrite the pattern file \"north.txt\""),
  )
  (source, measured) = each(
    (mine, antenna),
    (mine, "vertical\n"),
    ("", antenna),
    ("in", sector_file),
    ("in", counted_strengths),
  )
  with_tool(() => {
    write_file(mine, measured)
    expect_no_change("{source} -o north.svg --report", antenna, refusal(2, message))
  })
}

test "--report keeps measurements that aren't a pattern as they are, and notes" with scenarios {
  commas = pattern_file(
    horizontal: "  0 0,   120 -10,5,   240 -10,5",
    vertical: "  -10 -20,   0 0,   10 -15,5",
    headings: ("Horizontal", "Vertical"),
  )
  mine = each(commas, "{antenna}\n5 oops\n"[..], "The gate's code is 4711.\n")
  with_tool(() => {
    write_file("north.txt", mine)
    expect_no_change("-o north.svg --report", commas.replace(",", "."), not_a_report("north.txt"))
  })
}

type Kept = Int where 0 <= it <= 30

test "--report replaces a file just if it's empty or begins as a report does" (
  kept: Kept,
  rest: List<u8>,
  is_cut_short: Bool,
) with scenarios {
  start = each(findings, "Horizontal\n  No lobes: even to within 0 dB\n").bytes
  mine = concat([start[..kept], if is_cut_short { rest[..0] } else { rest[..] }])
  is_report = mine.utf8_lossy().split('\n').list() is ["Horizontal", second, ..]
    and (second.starts_with("  Main beam at") or second.starts_with("  No lobes"))
  with_tool(() => {
    write_file("north.txt", mine)
    if mine.is_empty() or is_report {
      expect_both_saved("in", "", "north.svg", "north.txt")
    } else {
      expect_no_change("in -o north.svg --report", "", not_a_report("north.txt"))
    }
  })
}

test "--report keeps a file that's only nearly a report, or that a link leads to" with scenarios {
  mine = each(
    "\n",
    "Horizontal\n",
    "Horizontal\n  Main beam",
    "Horizontal\n Main beam at 0°\n",
    "Horizontal\n   No lobes\n",
    "Horizontal \n  No lobes\n",
    "horizontal\n  No lobes\n",
    "Vertical\n  No lobes\n",
    "My notes\n{findings}"[..],
    findings.replace("\n", "\r\n")[..],
  )
  with_tool(() => {
    write_file("north.txt", mine)
    file_details.make_symlink("north.txt", "south.txt")
    name = each("north", "south")
    expect_no_change("in -o {name}.svg --report", "", not_a_report("{name}.txt"))
  })
}

test "a file that can't be written is named" with scenarios {
  blocked = each("north.svg", "north.txt")
  with_tool(() => {
    write_file("{blocked}/keep", "")
    expect run_command("-o north.svg --report", input: sector_file)
      == refusal(3, "couldn't write the result: \"{blocked}\": it's a folder")
  })
}

test "a name that can't even be looked up can't be written" with scenarios {
  looped: Path = each("north.svg", "north.txt")
  with_tool(() => {
    file_details.make_symlink(looped, looped)
    why = "couldn't write the result: \"{looped}\": the path or the operation is invalid"
    expect_no_change("{each("in", "")} -o north.svg --report", antenna, refusal(3, why))
  })
}

test "a link between the two names doesn't let the report replace the picture" with scenarios {
  (target, link): (Path, Path) = each(("north.svg", "north.txt"), ("north.txt", "north.svg"))
  with_tool(() => {
    file_details.make_symlink(target, link)
    expect run_command("in -o north.svg --report")
      == refusal(3, "couldn't write the result: \"north.txt\" is the picture's own file")
    expect read_file(target.display()) == run_command("in").stdout
  })
}
