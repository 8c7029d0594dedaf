// -o: what it saves, and the files that it keeps.
import file_details
import server/scenarios { CommandResult, read_file, run_command, write_file }
import ../antennas { Antenna }
import ../units { Decibels }
import ./samples {
  antenna, counted_strengths, findings, half_counted, one_beam, pattern_file, readings_of, sector,
}
import ./tool { expect_no_change, refusal, with_tool }

const pattern_kept = refusal(2, "--out would overwrite the pattern file")

test "-o saves the result in place of printing it" with scenarios {
  with_tool(() => {
    expect run_command("in --text -o out") == CommandResult {}
    expect read_file("out") == findings
  })
}

test "-o replaces an earlier result, or any other file that's no pattern" with scenarios {
  with_tool(() => {
    earlier = each("", "notes\n", findings, run_command("in").stdout[..])
    write_file("out", earlier)
    expect run_command("{each("in", "")} --text -o out", input: antenna) == CommandResult {}
    expect read_file("out") == findings
  })
}

test "a run that fails says why, and changes no file" with scenarios {
  with_tool(() => {
    bad_line = refusal(1, "line 2: expected an angle in degrees and a strength in dB")
    expect_no_change("bad -o in", "", bad_line)
    expect_no_change("x", "", refusal(2, "\"x\": no such file or folder"))
    expect_no_change("in -o ./in", "", pattern_kept)
    expect_no_change(
      "in -o nowhere/out",
      "",
      refusal(3, "couldn't write the result: \"nowhere/out\": no such file or folder"),
    )
  })
}

test "-o doesn't replace the input, even if that has a bad line" with scenarios {
  with_tool(() => {
    write_file("north.pat", "{one_beam}20 oops\n")
    expect_no_change("north.pat -o ./north.pat", "", pattern_kept)
  })
}

test "a pattern that's piped in isn't overwritten" with scenarios {
  with_tool(() => expect_no_change("-o in", antenna, pattern_kept))
}

test "-o never replaces a pattern, wherever the input came from" (drawn: Antenna, as_text: Bool)
    with scenarios {
  readings = readings_of(drawn.cut())
  measured = pattern_file(horizontal: readings, vertical: readings)
  (source, input) =
    each(("mine", ""), ("in", ""), ("", measured[..]), ("", "name Filtered\n{measured}"[..]))
  with_tool(() => {
    write_file("mine", measured)
    expect_no_change("{source} -o mine {if as_text { "--text" } else { "" }}", input, pattern_kept)
  })
}

test "-o doesn't replace measurements that only need their count removed" with scenarios {
  with_tool(() => {
    write_file("mine", counted_strengths)
    expect_no_change("in -o mine", "", pattern_kept)
  })
}

test "-o doesn't replace a file with a count on only one heading" with scenarios {
  with_tool(() => {
    write_file("old.msi", half_counted)
    expect_no_change("-o old.msi", antenna, pattern_kept)
  })
}

test "-o keeps measurements, whichever of their headings have a count" (drawn: Antenna, least: u8)
    with scenarios {
  samples = drawn.cut().samples
  readings = samples.map(sample => "{sample.angle} {Decibels(least) - sample.level}").join(", ")
  count = "{samples.size}"
  (first, second) = (each("", count[..]), each("", count[..]))
  measured = pattern_file(
    horizontal: readings,
    vertical: readings,
    headings: ("horizontal {first}", "vertical {second}"),
  )
  with_tool(() => {
    write_file("mine", measured)
    expect_no_change("in -o mine", "", pattern_kept)
  })
}

test "-o keeps a pattern whose gain or frequency is missing, unreadable or repeated"
    with scenarios {
  header =
    each("GAIN 17 dBi", "FREQUENCY 1800, GAIN 15.35", "FREQUENCY 900, GAIN 1 dBi, FREQUENCY 1800")
  with_tool(() => {
    write_file("mine", pattern_file(header: header, vertical: sector))
    expect_no_change("in -o mine", "", pattern_kept)
  })
}

test "without --report, an -o that can't be looked up is a wrong option if the pattern is a file's"
    with scenarios {
  with_tool(() => {
    file_details.make_symlink("north.svg", "north.svg")
    why = "\"north.svg\": the path or the operation is invalid"
    expect_no_change("in -o north.svg", "", refusal(2, why))
    expect_no_change("-o north.svg", antenna, refusal(3, "couldn't write the result: {why}"))
  })
}
