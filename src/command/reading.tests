// Which pattern files are read, and which are refused.
import server/scenarios { CommandResult, run_command }
import ./samples { counted_strengths, half_counted, one_beam, one_beam_findings, pattern_file }
import ./tool { refusal, with_tool }

test "a file may have a byte-order mark, CR LF, comments, any separators and any order"
    with scenarios {
  input =
    "\u{feff}Horizontal\r\n20;-12\r\n180, 0 # peak\r\n0\t-12\r\n-90 -20\r\n90 -30\r\n350 -12\r\n"
      + "Vertical\r\n0 0\r\n90 -10\r\n180 -20\r\n270 -10\r\n"
  report = """
    Horizontal
      Main beam at 180°, half-power width 22.5° (171° to 193.5°)
      gap G1        270°  -20 dB
      side lobe S1    5°  -12 dB
      gap G2         90°  -30 dB

    Vertical
      Main beam at 0°, half-power width 54° (-27° to 27°)
      gap G1  180°  -20 dB

    """
  with_tool(() => {
    expect run_command("--text", input: input) == CommandResult { stdout: report }
  })
}

test "a title may start with a number, but a stray reading is refused" with scenarios {
  with_tool(() => {
    expect run_command("--text", input: "2.4 GHz sector\n2027 range test\n742215\n{one_beam}")
      == CommandResult { stdout: one_beam_findings }

    expect run_command("--text", input: "2.4 GHz sector\n60 -3 dB\n{one_beam}") == refusal(
      1,
      "line 2: expected the heading \"horizontal\" or \"vertical\" before the readings",
    )
  })
}

test "strengths under a count are refused, and not turned inside out" with scenarios {
  with_tool(() => {
    expect run_command("--text", input: counted_strengths) == refusal(
      1,
      "line 1: a heading with a count is followed by losses, but none is 3 dB or less; "
        + "for strengths, remove the count",
    )
  })
}

test "one loss of 3 dB, in either cut, is enough" with scenarios {
  input = pattern_file(
    horizontal: "0 12, 90 27, 180 37, 270 27",
    vertical: "0 3, 90 33, 180 28, 270 33",
    headings: ("horizontal 4", "vertical 4"),
  )
  with_tool(() => {
    expect run_command("--text", input: input) == CommandResult {
      stdout: """
        Horizontal
          Main beam at 0°, half-power width 36° (342° to 18°)
          gap G1  180°  -25 dB

        Vertical
          Main beam at 0°, half-power width 18° (-9° to 9°)
          gap G1         90°  -30 dB
          side lobe S1  180°  -25 dB
          gap G2        -90°  -30 dB

        """,
    }
  })
}

test "a count on only one heading is refused" with scenarios {
  with_tool(() => {
    expect run_command("--text", input: half_counted)
      == refusal(1, "line 5: only the other heading has a count; both need a count, or neither")
  })
}
