// These tests run the real main on a simulated machine.
import server/scenarios { CommandResult, read_file, run_command }

const antenna = """
  name Test <panel> & co
  horizontal
  0 17
  60 11
  120 -13
  180 -3
  240 -13
  300 11
  vertical
  0 0
  4 -6
  10 -30
  20 -13
  90 -40
  180 -38
  270 -39
  356 -6
  """

const findings = """
  Horizontal
    Main beam at 0°, half-power width 60° (330° to 30°)
    gap G1        120°  -30 dB
    side lobe S1  180°  -20 dB
    gap G2        240°  -30 dB

  Vertical
    Main beam at 0°, half-power width 4° (-2° to 2°)
    gap G1        10°  -30 dB
    side lobe S1  20°  -13 dB
    gap G2        90°  -40 dB

  """

fn with_tool(scene: fn()) {
  scenarios.run(main, autostart: false, files: [("in", antenna), ("bad", "vertical\n0\n")], scene)
}

fn refusal(exit_code: u8, message: Str) -> CommandResult {
  CommandResult { exit_code, stderr: "lobes: {message}\n" }
}

test "the findings are printed or saved" with scenarios {
  with_tool(() => {
    expect run_command("in") == CommandResult { stdout: findings }
    expect run_command("", input: antenna) == CommandResult { stdout: findings }
    expect run_command("in -o out") == CommandResult {}
    expect read_file("out") == findings
  })
}

test "the depth decides what's a ripple" with scenarios {
  with_tool(() => {
    expect run_command("in --depth 1").stdout.contains("side lobe S2  180°  -38 dB")
    expect run_command("in --depth 31").stdout.contains("No lobes: even to within 30 dB")
    expect run_command("in --depth 0").exit_code == 2
  })
}

test "a run that fails says why, and changes no file" with scenarios {
  with_tool(() => {
    expect run_command("bad -o in")
      == refusal(1, "line 2: expected an angle in degrees and a strength in dB")
    expect run_command("x") == refusal(2, "\"x\": no such file or folder")
    expect run_command("in -o ./in") == refusal(2, "--out would overwrite the pattern file")
    expect run_command("in -o nowhere/out").exit_code == 3
    expect read_file("in") == antenna
  })
}
