// Each cut's beam, lobes and gaps.
import server/scenarios { CommandResult, run_command }
import ./samples { antenna, findings, pattern_file }
import ./tool { with_tool }

test "the findings are printed, from a file or from standard input" with scenarios {
  with_tool(() => {
    expect run_command("in --text") == CommandResult { stdout: findings }
    expect run_command("--text", input: antenna) == CommandResult { stdout: findings }
  })
}

test "the depth decides what's a ripple" with scenarios {
  with_tool(() => {
    expect run_command("in --text --depth 1").stdout.contains("side lobe S2  180°  -38 dB")
    expect run_command("in --text --depth 31").stdout.contains("No lobes: even to within 30 dB")
    expect run_command("in --depth 0").exit_code == 2
  })
}

test "a 4 dB ripple on either side of either cut is only a lobe if the depth is at most 4 dB"
    with scenarios {
  arc = "-60 -40, -40 -16, -20 -20, 0 0, 20 -20, 40 -16, 60 -40"
  input = pattern_file(horizontal: arc, vertical: arc)
  (depth, lobes) = each(("3", 4), ("4", 4), ("4.000001", 0), ("6", 0))
  with_tool(() => {
    expect run_command("--text --depth {depth}", input: input).stdout.count("side lobe") == lobes
    expect run_command("--depth {depth}", input: input).stdout.count(", -16 dB</text>") == lobes
  })
}
