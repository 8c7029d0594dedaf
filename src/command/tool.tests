// Runs the real main on a simulated machine. The other files here test it, a subject in each.
import server/scenarios { CommandResult, main_host, run_command }
import ../main
import ./samples { antenna }

// The machine starts with a pattern in the file "in", and an unreadable one in "bad".
pub fn with_tool(scene: fn()) {
  files: [(Str, [u8])] = [("in", antenna), ("bad", "vertical\n0\n")]
  scenarios.run(main.main, autostart: false, files: files, scene)
}

pub fn refusal(exit_code: u8, message: Str) -> CommandResult {
  CommandResult { exit_code, stderr: "lobes: {message}\n" }
}

pub fn all_files() -> Map<Text, List<u8>> { main_host().edit_disk(disk => disk.files) }

pub fn expect_no_change(arguments: Str, input: Str, result: CommandResult) {
  earlier = all_files()
  expect run_command(arguments, input: input) == result
  expect all_files() == earlier
}

// The lines of a report that give coverage.
pub fn coverage_of(input: Str, site: Str) -> List<Text> {
  report = run_command("--text {site}", input: input).stdout
  report.lines()
    .filter(line => line.contains("covers") or line.starts_with("No tilt"))
    .map(line => "{line}")
}

// The cuts' own findings come first, as they do without a link.
pub fn expect_signal_report(input: Str, site: Str, link: Str, report: Str) {
  cuts = run_command("--text {site}", input: input).stdout.cut_text("Tilt ").0
  expect run_command("--text {site} {link}", input: input)
    == CommandResult { stdout: "{cuts}{report}" }
}
