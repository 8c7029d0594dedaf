// The command: it reads the options and the pattern file, and prints or saves what it makes.
import cli
import io
import system
import ./options { Options }
import ./pattern
import ./report
import ./sheet
import ./survey { Survey }

// Nothing is written until the pattern has been read in full, and the output is found to hold none.
claim before io.save_or_print(_, _) { read_input returned _ and pattern.parse returned _ }
claim before io.save_or_print(out, _) { holds_pattern(out) returned false }
claim before io.save(_, _) { read_input returned _ and pattern.parse returned _ }
claim before io.save(path, _) { holds_pattern(path) returned false }

// The user doesn't name the report's file, so it's only replaced if nothing of theirs is in it.
claim before io.save(path, _) {
  (any io.stat(seen) returned stat { seen == path and stat?.kind != :file })
    or any io.read(seen, _) returned contents {
      seen == path
        and (contents.is_empty()
          or contents.starts_with("Horizontal\n  Main beam at")
          or contents.starts_with("Horizontal\n  No lobes"))
    }
}

claim never uses files except [
  read_input,
  holds_pattern,
  holds_other_than_report,
  io.is_same_file,
  io.save_or_print,
  io.save,
]

claim never uses io.save except [save]
claim never uses io.save_or_print except [save]

// Apart from the help, nothing is printed any other way.
claim never uses Stdout except [cli.read, cli.report, io.save_or_print]

table Failure | exit_code: u8 {
  bad_pattern | 1
  bad_request | 2
  lost_output | 3
}

type Stop { failure: Failure, message: Text }

fn overwrite(option: Str, what: Str = "the pattern file") -> Stop {
  Stop { failure: :bad_request, message: "{option} would overwrite {what}" }
}

fn unwritten(why: Str) -> Stop {
  Stop { failure: :lost_output, message: "couldn't write the result: {why}" }
}

fn read_input(options: Options) -> List<u8> {
  opened: io.File? = if options.file is some(named) {
    io.open(named.path())
  } else {
    io.open_stdin()
  }

  file = opened else return io.read_stdin()
  {
    if leads_to(options.out?.path(), file) { fail overwrite("--out") }
    if options.report_path() is some(path) and leads_to(path, file) {
      fail overwrite("--report", "the pattern file \"{path}\"")
    }
  } catch io.Error(e) {
    // Without --report, a name that can't be looked up counts as a wrong option.
    if options.report { fail unwritten("{e}") }
    fail e
  }

  file.reader().read_all()
}

fn leads_to(out: Path?, file: io.File) -> Bool {
  out is some(path) and io.stat(path) is some(existing) and existing.is_same_file(file.stat())
}

// A pipe doesn't say which file it came from, so any pattern may be the one that was read.
fn holds_pattern(out: Path?) -> Bool {
  path = out else return false
  if io.stat(path)?.kind != :file { return false }
  pattern.has_measurements(io.read(path).utf8_lossy())
}

fn holds_other_than_report(path: Path) -> Bool {
  claim never uses files except [files.read]

  if io.stat(path)?.kind != :file { return false }
  contents = io.read(path)
  not (contents.is_empty() or report.begins(contents))
}

fn save(options: Options, survey: Survey) {
  // The limits allow any folder, but only these two files are written.
  claim before io.save_or_print(path, _) { path?.bytes == options.out?.path().bytes }
  claim before io.save(path, _) {
    options.report and Options.report_path(options) returned path
  }

  claim before io.save(_, text) { text == report.write(survey).bytes }
  claim if succeeds and options.report { io.save_or_print returned _ and io.save returned _ }

  (out, report_path) = (options.out?.path(), options.report_path())

  // Both are checked first, so that a refusal writes neither.
  if holds_pattern(out) { fail overwrite("--out") }
  if report_path is some(path) {
    if holds_pattern(path) { fail overwrite("--report", "the pattern file \"{path}\"") }
    if holds_other_than_report(path) {
      fail overwrite("--report", "\"{path}\", which isn't an earlier report")
    }
  }

  output = if options.text { report.write(survey) } else { sheet.draw(survey, options.scale) }
  io.save_or_print(out, add => add(output))
  (some(picture), some(beside)) = (out, report_path) else return

  // A link may join the two names, and it may have led nowhere until the picture was saved.
  if io.is_same_file(picture, beside) { fail unwritten("\"{beside}\" is the picture's own file") }
  io.save(beside, report.write(survey))
}

fn run(options: Options) {
  input = read_input(options) catch io.Error(e) {
    fail Stop { failure: :bad_request, message: "{e}" }
  }

  // Makers' files often have a degree sign in an older encoding, in a header that isn't used.
  antenna = pattern.parse(input.utf8_lossy()) catch e {
    fail Stop { failure: :bad_pattern, message: e.message() }
  }

  site = options.site(antenna) catch e {
    failure: Failure = if e.problem is :missing { :bad_request } else { :bad_pattern }
    fail Stop { failure, message: e.message() }
  }

  survey = Survey(antenna, options.depth, site) catch _ {
    message = "the vertical cut has no half-power beam, so there's nothing to tilt"
    fail Stop { failure: :bad_pattern, message }
  }

  save(options, survey) catch io.Error(e) { fail unwritten("{e}") }
}

fn main() -> u8 {
  claim if result == 1 or result == 2 { io.save_or_print never called and io.save never called }

  options = cli.read<Options>("lobes") catch e { return cli.report(e) }
  run(options) catch stop {
    return io.report(stop.failure.exit_code, "lobes: {system.unquoted_line(stop.message)}")
  }

  0
}
