// Prints or saves the result, and keeps the user's own files from being replaced:
//
// 1. Neither output may be the input, whatever that holds.
// 2. Neither may hold measurements. A pipe doesn't say which file it came from, so any pattern may
//    be the one that was read.
// 3. The user doesn't name the report's file, so that has to be empty or an earlier report.
//
// All of that is checked before either is saved, so a refusal writes neither.
import io
import ./options { Options }
import ./pattern
import ./report
import ./sheet
import ./stop { Stop }
import ./survey { Survey }

// Rule 1. It's checked before the input is read, so it also keeps a pattern that has a bad line.
pub fn check_against_input(options: Options, input: io.File?) {
  file = input else return
  refuse_pattern_files(options, path => leads_to(path, file)) catch io.Error(e) {
    // Without --report, a name that can't be looked up counts as a wrong option.
    fail if options.report { unwritten("{e}") } else { refusal("{e}") }
  }
}

// Rules 2 and 3.
fn check_contents(options: Options) {
  refuse_pattern_files(options, path => holds_pattern(path))
  if options.report_path() is some(path) and holds_other_than_report(path) {
    fail refusal("--report would overwrite \"{path}\", which isn't an earlier report")
  }
}

inline fn refuse_pattern_files(options: Options, is_pattern: fn(Path) -> Bool fails io.Error) {
  if options.out?.path() is some(path) and is_pattern(path) {
    fail refusal("--out would overwrite the pattern file")
  }

  if options.report_path() is some(path) and is_pattern(path) {
    fail refusal("--report would overwrite the pattern file \"{path}\"")
  }
}

fn leads_to(path: Path, file: io.File) -> Bool {
  io.stat(path) is some(existing) and existing.is_same_file(file.stat())
}

fn holds_pattern(path: Path) -> Bool {
  io.stat(path)?.kind == :file and pattern.has_measurements(io.read(path).utf8_lossy())
}

fn holds_other_than_report(path: Path) -> Bool {
  claim never uses files except [files.read]

  if io.stat(path)?.kind != :file { return false }
  contents = io.read(path)
  not (contents.is_empty() or report.begins(contents))
}

// main.stet claims that this is the only way that a result is printed or saved.
pub fn save(options: Options, survey: Survey) {
  // Rule 2.
  claim before io.save_or_print(out, _) {
    if out is some(path) { holds_pattern(path) returned false }
  }

  claim before io.save(path, _) { holds_pattern(path) returned false }

  // Rule 3.
  claim before io.save(path, _) {
    (any io.stat(seen) returned stat { seen == path and stat?.kind != :file })
      or any io.read(seen, _) returned contents {
        seen == path
          and (contents.is_empty()
            or contents.starts_with("Horizontal\n  Main beam at")
            or contents.starts_with("Horizontal\n  No lobes"))
      }
  }

  // The limits allow any folder, but only these two files are written.
  claim before io.save_or_print(path, _) { path?.bytes == options.out?.path().bytes }
  claim before io.save(path, _) {
    options.report and Options.report_path(options) returned path
  }

  claim before io.save(_, text) { text == report.write(survey).bytes }
  claim if succeeds and options.report { io.save_or_print returned _ and io.save returned _ }

  {
    check_contents(options)
    write(options, survey)
  } catch io.Error(e) {
    fail unwritten("{e}")
  }
}

fn write(options: Options, survey: Survey) {
  out = options.out?.path()
  output = if options.text { report.write(survey) } else { sheet.draw(survey, options.scale) }
  io.save_or_print(out, add => add(output))
  (some(picture), some(beside)) = (out, options.report_path()) else return

  // A link may join the two names, and it may have led nowhere until the picture was saved.
  if io.is_same_file(picture, beside) { fail unwritten("\"{beside}\" is the picture's own file") }
  io.save(beside, report.write(survey))
}

fn refusal(message: Str) -> Stop { Stop { failure: :bad_request, message } }

fn unwritten(why: Str) -> Stop {
  Stop { failure: :lost_output, message: "couldn't write the result: {why}" }
}
