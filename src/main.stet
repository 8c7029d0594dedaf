// The command: it reads the options and the pattern file, and prints or saves what it makes.
import cli
import io
import system
import ./options { Options }
import ./pattern
import ./report
import ./sheet
import ./survey { Survey }

table Failure | exit_code: u8 {
  bad_pattern | 1
  bad_request | 2
  lost_output | 3
}

type Stop { failure: Failure, message: Text }

fn read_input(options: Options) -> Text {
  if options.file is some(file)
      and options.out is some(out)
      and io.exists(out.path())
      and io.is_same_file(file.path(), out.path()) {
    fail Stop { failure: :bad_request, message: "--out would overwrite the pattern file" }
  }

  reader = io.reader_or_stdin(options.file?.path())

  // Makers' files often have a degree sign in an older encoding, in a header that isn't used.
  reader.read_all().utf8_lossy()
}

fn run(options: Options) {
  text = read_input(options) catch io.Error(e) {
    fail Stop { failure: :bad_request, message: "{e}" }
  }

  antenna = pattern.parse(text) catch e {
    fail Stop { failure: :bad_pattern, message: e.message() }
  }

  survey = Survey(antenna, options.depth, options.site()) catch _ {
    message = "the vertical cut has no half-power beam, so there's nothing to tilt"
    fail Stop { failure: :bad_pattern, message }
  }

  output = if options.text { report.write(survey) } else { sheet.draw(survey, options.scale) }
  io.save_or_print(options.out?.path(), add => add(output)) catch e {
    fail Stop { failure: :lost_output, message: "couldn't write the result: {e}" }
  }
}

fn main() -> u8 {
  options = cli.read<Options>("lobes") catch e { return cli.report(e) }
  run(options) catch stop {
    return io.report(stop.failure.exit_code, "lobes: {system.unquoted_line(stop.message)}")
  }

  0
}
