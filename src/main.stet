// The command: it reads the options and the pattern file, and prints or saves what it makes.
import cli
import io
import system
import ./options { Options }
import ./outputs
import ./pattern
import ./stop { Failure, Stop }
import ./survey { Survey }

// Nothing is written until the pattern has been read in full, from a file that's neither output.
spec fn is_input_read() -> Bool {
  outputs.check_against_input returned _ and read_input returned _ and pattern.parse returned _
}

claim before io.save_or_print(_, _) { is_input_read() }
claim before io.save(_, _) { is_input_read() }

// Every result goes through outputs.save, so its claims hold for the whole program.
claim never uses io.save except [outputs.save]
claim never uses io.save_or_print except [outputs.save]

claim never uses files except [
  open_input,
  read_input,
  outputs.leads_to,
  outputs.holds_pattern,
  outputs.holds_other_than_report,
  io.is_same_file,
  io.save_or_print,
  io.save,
]

// Apart from the help, nothing is printed any other way.
claim never uses Stdout except [cli.read, cli.report, io.save_or_print]

// Returns none if the input is a pipe or a terminal.
fn open_input(options: Options) -> io.File? {
  if options.file is some(named) { io.open(named.path()) } else { io.open_stdin() }
}

fn read_input(opened: io.File?) -> List<u8> {
  if opened is some(file) { file.reader().read_all() } else { io.read_stdin() }
}

fn run(options: Options) {
  input = {
    opened = open_input(options)
    outputs.check_against_input(options, opened)
    read_input(opened)
  } catch io.Error(e) {
    fail Stop { failure: :bad_request, message: "{e}" }
  }

  // Makers' files often have a degree sign in an older encoding, in a header that isn't used.
  antenna = pattern.parse(input.utf8_lossy()) catch e {
    fail Stop { failure: :bad_pattern, message: e.message() }
  }

  site = options.site(antenna) catch e {
    failure: Failure = if e.problem is :missing { :bad_request } else { :bad_pattern }
    fail Stop { failure, message: e.message() }
  }

  survey = Survey(antenna, options.depth, site) catch _ {
    message = "the vertical cut has no half-power beam, so there's nothing to tilt"
    fail Stop { failure: :bad_pattern, message }
  }

  outputs.save(options, survey)
}

fn main() -> u8 {
  claim if result == 1 or result == 2 { io.save_or_print never called and io.save never called }

  options = cli.read<Options>("lobes") catch e { return cli.report(e) }
  run(options) catch stop {
    return io.report(stop.failure.exit_code, "lobes: {system.unquoted_line(stop.message)}")
  }

  0
}
