// The command line.
import cli
import io
import printf
import ./ledger { DriveName }
import ./refusal { Refusal }
import ./setup
import ./studios { Studio }

// Lends folders of a studio to travel drives, and brings the work home.
type Command =
  | init(studio: cli.File)                                     // make a folder a studio
  | label(studio: cli.File, drive: cli.File, name: DriveName)  // prepare a travel drive

Command is cli.Cli

// A copy onto a place that holds the original would never end, or would lock against itself.
fn require_apart(first: cli.File, second: cli.File) {
  if io.is_within(first.path(), second.path()) or io.is_within(second.path(), first.path()) {
    fail Refusal("{first.text()} and {second.text()} have to be separate places")
  }
}

// File names come from other people's drives, so they mustn't control the terminal.
fn say(line: Str) { Console.print(printf.replace_control_chars(line)) }

fn run(command: Command) {
  match command {
    :init(home) => setup.init(home.path())
    :label(home, mount, name) => {
      require_apart(home, mount)
      var studio = Studio.open(home.path())
      setup.label(edit studio, mount.path(), name)
      say("{mount.text()} is now {name}")
    }
  }
}

fn main() -> u8 {
  command = cli.read<Command>("takeaway") catch e { return cli.report(e) }
  run(command) catch failure {
    message = match failure {
      Refusal(refusal) => refusal.message
      io.Error(error) => error.unquoted()
      else => "{failure}"
    }

    io.print_error("takeaway: {printf.replace_control_chars(message)}")
    return 1
  }

  0
}
