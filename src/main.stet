// The command. It's the only module that reads or prints anything.
import cli
import io
import system
import ./inventor
import ./networks { Faults, Percent }
import ./player
import ./scripts

// Simulates booking desks that are rarely online.
type Command =
  | play(Play)      // play a script of bookings and faults
  | invent(Invent)  // print a random script

data Play {
  script: cli.File?,  // the script, or else standard input
  seed: Int = 1,      // decides when the faults strike
}

data Invent {
  seed: Int = 1,                         // decides what's in the script
  desks: inventor.DeskCount = 3,         // how many desks there are, besides the office
  requests: inventor.RequestCount = 16,  // how many requests they get
  cancel: Percent = 0,                   // the percentage of them that are canceled later
  loss: Percent = 20,                    // the percentage of messages that are lost
  duplicate: Percent = 10,               // the percentage that are sent twice
  delay: Size = 2,                       // the most extra ticks that one takes
  crash: Percent = 5,                    // the percentage of saves at which a node crashes
}

Command is cli.Cli
Invent is cli.Cli
Play is cli.Cli { script as "SCRIPT" }

fn read_script(file: cli.File?) -> List<u8> { io.reader_or_stdin(file?.path()).read_all() }

fn complain(exit_code: u8, message: Str) -> u8 {
  io.report(exit_code, "bookings: {system.unquoted_line(message)}")
}

fn play(options: Play) -> u8 {
  input = read_script(options.script) catch e { return complain(2, "{e}") }
  text = input.utf8() else return complain(1, "the script isn't UTF-8")
  script = scripts.parse(text) catch e { return complain(1, "line {e.number}: {e.message}") }
  io.with_stdout(add => player.play(script, options.seed, piece => add(piece))) catch e {
    return complain(3, "the output is incomplete: {e}")
  }

  0
}

fn invent(options: Invent) -> u8 {
  Invent { seed, desks, requests, cancel, loss, duplicate, delay, crash } = options
  faults = Faults { loss, duplicate, delay, crash }
  io.with_stdout(
    add => inventor.invent(desks, requests, cancel, faults, seed, piece => add(piece))
  ) catch e {
    return complain(3, "the output is incomplete: {e}")
  }

  0
}

fn main() -> u8 {
  command = cli.read<Command>("bookings") catch e { return cli.report(e) }
  match command {
    :play(options) => play(options)
    :invent(options) => invent(options)
  }
}
