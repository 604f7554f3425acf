// The command: it reads the files, calls the library and prints the answer.
import cli
import io
import system
import time { Date }
import ./calls
import ./display
import ./territories { Atlas }
import ./territory_table

// Works out radio award credits from a log and its confirmations.
type Command =
  | locate(call: Text, Locate)  // show a call sign's territory on a date

data Locate {
  on: Date,             // the date, as in 2024-03-01
  territories: Tables,  // a CSV table of prefixes and exceptions; may be repeated
}

type Tables = List<cli.File> where it.size > 0, "is required"

Command is cli.Cli
Locate is cli.Cli { on as "--on DATE", territories as "-t --territories FILE" }

data BadInput { message: Text }

fn bad_file(file: cli.File, reason: Str) -> BadInput {
  BadInput { message: "{file.text()}: {reason}" }
}

fn read_atlas(tables: Tables) -> Atlas {
  var atlas = Atlas.new()
  for file in tables {
    text = io.read_text(file.path()) catch e { fail BadInput { message: e.unquoted() } }
    atlas = territory_table.read(text, atlas) catch e { fail bad_file(file, "{e}") }
  }

  atlas
}

fn locate(text: Str, options: Locate) -> Text {
  call = calls.parse(text) else fail BadInput { message: "{text} isn't a call sign" }
  finding = read_atlas(options.territories).locate(call, options.on)
  "{call}: {display.finding(finding)}\n"
}

fn run(command: Command) -> Text {
  match command {
    :locate(call, options) => locate(call, options)
  }
}

fn main() -> u8 {
  command = cli.read<Command>("credits") catch e { return cli.report(e) }
  output = run(command) catch e {
    return io.report(2, "credits: {system.unquoted_line(e.message)}")
  }

  io.with_stdout(add => add(output)) catch e {
    return io.report(3, "credits: the output is incomplete: {e}")
  }

  0
}
