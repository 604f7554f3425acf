// The command: it reads the files, calls the library and prints the answer.
import cli
import io
import system
import time { Date }
import ./adif
import ./assessment
import ./awards { Award }
import ./calls
import ./display
import ./pairing { Tolerance }
import ./records { Record }
import ./territories { Atlas }
import ./territory_table

// Works out radio award credits from a log and its confirmations.
type Command =
  | report(Report)              // show the awards that a log earns
  | locate(call: Text, Locate)  // show a call sign's territory on a date

data Report {
  log: Files,  // the operator's contacts, in ADIF
  confirmations: Files,  // the confirmations that she has received, in ADIF
  territories: Files,  // a CSV table of prefixes and exceptions
  awards: cli.File,  // the awards' conditions, in JSON
  tolerance: Tolerance = pairing.default_tolerance,  // how far two clocks may differ
  places: Bool,  // list each credited place, with its first contact
  top: Size = 10,  // how many leads to show under "Worth confirming"
}

data Locate {
  on: Date,            // the date, as in 2024-03-01
  territories: Files,  // a CSV table of prefixes and exceptions
}

type Files = List<cli.File> where it.size > 0, "is required"

Command is cli.Cli

Report is cli.Cli {
  log as "-l --log FILE"
  confirmations as "-c --confirmations FILE"
  territories as "-t --territories FILE"
  awards as "-a --awards FILE"
}

Locate is cli.Cli { on as "--on DATE", territories as "-t --territories FILE" }

data BadInput { message: Text }

fn bad_file(file: cli.File, reason: Str) -> BadInput {
  BadInput { message: "{file.text()}: {reason}" }
}

fn read_file(file: cli.File) -> List<u8> {
  io.read(file.path()) catch e { fail BadInput { message: e.unquoted() } }
}

fn read_text(file: cli.File) -> Text {
  read_file(file).into_text() else fail bad_file(file, "this isn't UTF-8")
}

fn read_records(files: Files, parse: fn([u8]) -> List<Record> fails adif.Error) -> List<Record> {
  files.flat_map(file => {
    contents = read_file(file)
    parse(contents) catch e { fail bad_file(file, "{e}") }
  })
}

fn read_atlas(files: Files) -> Atlas {
  var atlas = Atlas.new()
  for file in files {
    text = read_text(file)
    atlas = territory_table.read(text, atlas) catch e { fail bad_file(file, "{e}") }
  }

  atlas
}

fn read_awards(file: cli.File) -> List<Award> {
  text = read_text(file)
  awards.read(text) catch e { fail bad_file(file, "{e}") }
}

fn report(options: Report) -> Text {
  log = read_records(options.log, adif.read_log)
  confirmations = read_records(options.confirmations, adif.read_confirmations)
  atlas = read_atlas(options.territories)
  offered = read_awards(options.awards)
  found = assessment.assess(log, confirmations, atlas, offered, options.tolerance) catch e {
    fail bad_file(options.awards, "{e}")
  }

  display.report(found, display.Detail { lists_places: options.places, most_leads: options.top })
}

fn locate(text: Str, options: Locate) -> Text {
  call = calls.parse(text) else fail BadInput { message: "{text} isn't a call sign" }
  finding = read_atlas(options.territories).locate(call, options.on)
  "{call}: {display.finding(finding)}\n"
}

fn run(command: Command) -> Text {
  match command {
    :report(options) => report(options)
    :locate(call, options) => locate(call, options)
  }
}

fn main() -> u8 {
  command = cli.read<Command>("credits", reject_repeats: true) catch e { return cli.report(e) }
  output = run(command) catch e {
    return io.report(2, "credits: {system.unquoted_line(e.message)}")
  }

  io.with_stdout(add => add(output)) catch e {
    return io.report(3, "credits: the output is incomplete: {e}")
  }

  0
}
