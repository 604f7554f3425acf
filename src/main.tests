// These tests run the real main on a simulated machine.
import server/scenarios { CommandResult, run_command, start_command, write_file }

const sample_table: [u8] = embed "../sample/territories.csv"

fn with_samples(scene: fn()) {
  scenarios.run(main, autostart: false, () => {
    write_file("t.csv", sample_table)
    scene()
  })
}

fn refusal(message: Str) -> CommandResult {
  CommandResult { exit_code: 2, stderr: "credits: {message}\n" }
}

test "locate gives the territory and the reason" with scenarios {
  with_samples(() => {
    for (arguments, answer) in [
      ("ok1abc --on 1992-12-31", "OK1ABC: Czechoslovakia (prefix OK)"),
      ("KH6XX/P --on 2024-03-01", "KH6XX/P: United States (exception for KH6XX)"),
      ("W1AW/MM --on 2024-03-01", "W1AW/MM: no territory (at sea or in the air)"),
      ("W1AW/K1A --on 2024-03-01", "W1AW/K1A: no territory (unclear which part names the place)"),
      ("ZS1A --on 2024-03-01", "ZS1A: no territory (no prefix is listed for that date)"),
    ] {
      expect run_command("locate {arguments} -t t.csv") == CommandResult { stdout: "{answer}\n" }
    }
  })
}

test "several tables are read as one" with scenarios {
  with_samples(() => {
    write_file("more.csv", "match,territory,from,to\n=F1ABC,Japan,,\n")
    expect run_command("locate F1ABC --on 2024-03-01 -t more.csv -t t.csv")
      == CommandResult { stdout: "F1ABC: Japan (exception for F1ABC)\n" }
  })
}

test "locate refuses bad input, and says where it is" with scenarios {
  with_samples(() => {
    write_file("bad.csv", "match,territory,from,to\nF,Japan,,\n")
    expect run_command("locate F1ABC --on 2024-03-01 -t t.csv -t bad.csv")
      == refusal("bad.csv: line 2: an earlier row puts F elsewhere on some of these days")
    expect run_command("locate F1ABC --on 2024-03-01 -t x") == refusal("x: no such file or folder")
    expect run_command("locate F1? --on 2024-03-01 -t t.csv") == refusal("F1? isn't a call sign")
    expect run_command("locate F1ABC --on 2024-03-01").exit_code == 2
  })
}

test "a reader that goes away ends the tool with 141" with scenarios {
  with_samples(() => {
    process = start_command("locate F1ABC --on 2024-03-01 -t t.csv")
    process.close_output()
    expect process.wait_for_exit(1m) == 141
  })
}
