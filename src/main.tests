// These tests run the real main on a simulated machine.
import json
import extra/tui
import server/scenarios {
  CommandResult, HostProcess, becomes_true, read_file, run_command, start_command,
}
import ./outline { outline_of }

fn with_letters(scene: fn()) {
  saved = json.encode(outline_of("> A\n  3 March 1774\n  Tuesday\n  10 March 1774"))
  scenarios.run(main, autostart: false, files: [("a.json", saved), ("notes", "shopping")], scene)
}

fn screen(process: HostProcess) -> Text {
  var pane = tui.Pane.new(80, 24, 0)
  _ = pane.push(process.terminal_output().bytes)
  pane.frame(0).text()
}

// Types the keys, and waits for the screen to show the text.
fn press(process: HostProcess, keys: Str, expected: Str) {
  process.type_text(keys)
  expect becomes_true(5s, () => screen(process).contains(expected))
}

fn opened() -> HostProcess {
  process = start_command("a.json", has_terminal: true)
  press(process, "", "Tuesday [Tue 8 Mar 1774]")
  process
}

test "q is a success, and Ctrl-C isn't" with scenarios {
  with_letters(
    () => for (key, code) in [("q", 0), ("\x03", 130)] {
      process = opened()
      process.type_text(key)
      expect process.wait_for_exit(5s) == code
    }
  )
}

test "--list prints the listing, with no terminal" with scenarios {
  with_letters(() => {
    result = run_command("a.json --list")
    expect result.exit_code == 0 and result.stdout.contains("#2  Tuesday [Tue 8 Mar 1774]\n")
    expect run_command("b.json --list")
      == CommandResult { exit_code: 1, stderr: "letters: \"b.json\": no such file or folder\n" }
  })
}

test "a file that isn't a collection is left alone" with scenarios {
  with_letters(() => {
    for arguments in ["notes", "notes --list"] {
      result = run_command(arguments)
      expect result.exit_code == 1 and result.stderr.contains("isn't a valid collection")
    }

    expect read_file("notes") == "shopping"
  })
}

test "it says so if there's no terminal" with scenarios {
  with_letters(() => {
    result = run_command("a.json")
    expect result.exit_code == 1 and result.stderr.contains("can't use the terminal")
  })
}
