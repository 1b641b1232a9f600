// These tests run the real main on a simulated machine.
import json
import extra/tui
import server/scenarios {
  CommandResult, HostProcess, becomes_true, main_host, power_loss, read_file, run_command,
  start_command, wait,
}
import ./outline { outline_of }
import ./samples { sample }

fn with_letters(scene: fn()) {
  saved = json.encode(outline_of("> A\n  3 March 1774\n  Tuesday\n  10 March 1774"))
  scenarios.run(main, autostart: false, files: [("a.json", saved), ("notes", "shopping")], scene)
}

fn screen(process: HostProcess) -> Text {
  var pane = tui.Pane.new(80, 24, 0)
  _ = pane.push(process.terminal_output().bytes)
  pane.frame(0).text()
}

// Types the keys, and waits for the screen to show the text.
fn press(process: HostProcess, keys: Str, expected: Str) {
  process.type_text(keys)
  expect becomes_true(5s, () => screen(process).contains(expected))
}

fn opened() -> HostProcess {
  process = start_command("a.json", has_terminal: true)
  press(process, "", "Tuesday [Tue 8 Mar 1774]")
  process
}

test "q is a success, and Ctrl-C isn't" with scenarios {
  with_letters(
    () => for (key, code) in [("q", 0), ("\x03", 130)] {
      process = opened()
      process.type_text(key)
      expect process.wait_for_exit(5s) == code
    }
  )
}

test "--list prints the listing, with no terminal" with scenarios {
  with_letters(() => {
    result = run_command("a.json --list")
    expect result.exit_code == 0 and result.stdout.contains("#2  Tuesday [Tue 8 Mar 1774]\n")
    expect run_command("b.json --list")
      == CommandResult { exit_code: 1, stderr: "letters: \"b.json\": no such file or folder\n" }
  })
}

test "a file that isn't a collection is left alone" with scenarios {
  with_letters(() => {
    for arguments in ["notes", "notes --list"] {
      result = run_command(arguments)
      expect result.exit_code == 1 and result.stderr.contains("isn't a valid collection")
    }

    expect read_file("notes") == "shopping"
  })
}

test "a file that's refused says why" with scenarios {
  saved = json.encode(outline_of("-\n  + B"))
  scenarios.run(main, autostart: false, files: [("a.json", saved)], () => {
    expect run_command(each("a.json --list", "a.json")) == CommandResult {
      exit_code: 1,
      stderr: "letters: that file isn't a valid collection: a bundle can't be a reply to a letter\n",
    }
  })
}

test "it says so if there's no terminal" with scenarios {
  with_letters(() => {
    result = run_command("a.json")
    expect result.exit_code == 1 and result.stderr.contains("can't use the terminal")
  })
}

test "work is there when the file is opened again, even after a kill" with scenarios {
  with_letters(() => {
    first = start_command("new.json", has_terminal: true)
    press(first, "", "no letters yet")
    press(first, "a\t3 March 1774\rr\tTuesday\r", "Tuesday [not before 8 Mar 1774]")
    first.signal(:kill)
    press(start_command("new.json", has_terminal: true), "", "Tuesday [not before 8 Mar 1774]")
  })
}

test "of two copies that change one file at once, only one does, and the other says so"
    with scenarios {
  with_letters(() => {
    copies = [opened(), opened()]
    copies[0].type_text("nAnn's\r")
    copies[1].type_text("nBo's\r")
    expect becomes_true(
      5s,
      () => copies.any(each => screen(each).contains("Saved."))
        and copies.any(each => screen(each).contains("couldn't be saved")),
    )
    saved = run_command("a.json --list").stdout
    expect saved.contains("Ann's") == screen(copies[0]).contains("Saved.")
    expect saved.contains("Bo's") == screen(copies[1]).contains("Saved.")
  })
}

test "of two copies that write a missing file again at once, only one does" with scenarios {
  with_letters(() => {
    copies = [opened(), opened()]
    main_host().edit_disk(disk => _ = disk.files.swap_remove("a.json"))
    copies[0].type_text("nAnn's\r")
    copies[1].type_text("nBo's\r")
    expect becomes_true(
      5s,
      () => copies.any(each => screen(each).contains("has been written again"))
        and copies.any(each => screen(each).contains("couldn't be saved")),
    )
    saved = run_command("a.json --list").stdout
    expect saved.contains("Tuesday [Tue 8 Mar 1774]")
    expect saved.contains("Ann's") == screen(copies[0]).contains("Saved.")
    expect saved.contains("Bo's") == screen(copies[1]).contains("Saved.")
  })
}

test "quitting writes nothing, even if the file is missing" with scenarios {
  with_letters(() => {
    process = opened()
    main_host().edit_disk(disk => _ = disk.files.swap_remove("a.json"))
    process.type_text("q")
    expect process.wait_for_exit(5s) == 0 and read_file("a.json") is none
  })
}

test "whatever fails during a save, the file is whole, and has what was called saved"
    with scenarios {
  with_letters(() => {
    var was_saved = false
    simulate(() => {
      process = start_command("a.json", has_terminal: true)
      wait(1s)
      process.type_text("nNew\r")
      wait(1m)
      was_saved = screen(process).contains("Saved.")
      process.signal(:kill)
    })

    power_loss()
    result = run_command("a.json --list")
    expect result.exit_code == 0 and result.stdout.contains("Tuesday [Tue 8 Mar 1774]")
    expect result.stdout.contains("New.") or not was_saved
  })
}

test "a signal ends it" with scenarios {
  with_letters(() => {
    process = opened()
    process.signal(:term)
    expect process.wait_for_exit(10s) == 143 and process.terminal_output().contains("\x1b[?1049l")
  })
}

test "the example in README.md places the sample's loose letter, and lists it" with scenarios {
  scenarios.run(main, autostart: false, files: [("papers.json", sample)], () => {
    process = start_command("papers.json", has_terminal: true)
    press(process, "", "Tuesday [4 Jan – 27 Dec 1774]")
    press(process, "\x1b[Fm\x1b[Hj", "after #1: Tuesday [Tue 8 Mar 1774]; new dates for #2 and #4")
    press(process, "a", "* Friday [Fri 18 Mar 1774]")
    process.type_text("q")
    expect process.wait_for_exit(5s) == 0
    expect run_command("papers.json --list").stdout.lines().filter(line => line.starts_with("#"))
      == [
        "#1  3 March 1774",
        "#6  Tuesday [Tue 8 Mar 1774]",
        "#2  March [8–12 Mar 1774]",
        "#3  12th March 1774",
        "#4  Friday [Fri 18 Mar 1774]",
        "#5  April [1–30 Apr 1774]",
      ]
  })
}
