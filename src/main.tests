// These tests run the real main on a simulated machine, with a terminal of its own.
import extra/tui
import server/scenarios { HostProcess, becomes_true, run_command, start_command, write_file }

const spreadsheet = """
  id,sentence,words
  a,He kurī.,he; kurī
  b,He ngeru.,he; ngeru
  c,He keke.,he; keke
  """

fn with_course(scene: fn()) {
  scenarios.run(main, autostart: false, files: [("course/sentences.csv", spreadsheet)], scene)
}

fn screen(program: HostProcess) -> Text {
  var pane = tui.Pane.new(80, 24, 0)
  _ = pane.push(program.terminal_output().bytes)
  pane.frame(0).text()
}

// Types the keys, and waits for the screen to show the text.
fn press(program: HostProcess, keys: Str, expected: Str) {
  program.type_text(keys)
  expect becomes_true(2s, () => screen(program).contains(expected))
}

fn open_course(arguments: Str = "course") -> HostProcess {
  program = start_command(arguments, has_terminal: true)
  press(program, "", "Unused")
  program
}

fn quit(program: HostProcess) -> Int? {
  program.type_text("q")
  program.wait_for_exit(5s)
}

test "it shows the collection, and q quits" with scenarios {
  with_course(() => {
    program = open_course()
    expect screen(program).contains("He ngeru.") and quit(program) == 0
  })
}

test "Ctrl-C isn't a success" with scenarios {
  with_course(() => {
    program = open_course()
    program.type_text("\x03")
    expect program.wait_for_exit(5s) == 130
  })
}

fn expect_refusal(arguments: Str, reason: Str) {
  outcome = run_command(arguments)
  expect outcome.exit_code == 1 and outcome.stderr.contains(reason)
}

test "it says why it can't start" with scenarios {
  with_course(() => {
    expect_refusal("course", "can't use the terminal")
    expect_refusal("elsewhere", "no such file")
    write_file("course/sentences.csv", "id,sentence,words\n1,,he")
    expect_refusal("course", "sentences.csv: line 2 has no sentence")
    write_file("course/sentences.csv", [u8(0xe2)])
    expect_refusal("course", "Save it as CSV UTF-8")
  })
}
