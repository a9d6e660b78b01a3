// Starting, and the ways to stop. That stopping keeps our work is tested in saving.tests.
import server/scenarios { run_command, write_file }
import ./machine { expect_refusal, open_course, quit, screen_of, with_course }

test "it shows the collection, and q quits" with scenarios {
  with_course(() => {
    program = open_course()
    expect screen_of(program).shows("He ngeru.") and quit(program) == 0
  })
}

test "Ctrl-C isn't a success" with scenarios {
  with_course(() => {
    program = open_course()
    program.type_text("\x03")
    expect program.wait_for_exit(5s) == 130
  })
}

test "it says why it can't start" with scenarios {
  with_course(() => {
    expect_refusal("course", "can't use the terminal")
    expect_refusal("elsewhere", "no such file")
    expect run_command("").exit_code == 2
    write_file("course/sentences.csv", "id,sentence,words\n1,,he")
    expect_refusal("course", "sentences.csv: line 2 has no sentence")
    write_file("course/sentences.csv", [u8(0xe2)])
    expect_refusal("course", "Save it as CSV UTF-8")
  })
}
