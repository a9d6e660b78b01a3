// Work is kept, whatever the disk, a colleague or a signal does, and no other file is harmed.
import file_details
import tasks
import server/scenarios { HostProcess, becomes_true, main_host, read_file, write_file }
import ./machine {
  has_limit_of_two, open_course, open_with, press, quit, saved_ids, screen_of, spreadsheet,
  with_course, write_outline,
}

test "work is saved however the program ends, and is there next time" with scenarios {
  with_course(() => {
    program = open_course()
    press(program, "a\r\r", "Unused (1)")
    match each(0..4) {
      0 => program.type_text("q")
      1 => program.type_text("\x03")
      2 => program.signal(each(:term, :hup))
      else => {
        _ = tasks.sleep(1s)
        program.signal(:kill)
      }
    }

    _ = program.wait_for_exit(10s)
    expect saved_ids() == "a b" and read_file("course/sentences.csv") == spreadsheet
    expect screen_of(open_course()).shows("Unused (1)")
  })
}

// Here 143 stands for the signal. test/terminate.py tells that from an exit code.
test "SIGTERM ends it once our change is saved, or is copied beside a colleague's" with scenarios {
  with_course(() => {
    ours = open_with("1,manu,manu,\n", ["1"])
    has_colleague = each(false, true)
    if has_colleague { write_outline(["1", ""]) }
    press(ours, "+", "New per sentence: 2")
    ours.signal(:term)
    expect ours.wait_for_exit(5s) == 143
    expect has_limit_of_two("outline.json") == not has_colleague
    expect has_limit_of_two("copies/outline-1.json") == has_colleague
    expect ours.terminal_output().contains("is in copies/outline-1.json") == has_colleague
  })
}

test "teachers who work at the same time don't overwrite each other" with scenarios {
  with_course(() => {
    teachers = [open_course(), open_course(), open_course()]
    for at, teacher in teachers { teacher.type_text("a" + "\r".repeat(at + 1)) }
    _ = tasks.sleep(2s)
    expect teachers.count(teacher => screen_of(teacher).shows("someone else has changed")) == 2
    expect teachers.map(teacher => quit(teacher) else -1).sorted() == [0, 1, 1]
    files = ["outline.json", "copies/outline-1.json", "copies/outline-2.json"]
    expect files.map(name => saved_ids(name)).sorted() == ["a", "a b", "a b c"]
  })
}

test "teachers who switch rests and excuse at the same time lose neither" with scenarios {
  with_course(() => {
    write_outline(["c", "", ""], [("new_per_sentence", 2), ("unused_lessons", 1)])
    teachers = [open_course(), open_course()]
    teachers[0].type_text("g")
    teachers[1].type_text("we")
    _ = tasks.sleep(2s)
    expect teachers.map(teacher => quit(teacher) else -1).sorted() == [0, 1]
    files =
      ["outline.json", "copies/outline-1.json"].map(name => read_file("course/{name}") else "")
    expect files.count(contents => contents.contains(`"rests_grow": true`)) == 1
    expect files.count(contents => contents.contains(`"he"`)) == 1
  })
}

test "a full disk is reported, and the save is tried again" with scenarios {
  with_course(() => {
    program = open_course()
    main_host().edit_disk(disk => disk.free_bytes = 0)
    press(program, "a\r", "Not saved")
    main_host().edit_disk(disk => disk.free_bytes = 1_000_000)
    expect becomes_true(2s, () => not screen_of(program).shows("Not saved"))
    expect saved_ids() == "a"
  })
}

test "a crash or a power cut during a save leaves a whole outline" with scenarios {
  with_course(() => {
    write_outline(["c"])
    program = open_course()
    simulate(() => {
      program.type_text("a\r")
      _ = tasks.sleep(1s)
      program.type_text("\rq")
      _ = program.wait_for_exit(1h)
    })

    expect saved_ids() is "c" | "a c" | "a b c"
    if program.exit_code() == 0 { expect saved_ids() == "a b c" }
    expect read_file("course/sentences.csv") == spreadsheet
  })
}

// A sync that fails after the rename leaves our own bytes in the file.
test "saving goes on after any disk error, and no colleague is blamed" with scenarios {
  with_course(() => {
    write_outline(["c"])
    program = open_course()
    simulate(only: [:error], () => {
      program.type_text("a\r")
      _ = tasks.sleep(1s)
    })

    program.type_text("\r")
    expect quit(program) == 0 and saved_ids() == "a b c"
  })
}

test "a colleague's save that follows a failed one isn't overwritten" with scenarios {
  with_course(() => {
    program = open_course()
    main_host().edit_disk(disk => disk.free_bytes = 0)
    press(program, "a\r", "Not saved")
    main_host().edit_disk(disk => disk.free_bytes = 1_000_000)
    write_outline(["c"])
    press(program, "\r", "someone else has changed")
    expect quit(program) == 1 and saved_ids() == "c" and saved_ids("copies/outline-1.json") == "a b"
  })
}

test "an outline that can't be written anywhere is printed" with scenarios {
  with_course(() => {
    program = open_course()
    main_host().edit_disk(disk => disk.free_bytes = 0)
    press(program, "nKaimoana\r", "Not saved")
    expect quit(program) == 1 and program.terminal_output().contains(`"title": "Kaimoana"`)
  })
}

test "a disk that's merely slow still gets its saves" with scenarios {
  with_course(() => {
    program = open_course()
    scenarios.set_disk_fault(:slow(2s))
    program.type_text("a\rq")
    expect program.wait_for_exit(15s) == 0 and saved_ids() == "a"
  })
}

// The colleague's program is stopped while it has its turn at outline.json.
fn stuck_colleague() -> HostProcess {
  write_outline(["c"])
  colleague = open_course()
  scenarios.set_disk_fault(:slow(10m))
  colleague.type_text("nTheirs\r")
  _ = tasks.sleep(1s)
  colleague.signal(:stop)
  scenarios.set_disk_fault(:ok)
  colleague
}

test "a colleague who is stuck in a save doesn't freeze our screen" with scenarios {
  with_course(() => {
    _ = stuck_colleague()
    program = open_course()
    program.type_text("a\r")
    expect becomes_true(10s, () => screen_of(program).shows("Not saved"))
    program.type_text("q")
    expect program.wait_for_exit(15s) == 1 and saved_ids("copies/outline-1.json") == "a c"
  })
}

test "work goes on while a colleague is stuck, and is saved once they've gone" with scenarios {
  with_course(() => {
    colleague = stuck_colleague()
    program = open_course()
    program.type_text("a\r")
    expect becomes_true(10s, () => screen_of(program).shows("Not saved"))
    press(program, "\r", "Unused (0)")
    colleague.signal(:kill)
    expect becomes_true(1m, () => saved_ids() == "a b c") and quit(program) == 0
  })
}

test "however and whenever we leave, a stuck colleague doesn't cost us our work" with scenarios {
  with_course(() => {
    _ = stuck_colleague()
    program = open_course()
    press(program, "a\r", "Unused (1)")
    _ = tasks.sleep(each(0s, 2s, 8s))
    match each(0..3) {
      0 => program.type_text("q")
      1 => program.type_text("\x03")
      else => program.signal(each(:term, :hup))
    }

    expect program.wait_for_exit(15s) is not none and saved_ids("copies/outline-1.json") == "a c"
  })
}

test "a signal doesn't cut short the last save, however we began to leave" with scenarios {
  with_course(() => {
    _ = stuck_colleague()
    program = open_course()
    press(program, "a\r", "Unused (1)")
    match each(0..3) {
      0 => program.type_text("q")
      1 => program.type_text("\x03")
      else => program.signal(each(:term, :hup))
    }

    _ = tasks.sleep(each(0s, 1s, 4s))
    program.signal(each(:term, :hup, :int))
    expect program.wait_for_exit(15s) is not none and saved_ids("copies/outline-1.json") == "a c"
  })
}

fn make_link(at: Path, target: Path) {
  main_host().run_function(() => file_details.make_symlink(target, at) catch e { panic("{e}") })
}

test "s doesn't write through a link to the collection" with scenarios {
  with_course(() => {
    make_link("course/sheets.html", "sentences.csv")
    press(open_course(), "s", "The sheets")
    expect read_file("course/sentences.csv") == spreadsheet
  })
}

test "no link in the course's folder lets it replace another file" with scenarios {
  with_course(() => {
    at: Path = each("course/sheets.html", "course/outline.json", "course/copies/outline-1.json")
    target: Path =
      each("/here/course/sentences.csv", "/here/notes", "/here/course/copies/mine.json")
    write_file("notes", "shopping list")
    write_file("course/copies/mine.json", "an earlier copy")
    program = open_course()
    make_link(at, target)
    press(program, "a\rs", "The sheets")

    // A colleague's save makes it write a copy too.
    _ = tasks.sleep(1s)
    if not screen_of(program).shows("Not saved") { write_outline(["c"]) }

    program.type_text("\r")
    expect quit(program) == 1
    expect read_file("course/sentences.csv") == spreadsheet
      and read_file("notes") == "shopping list"
    expect read_file("course/copies/mine.json") == "an earlier copy"
  })
}
