// What opens and closes a box, and what it keeps out. What each box does is tested by its subject.
import tasks
import server/scenarios { read_file }
import ./desk { Desk }
import ./machine { has_limit_of_two, open_with, press, screen_of, with_course }
import ./samples { outline_of }
import ./screen { down }

test "m opens nothing on a heading" {
  var desk = Desk(outline_of(["manu, ika"]))
  before = desk.screen()
  desk.press("m")
  expect desk.screen() == before
}

test "? opens the help, and either ? or Enter closes it" {
  var desk = Desk(outline_of(["manu, ika"]))
  before = desk.screen()
  desk.press("?")
  expect desk.shows("select a row")
  desk.press(each("?", "\r"))
  expect desk.screen() == before
}

test "the screen's keys do nothing in a box, but Ctrl-C still saves and quits" with scenarios {
  with_course(() => {
    program = open_with("1,manu,manu,\n2,manu,manu,\n", ["1", "", ""])
    (keys, title) = each(
      ("?", "Help"),
      ("E", "Excused words"),
      ("{down}m", "Move to the end of"),
      ("w\r", "Bridges (1)"),
      ("wp", "Review plan"),
    )
    press(program, "+{keys}", title)
    before = screen_of(program)
    for key in ["q", "s", "g", "u", "/"] {
      program.type_text(key)
      _ = tasks.sleep(1s)
      expect screen_of(program) == before
    }

    program.type_text("\x03")
    expect program.wait_for_exit(5s) == 130 and read_file("course/sheets.html") is none
    expect has_limit_of_two("outline.json")
  })
}
