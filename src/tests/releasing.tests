// What `f` writes, and how a later change removes the feedback that it puts out of date. The text
// of a sheet is tested in src/feedback.tests.
import csv
import server/scenarios { power_loss, read_file, set_disk_fault, wait, write_file }
import ./helpers/actions { Action }
import ./helpers/desk { Desk }
import ./helpers/machine {
  load_and_open, mark_and_release, marks_path, open_exam, read_marks, table_path, totals_on_sheets,
  with_files,
}
import ./helpers/samples { one_question }
import ./helpers/screens { removals_on }

// Writing

test "feedback is written only for the papers that are fully marked" with scenarios {
  with_files(() => {
    window = load_and_open()
    window.press_and_see([:write_feedback], "No paper is fully marked yet")
    expect read_file(table_path) is none
    window.press_and_see([:open, :tick(1), :confirm, :escape], "1 of 2 papers")
    news = "Wrote 1 sheet and the totals to exam/feedback. Withheld: 1."
    window.press_and_see([:write_feedback], news)
    expect totals_on_sheets() == ["Total: 2/4"]
  })
}

test "two names with the same letters get a sheet each" with scenarios {
  with_files(answers: "student,Q1\nAnn Lee,first text\nAnn-Lee,second text\n", () => {
    window = load_and_open()
    var screen = window.press([:open])
    for _ in 0..2 {
      if screen.contains("first text") { window.send([:tick(1)]) }
      screen = window.press([:confirm])
    }

    window.press_and_see([:write_feedback], "Wrote 2 sheets")
    expect read_file("exam/feedback/01-ann-lee.txt") is some(first)
      and first.starts_with("Ann Lee\nTotal: 2/4\n")
    expect read_file("exam/feedback/02-ann-lee.txt") is some(second)
      and second.starts_with("Ann-Lee\nTotal: 4/4\n")
  })
}

test "the table's headings are the rubric's, even if they look like a number or a date"
    with scenarios {
  with_files("01 (4) A\n1-2 (3) B\n", "student,01,1-2\nAnn,a,b\n", () => {
    window = load_and_open()
    window.press_and_see([:open, :confirm, :open, :confirm, :write_feedback], "Wrote 1 sheet")
    table = read_file(table_path) else panic("it was just written")
    expect csv.rows(table, ',') == [["student", "01", "1-2", "total"], ["Ann", "4", "3", "7"]]
  })
}

test "marks that can't be saved aren't released" with scenarios {
  with_files(() => {
    window = load_and_open()
    set_disk_fault(:full)
    window.send([:open, :tick(1), :confirm, :confirm])
    window.press_and_see([:write_feedback], "Can't write the feedback")
    expect totals_on_sheets().is_empty()
  })
}

// Removing what a change puts out of date

test "a change removes just the feedback that it makes wrong" with scenarios {
  with_files(() => {
    window = mark_and_release()
    write_file("exam/feedback/mine.txt", "not the program's")
    change = each<List<Action>>([:untick(1), :confirm], [:reprice(1)], [:split_off(1, "Wrong", 4)])
    window.press_and_see(change, "Removed 2 feedback files")
    expect totals_on_sheets() == ["Total: 4/4"] and read_file(table_path) is none
    expect read_file("exam/feedback/mine.txt") is not none
  })
}

test "whatever fails during a split, no total is left out for an unmarked paper" with scenarios {
  with_files(() => {
    window = mark_and_release()
    window.send([:start_split, :fill_in(""), :fill_in("1"), :fill_in("")])
    window.press_and_see([:fill_in("Wrong"), :fill_in("4")], "This sends back 1 answer.")
    simulate(() => {
      window.send([:fill_in("")])
      wait(5s)
    })

    power_loss()
    if not open_exam().screen().contains("2 of 2 papers") {
      expect totals_on_sheets() == ["Total: 4/4"] and read_file(table_path) is none
    }
  })
}

// Saying how many files were removed, even if the save failed

test "feedback that a failed save removed is reported when the retry succeeds" {
  var desk = Desk.load(one_question(["one", "two"]))
  expect desk.press([:open, :confirm, :confirm, :write_feedback]).contains("Wrote 2 sheets")
  room = replace(edit desk.disk.max_file_size, 0)
  expect desk.press([:open, :tick(1), :confirm]).contains("NOT SAVED")

  desk.disk.max_file_size = room
  screen = desk.wait_for_retry()
  expect not screen.contains("NOT SAVED") and screen.contains("Removed 2 feedback files")
  expect desk.saved_scores() == [2, 4]
  expect desk.feedback().size == 1 and desk.sheets()[0].contains("Total: 4/4")
  expect not desk.press([:unused_key]).contains("Removed")
}

test "feedback that's removed by the last save, after Ctrl-C, is reported too" with scenarios {
  with_files(() => {
    window = mark_and_release()

    // The save stops before it has removed anything.
    saved = read_marks()
    write_file(marks_path, "replaced")
    window.press_and_see([:untick(1), :confirm], "NOT SAVED")
    write_file(marks_path, saved)
    window.send([:ctrl_c])
    expect window.process.wait_for_exit(5s) == 130
    expect totals_on_sheets() == ["Total: 4/4"]
    expect window.process.stderr().contains("removed 2 feedback files")
  })
}

// What a teacher might do at a check while the screen says NOT SAVED, a key or a field at a time.
table Meanwhile | actions: List<Action> {
  idle          | []
  tick          | [:tick(1)]
  differ        | [:confirm]
  form          | [:start_add]
  undo          | [:tick(1), :untick(1), :start_reprice, :fill_in("2")]
  release       | [:escape, :write_feedback]
}

// Each is how many changes the disk allows before it fails one.
type Failures = List<Small> where it.size <= 3
type Small = Int where 0 <= it <= 4

test "wherever a save fails, all that it removed is reported when NOT SAVED goes" (
  failures: Failures,
  is_split: Bool,
  meanwhile: Meanwhile,
) {
  set_time_limit(120s)
  var desk = Desk.load(one_question(["one", "two", "three"]))
  _ = desk.press([:open, :tick(1), :confirm, :confirm])
  expect desk.press([:escape, :write_feedback]).contains("Wrote 2 sheets")
  before = desk.feedback()

  desk.disk.failing_changes = failures.map(good => Int(good))
  change: Action = if is_split { :split_off(1, "Wrong", 4) } else { :reprice(3) }
  var screen = desk.press([:open, :choose(1), change])
  var lost = Set.of(desk.lost_from(before))
  for action in meanwhile.actions {
    if not screen.contains("NOT SAVED") { break }
    screen = desk.press([action])
    lost.extend(desk.lost_from(before))
  }

  while screen.contains("NOT SAVED") { screen = desk.wait_for_retry() }
  lost.extend(desk.lost_from(before))
  expect removals_on(screen) == lost.size and not screen.contains("pupil")
}
