// Late papers and corrected answers, through the `update` command.
import server/scenarios {
  CommandResult, main_host, power_loss, read_file, remove_file, run_command, write_file,
}
import ./helpers/actions { Action }
import ./helpers/machine {
  Window, all_files, ann_sheet, bo_sheet, dry_run_line, expect_success, expect_update_refusal,
  feedback_names, has_folder, load_and_open, load_command, marks_path, open_exam, table_path,
  totals_in_table, update_command, with_files, write_late,
}
import ./helpers/screens { words_on }

const headings = "student,Q1,Q2\n"
const cy_row = "Cy,ice #C,speed #C\n"

// From the overview.
const open_q1: List<Action> = [:up, :open]

// Goes from the overview through all that's waiting, and gives key 1 to the `faulty` texts.
fn mark_waiting(window: Window, papers: Size, faulty: [Str] = []) {
  var screen = window.screen()
  while not screen.contains("{papers} of {papers} papers") {
    is_faulty = faulty.any(text => screen.contains(text))
    screen = window.press(if is_faulty { [:tick(1), :confirm] } else { [:open_or_confirm] })
  }
}

// Writes the feedback from the overview, and expects these totals in its table.
fn expect_to_release(window: Window, totals: [Text]) {
  expect window.press([:write_feedback]).contains("Wrote") and totals_in_table() == totals
}

// Plays the scene on a closed exam of two questions, in which Ann and Bo are marked and have their
// feedback. Ann has 5 of 7, and Bo has 6 unless he's given other answers.
fn with_released_exam(bo_answers: Str = "ice #B,speed #B", scene: fn()) {
  rubric = "Q1 (4) Why?\n-2 No density\nQ2 (3) How fast?\n-1 Units\n"
  with_files(rubric, "{headings}Ann,ice #A,speed #A\nBo,{bo_answers}\n", () => {
    window = load_and_open()
    mark_waiting(window, 2, faulty: ["ice #A", "speed #B"])
    expect window.press([:write_feedback]).contains("Wrote") and totals_in_table()[0] == "5"
    window.quit()
    scene()
  })
}

fn expect_update(flags: Str, lines: [Str]) {
  expect run_command("{update_command} {flags}".trim())
    == CommandResult { stdout: "{lines.join("\n")}\n" }
}

fn add_cy(removed: Size) {
  write_late("{headings}{cy_row}")
  counts = "Added: 1. Filled in: 0. Replaced: 0. Feedback files removed: {removed}."
  expect_update("", ["line 2: new paper", counts])
}

// What goes in

test "a late paper waits last, under today's deductions, and follows later prices" with scenarios {
  with_released_exam(() => {
    first = open_exam()
    _ = first.press(open_q1 + [:choose(1), :reprice(3), :escape])
    expect_to_release(first, ["4", "6"])
    first.quit()

    sheets = [read_file(ann_sheet), read_file(bo_sheet)]
    add_cy(removed: 1)
    expect feedback_names() == ["01-ann.txt", "02-bo.txt"]
    expect [read_file(ann_sheet), read_file(bo_sheet)] == sheets

    window = open_exam()
    expect window.screen().contains("2 of 3 papers")
    expect not window.screen().contains("doesn't match")
    expect_to_release(window, ["4", "6", "withheld"])
    for is_faulty in [true, false] {
      screen = window.press([:open])
      expect screen.contains("Answer 3 (new)") and screen.contains("#C")
      if is_faulty { window.send([:tick(1)]) }
      window.press_and_see([:confirm], "is finished")
    }

    expect_to_release(window, ["4", "6", "4"])
    _ = window.press(open_q1 + [:choose(1), :reprice(1), :escape])
    expect_to_release(window, ["6", "6", "6"])
  })
}

test "the same answers, and blank cells, are nothing to update" with scenarios {
  with_released_exam(() => {
    write_late("student,Q2,Q1\nBO,, ice #B \nann, speed #A , ice #A \n")
    before = all_files()
    expect_update(each("", "--replace"), ["Nothing to update."])
    expect_update("--dry-run", ["Nothing to update.", dry_run_line])
    expect all_files() == before
  })
}

test "a blank answer that's filled in opens as new, under its old number" with scenarios {
  with_released_exam(bo_answers: ",", () => {
    first = open_exam()
    expect_to_release(first, ["5", "0"])
    number = if first.press(open_q1).contains("(blank)") { 1 } else { 2 }
    first.quit()

    write_late("{headings}Bo,ice #B,\n")
    counts = "Added: 0. Filled in: 1. Replaced: 0. Feedback files removed: 2."
    expect_update("", ["line 2, Q1: filled in", counts])
    expect feedback_names() == ["01-ann.txt"]

    window = open_exam()
    screen = window.press([:open])
    expect screen.contains("Answer {number} (new)") and screen.contains("ice #B")
    expect not screen.contains("[x]")
    window.press_and_see([:confirm], "2 of 2 papers")
    expect_to_release(window, ["5", "4"])
  })
}

test "an answer is replaced only with --replace, and without it nothing is added" with scenarios {
  with_released_exam(() => {
    write_late("{headings}{cy_row}Ann,ice in full,speed #A\n")
    before = all_files()
    expect_update_refusal(update_command, "--replace: line 3, Q1")

    counts = "Added: 1. Filled in: 0. Replaced: 1. Feedback files removed: 2."
    lines: List<Str> = ["line 2: new paper", "line 3, Q1: replaced", counts]
    expect_update("--replace --dry-run", lines + [dry_run_line])
    expect all_files() == before
    expect_update("--replace", lines)
    expect feedback_names() == ["02-bo.txt"]

    window = open_exam()
    mark_waiting(window, 3)
    expect_to_release(window, ["7", "6", "7"])
    window.quit()
    expect_update("--replace", ["Nothing to update."])
  })
}

test "a name matches in another case, but not with other spaces inside it" with scenarios {
  with_files(answers: "student,Q1\nGroß,\nAnn Lee,a\n", () => {
    expect_success(load_command)
    write_late("student,Q1\nGross,x\nAnn{each("  ", "\u{a0}")}Lee,a\n")
    counts = "Added: 1. Filled in: 1. Replaced: 0. Feedback files removed: 0."
    expect_update("", ["line 2, Q1: filled in", "line 3: new paper", counts])
  })
}

test "a second look stays first after an update, until its answer is replaced" with scenarios {
  with_released_exam(() => {
    first = open_exam()
    first.press_and_see(open_q1 + [:choose(1), :split_off(1, "Wrong", 2)], "1 answer is waiting")
    first.quit()
    add_cy(removed: 0)

    second = open_exam()
    second.press_and_see(open_q1, "(second look)")
    expect second.screen().contains("ice #A")
    second.quit()

    write_late("{headings}Ann,ice in full,\n")
    expect_success("{update_command} --replace")
    third = open_exam()
    expect words_on(third.screen()).contains("Q1 Why? 1/3 0")
    screen = third.press(open_q1)
    expect screen.contains("(new)") and screen.contains("ice in full")
    expect not screen.contains("before the split")
  })
}

// An exam from before there were updates

// The order of its queue. The first ten are marked.
const old_order = [
  10, 19, 4, 16, 18, 0, 5, 12, 25, 13, 20, 28, 23, 6, 30, 29, 7, 15, 17, 14, 11, 3, 9, 2, 1, 22, 26,
  27, 24, 8, 21,
]

fn write_old_exam() {
  students = List.filled_by(31, paper => "\"Pupil{paper}\"").join(",")
  answers = List.filled_by(31, paper => {
    status = if old_order[..10].has(paper) { "marked" } else { "unseen" }
    "\{\"text\":\"ice #{paper}.\",\"carried\":[],\"status\":\"{status}\"}"
  })

  layout = `{"students":[STUDENTS],"questions":[{"name":"Q1","prompt":"Why?","maximum":4,`
    + `"deductions":[{"fault":"No credit","cost":4,"comment":""}],"answers":[ANSWERS]}],"seed":7}`
  saved = layout.replace("STUDENTS", students).replace("ANSWERS", answers.join(","))
  write_file(marks_path, saved)
}

test "an exam that was begun before keeps its numbers and its checks through updates"
    with scenarios {
  with_files(() => {
    write_old_exam()
    for (first, count) in [(31, 4), (35, 1)] {
      rows = List.filled_by(count, at => "Pupil{first + at},ice #{first + at}.\n")
      write_late("student,Q1\n{rows.join("")}")
      expect_success(update_command)
    }

    // She browses back over the ten that are marked, and then goes through them all.
    window = open_exam()
    var order = List<Int>(), checked = List<Int>()
    var screen = window.press([Action.open] + List.filled(10, Action.left))
    while screen.cut_text("ice #").1 is some(rest) {
      expect screen.contains("Answer {order.size + 1} (")
      paper = rest.cut('.').0.to_int() else panic("{screen}")
      if order.has(paper) { checked.push(paper) } else { order.push(paper) }
      screen = window.press([if order.size <= 10 { :right } else { :confirm }])
    }

    expect order[..31] == old_order and order[31..35].sorted() == [31, 32, 33, 34]
    expect order[35..] == [35] and checked == [4, 10, order[31]]
    expect words_on(window.screen()).contains("36/36 0 3/3")
    window.quit()

    write_late("student,Q1\nPupil{checked[each(0..3)]},ice in full\n")
    expect_success("{update_command} --replace")
    last = open_exam()
    last.press_and_see([:open], "ice in full")
    last.press_and_see([:confirm], "Q1 is finished")
    expect words_on(last.screen()).contains("36/36 0 3/3")
  })
}

// Refusals and dry runs

test "a refusal gives every answer that differs, and no name or text" with scenarios {
  with_released_exam(bo_answers: ",speed #B", () => {
    write_late("student,Q2,Q1\nBo,\"w\nx\",y\nAnn,z,z\n")
    cells = "line 2, Q2; line 4, Q1; line 4, Q2"
    expect run_command(update_command) == CommandResult {
      exit_code: 1,
      stderr: "rubric: late.csv: these answers differ from the exam's, and need --replace: {cells}\n",
    }
  })
}

test "an update of an open, missing or damaged exam, or from a bad file, changes nothing"
    with scenarios {
  with_released_exam(() => {
    window = open_exam()
    write_late("{headings}{cy_row}")
    expect_update_refusal(update_command, "being marked in another window")
    window.quit()

    expect_update_refusal("update lost late.csv", "can't open the exam")
    expect not has_folder("lost")
    expect_update_refusal("update exam lost.csv", "lost.csv: no such file")
    write_late("student,Q1\nCy,ice #C\n")
    expect_update_refusal(update_command, "late.csv: no column is called Q2")
    write_late("{headings}{cy_row}cy,a,b\n")
    expect_update_refusal(update_command, "late.csv: line 3: there's already a student called cy")

    write_late("{headings}{cy_row}")
    write_file(marks_path, "[]")
    expect_update_refusal(update_command, "marks.json is damaged")
  })
}

test "a dry run counts only the feedback that's there, as the real run does" with scenarios {
  with_released_exam(() => {
    remove_file(each(ann_sheet, bo_sheet, table_path))
    write_late("{headings}{each(cy_row, "Ann,x,y\n", "Bo,,x\nAnn,y,\n")}")
    before = all_files()
    dry = run_command("{update_command} --replace --dry-run")
    expect all_files() == before

    real = run_command("{update_command} --replace")
    expect dry == CommandResult { stdout: "{real.stdout}{dry_run_line}\n" }
    expect real.stdout.ends_with("removed: {before.size - all_files().size}.\n")
  })
}

// When the disk fails, or another update is running

test "feedback that can't be read stops an update, and its dry run too" with scenarios {
  with_released_exam(() => {
    write_late("{headings}{cy_row}")
    main_host().edit_disk(disk => disk.denied = ["exam/feedback"])
    expect_update_refusal(update_command, "can't save the update: exam/feedback")
  })
}

test "an update that can't be saved says what it removed, and can be repeated" with scenarios {
  with_released_exam(() => {
    write_late("{headings}{cy_row}")
    room = main_host().edit_disk(disk => replace(edit disk.max_file_size, 0))
    result = run_command(update_command)
    expect result.exit_code == 1 and result.stdout == ""
    expect result.stderr.contains("removed 1 feedback file ") and read_file(table_path) is none

    main_host().edit_disk(disk => disk.max_file_size = room)
    window = open_exam()
    expect_to_release(window, ["5", "6"])
    window.quit()
    add_cy(removed: 1)
    expect_update("", ["Nothing to update."])
    open_exam().wait_for("2 of 3 papers")
  })
}

test "wherever the disk fails an update, it counts the files that it removed" with scenarios {
  with_released_exam(() => {
    write_late("{headings}Ann,x,\nBo,,y\n")
    good_changes = each(0..12)
    main_host().edit_disk(disk => disk.failing_changes = [good_changes])
    result = run_command("{update_command} --replace")

    lost = 3 - feedback_names().size
    if result.exit_code == 0 {
      expect lost == 3 and result.stdout.ends_with("removed: 3.\n")
    } else {
      expect result.exit_code == 1 and result.stdout == ""
      expect result.stderr.contains("removed {lost} feedback file") == (lost > 0)
    }
  })
}

test "an update goes in whole or not at all, and lasts once a run has succeeded" with scenarios {
  with_files(() => {
    expect_success(load_command)
    write_late("student,Q1\nCy,It sinks.\nAnn,It melts.\n")
    scenarios.check_all_or_nothing("{update_command} --replace")
  })
}

test "whatever fails during an update, no feedback outlasts the marks that it's from"
    with scenarios {
  with_released_exam(() => {
    write_late("{headings}{cy_row}Ann,ice in full,\n")
    (marks, sheet) = (read_file(marks_path), read_file(bo_sheet))
    simulate(() => _ = run_command("{update_command} --replace"))
    power_loss()

    expect read_file(bo_sheet) == sheet
    if read_file(marks_path) != marks {
      expect feedback_names() == ["02-bo.txt"]
      expect_update("", ["Nothing to update."])
    }
  })
}

test "two updates at the same time don't lose each other's papers" with scenarios {
  with_files(() => {
    expect_success(load_command)
    write_late("student,Q1\nCy,It sinks.\n")
    write_file("later.csv", "student,Q1\nDi,It melts.\nCy,It sinks.\n")
    scenarios.check_concurrent(update_command, "update exam later.csv", busy: ["another window"])
  })
}
