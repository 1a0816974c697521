// These tests run the real main on a simulated machine.
import extra/tui
import server/scenarios {
  CommandResult, HostProcess, becomes_true, read_file, run_command, power_loss, set_disk_fault,
  remove_file, wait, start_command, write_file,
}

const load_command = "load exam answers.csv rubric.txt"

fn with_files(scene: fn()) {
  scenarios.run(
    main,
    autostart: false,
    files: [
      ("answers.csv", "student,Q1\nAnn,It floats.\nBo,It floats.\n"),
      ("rubric.txt", "Q1 (5) Why?\n-2 Vague | Be exact.\n"),
    ],
    scene,
  )
}

fn screen(process: HostProcess) -> Text {
  var pane = tui.Pane.new(80, 24, 0)
  _ = pane.push(process.terminal_output().bytes)
  pane.frame(0).text()
}

// Types the keys, and waits for the screen to show the text.
fn press(process: HostProcess, keys: Str, expected: Str) {
  process.type_text(keys)
  expect becomes_true(5s, () => screen(process).contains(expected))
}

fn resume() -> HostProcess {
  process = start_command("mark exam", has_terminal: true)
  press(process, "", "fully marked")
  process
}

fn load_and_start() -> HostProcess {
  expect run_command(load_command) == CommandResult { stdout: "Loaded 2 papers with 1 question.\n" }
  resume()
}

fn expect_refusal(command: Str, message: Str) {
  result = run_command(command)
  expect result.exit_code == 1 and result.stderr.contains(message)
}

test "q quits, and Ctrl-C isn't a success" with scenarios {
  with_files(() => {
    first = load_and_start()
    first.type_text("q")
    expect first.wait_for_exit(5s) == 0
    second = resume()
    second.type_text("\x03")
    expect second.wait_for_exit(5s) == 130
  })
}

test "a mistake in a file is reported, and nothing is saved" with scenarios {
  with_files(() => {
    expect_refusal("load exam lost.csv rubric.txt", "lost.csv: no such file")
    write_file("rubric.txt", "Q2 (1)")
    expect_refusal(load_command, "answers.csv: no column is called Q2")
    write_file("rubric.txt", "Q1")
    expect_refusal(load_command, "rubric.txt: line 1: expected a question")
    expect_refusal("mark exam", "can't open the exam")
  })
}

test "a column that won't be marked is reported" with scenarios {
  with_files(() => {
    write_file("answers.csv", "student,Q1,Q2\nAnn,a,b\n")
    result = run_command(load_command)
    expect result.exit_code == 0 and result.stderr.contains("the column Q2 isn't in the rubric")
  })
}

test "loading never replaces an exam" with scenarios {
  with_files(() => {
    expect run_command(load_command).exit_code == 0
    before = read_file("exam/marks.json")
    expect_refusal(load_command, "choose another folder")
    expect read_file("exam/marks.json") == before
  })
}

test "a file that breaks the exam's rules is refused" with scenarios {
  with_files(() => {
    expect run_command(load_command).exit_code == 0
    expect_refusal("mark exam", "can't use the terminal")
    saved = read_file("exam/marks.json") else panic("it was just loaded")
    (good, bad) = each((`"Bo"`, `"Bo","Cy"`), (`"carried":[]`, `"carried":[2]`), ("}]}", ""))
    write_file("exam/marks.json", saved.replace(good, bad))
    expect_refusal("mark exam", "marks.json is damaged")
  })
}

test "a load happens completely or not at all" with scenarios {
  with_files(() => {
    simulate(() => _ = run_command(load_command))
    if read_file("exam/marks.json") is none { expect run_command(load_command).exit_code == 0 }
    press(resume(), "", "0 of 2 papers")
  })
}

test "a confirmed mark survives a kill or a power cut, and marking resumes after it"
    with scenarios {
  with_files(() => {
    process = load_and_start()
    press(process, "\r1\r", "Answer 2")
    if each(true, false) { power_loss() } else { process.signal(:kill) }
    wait(1s)

    next = resume()
    press(next, "\r", "Answer 2 (new)")
    press(next, "\x1b[D", "Score 3/5")
  })
}

test "whatever fails, the screen doesn't move on from an unsaved mark in silence" with scenarios {
  with_files(() => {
    process = load_and_start()
    press(process, "\r1", "Score 3/5")
    simulate(() => {
      process.type_text("\r")
      wait(1s)
    })

    shown = screen(process)
    power_loss()
    next = resume()
    if shown.contains("Answer 2") and not shown.contains("NOT SAVED") {
      press(next, "", "1 of 2 papers")
    }
  })
}

test "a full disk is reported, and the mark is saved once there's room" with scenarios {
  with_files(() => {
    process = load_and_start()
    set_disk_fault(:full)
    press(process, "\r1\r", "NOT SAVED")
    press(process, "q", "Quitting now would lose marks")
    set_disk_fault(:ok)
    expect becomes_true(5s, () => not screen(process).contains("NOT SAVED"))
    power_loss()
    press(resume(), "", "1 of 2 papers")
  })
}

test "leaving with marks that can't be saved is a failure" with scenarios {
  with_files(() => {
    process = load_and_start()
    set_disk_fault(:full)
    press(process, "\r1\r", "NOT SAVED")
    process.type_text("\x03")
    expect process.wait_for_exit(5s) == 1
    expect process.stderr().contains("the latest marks weren't saved")
  })
}

test "a second sitting is refused until the first has ended" with scenarios {
  with_files(() => {
    first = load_and_start()
    expect_refusal("mark exam", "being marked in another window")
    press(first, "\r1\r", "Answer 2")
    first.signal(:term)
    expect first.wait_for_exit(10s) is not none
    press(resume(), "", "1 of 2 papers")
  })
}

// The total on each student's sheet, if it has been written.
fn released_totals() -> List<Text> {
  ["01-ann", "02-bo"]
    .filter_map(name => read_file("exam/feedback/{name}.txt"))
    .map(sheet => Text(sheet.lines()[1]))
    .sorted()
}

// One paper carries the deduction and the other doesn't. It ends on the first of those.
fn mark_and_release() -> HostProcess {
  process = load_and_start()
  press(process, "\r1\r\rf", "Wrote 2 sheets")
  expect released_totals() == ["Total: 3/5", "Total: 5/5"]
  press(process, "\r", "Score 3/5")
  process
}

test "feedback is written only for the papers that are fully marked" with scenarios {
  with_files(() => {
    process = load_and_start()
    press(process, "f", "No paper is fully marked yet")
    expect read_file("exam/feedback/totals.csv") is none
    press(process, "\r1\r\x1b", "1 of 2 papers")
    press(process, "f", "Wrote 1 sheet and the totals to exam/feedback. Withheld: 1.")
    expect released_totals() == ["Total: 3/5"]
  })
}

test "a change removes just the feedback that it makes wrong" with scenarios {
  with_files(() => {
    process = mark_and_release()
    write_file("exam/feedback/mine.txt", "not the program's")
    press(process, each("1\r", "r1\r", "s\r1\r\rWrong\r4\r\r"), "Removed 2 feedback files")
    expect released_totals() == ["Total: 5/5"] and read_file("exam/feedback/totals.csv") is none
    expect read_file("exam/feedback/mine.txt") is not none
  })
}

test "marks that can't be saved aren't released" with scenarios {
  with_files(() => {
    process = load_and_start()
    set_disk_fault(:full)
    press(process, "\r1\r\rf", "Can't write the feedback")
    expect released_totals().is_empty()
  })
}

test "whatever fails during a split, no total is left out for an unmarked paper" with scenarios {
  with_files(() => {
    process = mark_and_release()
    press(process, "s\r1\r\rWrong\r4\r", "This sends back 1 answer.")
    simulate(() => {
      process.type_text("\r")
      wait(5s)
    })

    power_loss()
    if not screen(resume()).contains("2 of 2 papers") {
      expect released_totals() == ["Total: 5/5"] and read_file("exam/feedback/totals.csv") is none
    }
  })
}

test "a sheet that can't be removed or written doesn't give away whose it is" with scenarios {
  with_files(() => {
    process = mark_and_release()

    // A folder with a file in it can be neither removed nor replaced.
    for name in ["01-ann", "02-bo"] {
      remove_file("exam/feedback/{name}.txt")
      write_file("exam/feedback/{name}.txt/in-the-way", "")
    }

    (keys, warning) = each(("1\r", "NOT SAVED, still trying"), ("\rf", "Can't write the feedback"))
    press(process, keys, warning)
    expect screen(process).contains("{warning}: a file in exam/feedback: ")
    expect not screen(process).contains("-ann") and not screen(process).contains("-bo")
  })
}

fn quit(process: HostProcess) {
  process.type_text("q")
  expect process.wait_for_exit(5s) == 0
}

// Writes both sheets, and then puts marks.json back as it was before any marking.
fn release_and_restore() {
  process = load_and_start()
  backup = read_file("exam/marks.json") else panic("it was just loaded")
  press(process, "\r1\r\rf", "Wrote 2 sheets")
  quit(process)
  write_file("exam/marks.json", backup)
}

test "a withheld paper's sheet from before marks.json was restored doesn't outlast a release"
    with scenarios {
  with_files(() => {
    release_and_restore()
    second = resume()
    press(second, "\r0\r\x1b", "1 of 2 papers")
    press(second, "f", "Withheld: 1.")
    power_loss()
    expect released_totals() == ["Total: 0/5"]
  })
}

test "a sitting that was left open doesn't save over the exam that has taken its place"
    with scenarios {
  with_files(() => {
    forgotten = load_and_start()
    remove_file("exam/marks.json")
    write_file("answers.csv", "student,Q1\nCy,It sinks.\nDi,It sinks.\n")
    expect run_command(load_command).exit_code == 0
    other = read_file("exam/marks.json")

    press(forgotten, "\r1\r", "Answer 2")
    expect read_file("exam/marks.json") == other
    expect screen(forgotten).contains("NOT SAVED, still trying: exam/marks.json: it has changed")
  })
}

test "no total outlasts a release after marks.json is restored to before any paper was marked"
    with scenarios {
  with_files(() => {
    release_and_restore()
    press(resume(), "f", "there's no feedback to write. Removed 3 old")
    expect released_totals().is_empty() and read_file("exam/feedback/totals.csv") is none
  })
}

test "an exam isn't loaded beside the feedback of an earlier one" with scenarios {
  with_files(() => {
    quit(mark_and_release())
    remove_file("exam/marks.json")

    // The late student moves the others down a row, so new sheets wouldn't replace their old ones.
    write_file("answers.csv", "student,Q1\nAbe,It floats.\nAnn,It floats.\nBo,It floats.\n")
    expect_refusal(load_command, "exam/feedback holds an earlier exam's feedback")
    expect read_file("exam/marks.json") is none
    expect released_totals() == ["Total: 3/5", "Total: 5/5"]

    for name in ["01-ann.txt", "02-bo.txt", "totals.csv"] { remove_file("exam/feedback/{name}") }
    write_file("exam/feedback/mine.txt", "not the program's")
    expect run_command(load_command).exit_code == 0
  })
}

test "feedback that's removed by the last save, after Ctrl-C, is reported too" with scenarios {
  with_files(() => {
    process = mark_and_release()

    // The save stops before it has removed anything.
    saved = read_file("exam/marks.json") else panic("it was just saved")
    write_file("exam/marks.json", "replaced")
    press(process, "1\r", "NOT SAVED")
    write_file("exam/marks.json", saved)
    process.type_text("\x03")
    expect process.wait_for_exit(5s) == 130
    expect released_totals() == ["Total: 5/5"]
    expect process.stderr().contains("removed 2 feedback files")
  })
}
