// A confirmed mark is never lost in silence, however the sitting ends and whatever happens to the
// disk or to marks.json.
import server/scenarios {
  becomes_true, main_host, power_loss, read_file, remove_file, set_disk_fault, wait, write_file,
}
import /src/question { Deduction }
import ./helpers/actions { Action }
import ./helpers/desk { Desk, marks_file }
import ./helpers/machine {
  Window, all_files, expect_refusal, expect_success, feedback_names, has_folder, load_and_open,
  load_command, marks_path, open_exam, read_marks, totals_on_sheets, with_files,
}
import ./helpers/samples { class_with_blanks, older_exam, one_question }

// Each starts from the overview, and gives key 1.
const mark_one: List<Action> = [:open, :tick(1), :confirm]
const mark_both: List<Action> = [:open, :tick(1), :confirm, :tick(1), :confirm]

// Opening and leaving

test "q quits, and Ctrl-C isn't a success" with scenarios {
  with_files(() => {
    load_and_open().quit()
    window = open_exam()
    window.send([:ctrl_c])
    expect window.process.wait_for_exit(5s) == 130
  })
}

test "Ctrl-C drops the ticks that weren't confirmed" with scenarios {
  with_files(() => {
    first = load_and_open()
    first.press_and_see([:open, :tick(1)], "Score 2/4")
    first.send([:ctrl_c])
    expect first.process.wait_for_exit(5s) == 130

    window = open_exam()
    expect window.screen().contains("0 of 2 papers")
    screen = window.press([:open])
    expect screen.contains("Answer 1 (new)") and not screen.contains("[x]")
  })
}

test "a second sitting is refused until the first has ended" with scenarios {
  with_files(() => {
    first = load_and_open()
    expect_refusal("mark exam", "being marked in another window")
    first.press_and_see(mark_one, "Answer 2")
    first.process.signal(:term)
    expect first.process.wait_for_exit(10s) is not none
    open_exam().wait_for("1 of 2 papers")
  })
}

test "a file that breaks the exam's rules is refused" with scenarios {
  with_files(() => {
    expect_success(load_command)
    expect_refusal("mark exam", "can't use the terminal")
    (good, bad) = each((`"Bo"`, `"Bo","Cy"`), (`"carried":[]`, `"carried":[2]`), ("}]}", ""))
    write_file(marks_path, read_marks().replace(good, bad))
    expect_refusal("mark exam", "marks.json is damaged")
  })
}

// A kill, a power cut or a failing disk

test "a confirmed mark survives a kill or a power cut, and marking resumes after it"
    with scenarios {
  with_files(() => {
    window = load_and_open()
    window.press_and_see(mark_one, "Answer 2")
    if each(true, false) { power_loss() } else { window.process.signal(:kill) }
    wait(1s)

    next = open_exam()
    next.press_and_see([:open], "Answer 2 (new)")
    next.press_and_see([:left], "Score 2/4")
  })
}

test "whatever fails, the screen doesn't move on from an unsaved mark in silence" with scenarios {
  with_files(() => {
    window = load_and_open()
    window.press_and_see([:open, :tick(1)], "Score 2/4")
    simulate(() => {
      window.send([:confirm])
      wait(1s)
    })

    screen = window.screen()
    power_loss()
    next = open_exam()
    if screen.contains("Answer 2") and not screen.contains("NOT SAVED") {
      next.wait_for("1 of 2 papers")
    }
  })
}

test "a full disk is reported, and the mark is saved once there's room" with scenarios {
  with_files(() => {
    window = load_and_open()
    set_disk_fault(:full)
    window.press_and_see(mark_one, "NOT SAVED")
    window.press_and_see([:quit], "Quitting now would lose marks")
    set_disk_fault(:ok)
    expect becomes_true(5s, () => not window.screen().contains("NOT SAVED"))
    power_loss()
    open_exam().wait_for("1 of 2 papers")
  })
}

test "q tells of unsaved marks before unconfirmed ticks, and saves them if it now can" {
  var desk = Desk.load(one_question(["one", "two"]))
  room = replace(edit desk.disk.max_file_size, 0)
  _ = desk.press(mark_one)
  expect desk.press([:tick(1), :quit]).contains("Quitting now would lose marks")

  desk.disk.max_file_size = room
  screen = desk.press([:quit])
  expect screen.contains("Press Enter to keep") and not screen.contains("NOT SAVED")
  expect desk.saved_scores() == [2] and not desk.has_quit
}

fn expect_ctrl_c_to_fail(window: Window) {
  window.send([:ctrl_c])
  expect window.process.wait_for_exit(5s) == 1
  expect window.process.stderr().contains("the latest marks weren't saved")
}

test "leaving with marks that can't be saved is a failure" with scenarios {
  with_files(() => {
    window = load_and_open()
    set_disk_fault(:full)
    window.press_and_see(mark_one, "NOT SAVED")
    expect_ctrl_c_to_fail(window)
  })
}

// What a teacher might do from the overview, where each ends too.
table Errand | actions: List<Action>                     | is_change: Bool {
  remark     | [:open, :tick(1), :confirm, :escape]      | true
  reprice    | [:open, :choose(1), :reprice(3), :escape] | true
  split      | [:open, :choose(1), :split_off(1, "Other", 2), :escape, :escape] | true
  add        | [:open, :add("More", 1), :escape]         | true
  release    | [:write_feedback]                         | false
}

fn released_desk(seed: u32 = 7) -> Desk {
  var desk = Desk.load(class_with_blanks(seed))
  while not desk.press([:open_or_confirm]).contains("4 of 4 papers") {}
  expect desk.press([:write_feedback]).contains("Wrote 4 sheets")
  desk
}

test "a sitting's own saves are never taken for someone else's, however they failed" {
  set_time_limit(120s)
  var desk = released_desk()

  // A save's last sync comes after the new file is in place, so it can fail although it was made.
  for good_syncs in [each(0..4), each(0..4), each(0..4)] {
    desk.disk.syncs_before_failure = good_syncs
    _ = desk.press(Errand.add.actions)
  }

  desk.disk.syncs_before_failure = none
  expect not desk.press(Errand.remark.actions).contains("NOT SAVED")
  expect desk.saved_exam().questions == desk.app().exam.questions
}

// A marks file that's removed

fn expect_to_reopen_at_2_of_4() {
  window = open_exam()
  expect window.screen().contains("2 of 2 papers") and not window.screen().contains("doesn't match")
  window.press_and_see([:write_feedback], "Wrote 2 sheets")
  expect totals_on_sheets() == ["Total: 2/4", "Total: 2/4"]
}

test "a marks file that was deleted is written again on the way out" with scenarios {
  with_files(() => {
    window = load_and_open()
    window.press_and_see(mark_both, "2 of 2 papers")
    remove_file(marks_path)
    window.quit()
    expect_to_reopen_at_2_of_4()
  })
}

test "wherever writing a missing marks file fails, q waits until it would last a power cut" {
  var desk = Desk.load(one_question(["one", "two"]))
  _ = desk.press(mark_both)
  desk.remove_file(marks_file)
  desk.disk.failing_changes = [each(0..8)]
  screen = desk.press([:quit])
  if not desk.has_quit {
    expect screen.contains("NOT SAVED")
    _ = desk.press([:quit])
  }

  expect desk.has_quit
  desk.disk.restart(each(0..4))
  expect desk.saved_scores() == [2, 2]
}

test "an exam whose whole folder has gone can't be saved, and the folder isn't made again"
    with scenarios {
  with_files(() => {
    window = load_and_open()
    window.press_and_see(mark_both, "2 of 2 papers")
    remove_file(marks_path)
    main_host().edit_disk(disk => _ = disk.folders.swap_remove("exam"))
    expect not has_folder("exam")

    window.press_and_see([:quit], "NOT SAVED")
    expect window.process.wait_for_exit(5s) is none
    expect_ctrl_c_to_fail(window)
    expect not has_folder("exam")
  })
}

// A marks file that's replaced

// Confirms both answers with key 1, and puts back the marks file from before. Returns that too.
fn confirm_and_put_back() -> (Window, Text) {
  window = load_and_open()
  backup = read_marks()
  window.press_and_see(mark_both, "2 of 2 papers")
  write_file(marks_path, backup)
  (window, backup)
}

test "marks that were replaced after the last change stop q, and make Ctrl-C a failure"
    with scenarios {
  with_files(() => {
    (window, backup) = confirm_and_put_back()
    if each(true, false) {
      window.press_and_see([:quit], "NOT SAVED")
      expect window.process.wait_for_exit(5s) is none
    }

    expect_ctrl_c_to_fail(window)
    expect read_marks() == backup
  })
}

test "f warns of a replaced marks file, and moving that away saves the marks" with scenarios {
  with_files(() => {
    (window, _) = confirm_and_put_back()
    window.press_and_see([:write_feedback], "NOT SAVED")
    expect feedback_names().is_empty()

    remove_file(marks_path)
    expect becomes_true(5s, () => not window.screen().contains("NOT SAVED"))
    window.press_and_see([:write_feedback], "Wrote 2 sheets")
    window.quit()
    expect_to_reopen_at_2_of_4()
  })
}

test "a sitting that changes nothing writes nothing, but still notices a replaced file" {
  var desk = Desk.load(older_exam(["one"], Deduction { fault: "Off topic", cost: 1 }, []))
  is_replaced = each(false, true)
  if is_replaced { desk.write_file(marks_file, "another") }
  changes = desk.disk.changes_tried
  screen = desk.press(each<List<Action>>([:write_feedback, :quit], [:quit]))
  expect screen.contains("NOT SAVED") == is_replaced
  expect desk.has_quit == not is_replaced and desk.disk.changes_tried == changes
}

test "a q that unconfirmed ticks stop doesn't look at the marks file" {
  var desk = Desk.load(one_question(["one"]))
  desk.write_file(marks_file, "another")
  screen = desk.press([:open, :tick(1), :quit])
  expect screen.contains("Press Enter to keep") and not screen.contains("NOT SAVED")
}

test "a sitting that was left open doesn't save over the exam that has taken its place"
    with scenarios {
  with_files(() => {
    forgotten = load_and_open()
    remove_file(marks_path)
    write_file("answers.csv", "student,Q1\nCy,It sinks.\nDi,It sinks.\n")
    expect_success(load_command)
    other = read_marks()

    forgotten.press_and_see(mark_one, "Answer 2")
    expect read_marks() == other
    expect forgotten.screen().contains("NOT SAVED, still trying: exam/marks.json: it has changed")
  })
}

type Errands = List<Errand> where it.size <= 4

test "whatever's done in a sitting whose folder has been taken over, it warns and touches nothing" (
  other_seed: u8,
  earlier: Errands,
  later: Errands,
) {
  set_time_limit(120s)
  var desk = released_desk()
  for errand in earlier { _ = desk.press(errand.actions) }

  // Even with the same seed, this copy has marks that the first one doesn't.
  var other = released_desk(other_seed)
  _ = other.press([:open, :tick(0), :confirm, :escape, :write_feedback])
  swap(edit desk.disk, edit other.disk)
  theirs = copy desk.disk.files

  for errand in later {
    screen = desk.press(errand.actions)
    expect screen.contains(if errand.is_change { "NOT SAVED" } else { "Can't write the feedback" })
    expect desk.disk.files == theirs
  }
}

type Happening = change | release | replace_file | remove_file | pause
type Happenings = List<Happening> where it.size <= 6
type WayOut = q | ctrl_c | end_of_input | term | hangup

test "however a sitting ends, its marks are in the marks file or the teacher is told" (
  happenings: Happenings,
  way_out: WayOut,
) with scenarios {
  set_time_limit(120s)
  with_files(() => {
    window = load_and_open()
    backup = read_marks()
    window.press_and_see(mark_both, "2 of 2 papers")

    var changes = 0, is_replaced = false
    for happening in happenings {
      before = all_files()
      match happening {
        :change => {
          changes += 1
          screen = window.press([:open, :add("Extra", 1), :escape])
          expect screen.contains("NOT SAVED") == is_replaced
        }
        :release => {
          screen = window.press([:write_feedback])
          expect screen.contains("NOT SAVED") == is_replaced
          expect screen.contains("Wrote 2 sheets") == not is_replaced
          if not is_replaced { expect read_marks().count("Extra") == changes }
        }
        :replace_file => {
          write_file(marks_path, backup)
          is_replaced = true
          continue
        }
        :remove_file => {
          if before.has(marks_path) { remove_file(marks_path) }
          is_replaced = false
        }
        :pause => {
          wait(5s)
          if not is_replaced { expect not window.screen().contains("NOT SAVED") }
        }
      }

      if is_replaced { expect all_files() == before }
    }

    process = window.process
    match way_out {
      :q => if is_replaced {
        window.press_and_see([:quit], "NOT SAVED")
        window.send([:ctrl_c])
      } else {
        window.send([:quit])
      }
      :ctrl_c => window.send([:ctrl_c])
      :end_of_input => process.close_input()
      :term => process.signal(:term)
      :hangup => process.signal(:hup)
    }

    expect process.wait_for_exit(10s) == match way_out {
      :term => 143
      :hangup => 129
      _ if is_replaced => 1
      :q => 0
      else => 130
    }

    expect process.stderr().contains("the latest marks weren't saved") == is_replaced
    if is_replaced {
      expect read_marks() == backup
    } else {
      power_loss()
      expect read_marks().count("Extra") == changes
      expect_to_reopen_at_2_of_4()
    }
  })
}
