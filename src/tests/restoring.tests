// Feedback that's wrong when an exam is opened, because marks.json was put back or a file was
// edited. Opening warns of it, and `f` replaces it and leaves the teacher's own files.
import csv
import file_details
import io
import unicode
import server/scenarios { power_loss, read_file, write_file }
import /src/exam { Exam }
import /src/folder
import ./helpers/actions { Action }
import ./helpers/desk { Desk, exam_folder, marks_file }
import ./helpers/machine {
  expect_success, feedback_names, load_and_open, marks_path, open_exam, read_marks, table_path,
  totals_in_table, totals_on_sheets, update_command, with_files, write_late,
}
import ./helpers/samples { exam_from, one_question }
import ./helpers/screens { removals_on, words_on, mismatch_warning }

type Small = Int where 0 <= it <= 4

// From the overview, when two answers are waiting.
const confirm_two_and_release: List<Action> = [:open, :confirm, :confirm, :write_feedback]

// Every answer is confirmed with nothing ticked, and the feedback is written.
fn released_desk(texts: [Str]) -> Desk {
  var desk = Desk.load(one_question(texts))
  _ = desk.press([Action.open] + List.filled(texts.size, Action.confirm))
  expect desk.press([:write_feedback]).contains("Wrote {texts.size} sheet")
  desk
}

// Presses `f` in a new sitting.
fn feedback_after_release(edit desk: Desk) -> Map<Text, Text> {
  desk.reopen()
  expect not desk.press([:write_feedback]).contains("Can't")
  desk.feedback()
}

fn feedback_in_new_folder(exam: Exam) -> Map<Text, Text> {
  var desk = Desk.load(exam)
  feedback_after_release(edit desk)
}

fn warns_on_opening(edit desk: Desk) -> Bool {
  desk.frame_on_opening().text().contains(mismatch_warning)
}

fn add_line(edit desk: Desk, name: Str, line: Str) {
  desk.write_file("exam/feedback/{name}", concat([desk.disk.files["exam/feedback/{name}"], line]))
}

// A class of those of these students who are present, with the first of its papers marked.
fn partly_marked(present: [Bool; 3], marked: Size, carried: Set<Size>) -> Exam {
  var answers = "student,Q1\n"
  for at, name in ["Abe", "Ann O'Neil", "李"] {
    if present[at] { answers.add("{name},ice\n") }
  }

  var exam = exam_from("Q1 (5)\n-1 Vague", "{answers}???,ice")
  for paper in 0..min(marked, exam.paper_count()) { exam.apply(0, :mark(paper, carried)) }
  exam
}

// The warning

test "feedback from before marks.json was restored is kept, with a warning, until f replaces it" {
  var desk = released_desk(["one", "two"])
  desk.write_file(marks_file, one_question(["one", "two"]).encode())

  desk.reopen()
  expect desk.screen().contains(mismatch_warning) and desk.feedback().size == 3
  screen = desk.press([:open, :tick(1), :confirm, :tick(1), :confirm])
  expect screen.contains("2 of 2 papers") and screen.contains(mismatch_warning)

  desk.reopen()
  expect desk.screen().contains(mismatch_warning)
  expect not desk.press([:write_feedback]).contains(mismatch_warning)
    and not warns_on_opening(edit desk)
  expect desk.sheets().count(sheet => sheet.contains("Total: 2/4")) == 2
}

test "a sheet that was edited gets a warning, but a missing one or a file of her own doesn't" {
  var desk = released_desk(["one", "two"])
  desk.remove_file("exam/feedback/01-pupil0.txt")
  desk.write_file("exam/feedback/notes.txt", "Hand these out on Monday.")
  expect not warns_on_opening(edit desk)

  add_line(edit desk, "02-pupil1.txt", "Well done.\n")
  expect warns_on_opening(edit desk)
}

test "the warning stays when f fails, and when a change has removed what didn't match" {
  var desk = released_desk(["one"])
  add_line(edit desk, "totals.csv", "Visitor,4,4\n")
  desk.reopen()
  expect desk.press([:open, :tick(1), :confirm]).contains(mismatch_warning)
    and desk.feedback().is_empty()

  room = replace(edit desk.disk.max_file_size, 0)
  screen = desk.press([:write_feedback])
  expect screen.contains("Can't write the feedback") and screen.contains(mismatch_warning)
  desk.disk.max_file_size = room
  expect not desk.press([:write_feedback]).contains(mismatch_warning)
}

test "feedback that can't be read doesn't stop the exam opening, or hide a sheet that's wrong" {
  var desk = released_desk(["one", "two"])
  add_line(edit desk, "02-pupil1.txt", "Well done.\n")
  (unreadable, message) = each(
    ("exam/feedback", "Can't check that the feedback"),
    ("exam/feedback/02-pupil1.txt", "Can't check that the feedback"),
    ("exam/feedback/01-pupil0.txt", mismatch_warning),
  )

  desk.disk.denied = [unreadable]
  desk.reopen()
  screen = desk.screen()
  expect screen.contains("2 of 2 papers") and screen.contains(message)
  expect not screen.contains("pupil")
}

type Tampering = leave | delete | lengthen | alter

// Each choice is for one of the files that are there.
fn tamper_with_feedback(edit desk: Desk, choices: [Tampering]) {
  for at, name in desk.feedback().keys() {
    file: Path = "exam/feedback/{name}"
    match choices[at] {
      :leave => {}
      :delete => desk.remove_file(file)
      :lengthen => add_line(edit desk, name, "Well done.\n")
      :alter => desk.write_file(file, desk.disk.files["exam/feedback/{name}"].upper_ascii())
    }
  }
}

test "opening touches nothing, and warns just when f would change or remove a file that's there" (
  present: [Bool; 3],
  marked: [Small; 2],
  is_vague: [Bool; 2],
  choices: [Tampering; 5]?,
) {
  exams = [0, 1].map(
    at => partly_marked(present, marked[at], if is_vague[at] { Set.of([1]) } else { Set() })
  )
  var desk = Desk.load(exams[0])
  _ = feedback_after_release(edit desk)
  if choices is some(chosen) { tamper_with_feedback(edit desk, chosen) }
  for name in ["notes.txt", "09-visitor.txt"] {
    desk.disk.write_file("exam/feedback/{name}", "mine")
  }

  desk.write_file(marks_file, exams[1].encode())
  before = copy desk.disk.files

  desk.reopen()
  has_warning = desk.screen().contains(mismatch_warning)
  expect desk.disk.files == before
  expect not desk.press([:write_feedback]).contains(mismatch_warning)
  expect has_warning == before.any((path, contents) => desk.disk.files.get(path) != contents)
  expect not warns_on_opening(edit desk)
}

// The sheets of papers that are now withheld

// Writes both sheets, and then puts marks.json back as it was before any marking.
fn release_and_restore() {
  window = load_and_open()
  backup = read_marks()
  window.press_and_see([:open, :tick(1), :confirm, :confirm, :write_feedback], "Wrote 2 sheets")
  window.quit()
  write_file(marks_path, backup)
}

test "a withheld paper's sheet from before marks.json was restored doesn't outlast a release"
    with scenarios {
  with_files(() => {
    release_and_restore()
    window = open_exam()
    window.press_and_see([:open, :tick(0), :confirm, :escape], "1 of 2 papers")
    window.press_and_see([:write_feedback], "Withheld: 1.")
    power_loss()
    expect totals_on_sheets() == ["Total: 0/4"]
  })
}

test "no total outlasts a release after marks.json is restored to before any paper was marked"
    with scenarios {
  with_files(() => {
    release_and_restore()
    open_exam().press_and_see([:write_feedback], "there's no feedback to write. Removed 3 old")
    expect totals_on_sheets().is_empty() and read_file(table_path) is none
  })
}

test "f says how many files it removed after its own news, whether it succeeds or fails" {
  var desk = released_desk(["one", "two"])
  var restored = one_question(["one", "two"])
  restored.apply(0, :mark(0, Set()))
  desk.write_file(marks_file, restored.encode())
  desk.reopen()

  is_full = each(false, true)
  if is_full { desk.disk.max_file_size = 0 }
  news = if is_full {
    "Can't write the feedback: a file in exam/feedback: it's too large"
  } else {
    "Wrote 1 sheet and the totals to exam/feedback. Withheld: 1"
  }

  expect words_on(desk.press([:write_feedback])).contains("{news}. Removed 1 old file. ↑↓")
}

// Each is how many changes the disk allows before it fails one.
type Failures = List<Small> where it.size <= 3

test "wherever f fails, each old file that it removed is reported once" (
  failures: Failures,
  marked: Small,
) {
  var desk = Desk.load(partly_marked([true; 3], 4, Set())), reported = 0
  before = feedback_after_release(edit desk)
  desk.write_file(marks_file, partly_marked([true; 3], marked, Set()).encode())

  desk.reopen()
  desk.disk.failing_changes = failures.map(good => Int(good))
  for _ in 0..=failures.size {
    reported += removals_on(desk.press([:write_feedback]))
    expect reported == before.count((name, _) => not desk.feedback().has(name))
  }
}

test "a release leaves just what it would in a new folder, whatever was released there before" (
  classes: [[Bool; 3]; 2],
  marked: [Small; 2],
  is_restored: Bool,
  has_lost_table: Bool,
) {
  later = partly_marked(classes[if is_restored { 0 } else { 1 }], marked[1], Set())
  var desk = Desk.load(partly_marked(classes[0], marked[0], Set.of([1])))
  before = feedback_after_release(edit desk)
  if has_lost_table { desk.remove_file("exam/feedback/totals.csv") }
  desk.remove_file(marks_file)
  if is_restored {
    desk.write_file(marks_file, later.encode())
  } else {
    with Fs, Disk, FileInfo, FileControl = edit desk.disk {
      // Loading may be refused, but only for the sake of feedback that's there.
      folder.create(exam_folder, later) catch _ {
        expect not before.is_empty() and not io.exists(marks_file)
        return
      }
    }
  }

  expect feedback_after_release(edit desk) == feedback_in_new_folder(later)
}

// Old sheets, which are no current paper's

// Writes sheets for De and Cy, who came late, and puts back the marks file from before they joined.
fn restore_to_before_an_update() {
  first = load_and_open()
  first.press_and_see(confirm_two_and_release, "Wrote 2 sheets")
  first.quit()
  backup = read_marks()

  write_late("student,Q1\nDe,d\nCy,c\n")
  expect_success(update_command)
  second = open_exam()
  second.press_and_see(confirm_two_and_release, "Wrote 4 sheets")
  second.quit()
  write_file(marks_path, backup)
}

test "late papers' sheets from before a restore raise the warning, and f removes them"
    with scenarios {
  with_files(() => {
    restore_to_before_an_update()
    first = open_exam()
    expect first.screen().contains(mismatch_warning) and feedback_names().size == 5
    expect words_on(first.press([:write_feedback])).contains("Removed 2 old files")
    expect feedback_names() == ["01-ann.txt", "02-bo.txt", "totals.csv"]
    first.quit()

    write_late("student,Q1\nCy,c\nDee,d\n")
    expect_success(update_command)
    second = open_exam()
    second.send([:open, :tick(1), :confirm, :tick(1), :confirm])
    second.press_and_see([:write_feedback], "Wrote 4 sheets")
    expect feedback_names() == ["01-ann.txt", "02-bo.txt", "03-cy.txt", "04-dee.txt", "totals.csv"]
    expect read_file("exam/feedback/03-cy.txt") is some(sheet)
      and sheet.starts_with("Cy\nTotal: 2/4\n")
  })
}

test "old sheets go even if other papers have taken their numbers, and her own files stay"
    with scenarios {
  with_files(() => {
    restore_to_before_an_update()
    sheet = read_file("exam/feedback/04-cy.txt") else panic("it was just written")
    write_file("exam/feedback/04-cy copy.txt", sheet)
    write_file("exam/feedback/2026-report.txt", "Went well")
    write_late("student,Q1\nCy,c\nDee,d\n")
    expect_success(update_command)

    window = open_exam()
    expect window.screen().contains(mismatch_warning)
    window.press_and_see([:write_feedback], "Wrote 2 sheets")
    expect feedback_names()
      == ["01-ann.txt", "02-bo.txt", "04-cy copy.txt", "2026-report.txt", "totals.csv"]
    expect totals_in_table() == ["4", "4", "withheld", "withheld"]
    expect read_file("exam/feedback/04-cy copy.txt") == sheet
    expect read_file("exam/feedback/2026-report.txt") == "Went well"
    window.quit()
    expect not open_exam().screen().contains("doesn't match")
  })
}

// A spreadsheet's cell can hold any of these.
table OddName | text: Str {
  plain       | "Cy"
  accented    | "İpek O'Neil-ΟΔΟΣ"
  no_letters  | "???"
  numeric     | "07"
  two_lines   | "Ann\r\n\r\nLee"
  control     | "A\x1b[2Jb"
}

type Name = odd(OddName) | long(OddName) | other(Text)
type Names = List<Name> where it.size <= 3

// Loads a class of these, less any that a file would be refused for, and marks its first papers.
fn class_named(names: [Name], marked: Size) -> Exam {
  var table = csv.Writer.for_programs(','), seen = Set<Text>()
  table.write_row(["student", "Q1"])
  for name in names + [:other("Zed")] {
    student = match name {
      :odd(odd) => Text(odd.text)
      :long(odd) => odd.text.repeat(60)
      :other(text) => text
    }

    if not student.is_blank() and seen.add(unicode.name_key(student)) {
      table.write_row([student, "ice"])
    }
  }

  var exam = exam_from("Q1 (5)", table.take_text())
  for paper in 0..min(marked, exam.paper_count()) { exam.apply(0, :mark(paper, Set())) }
  exam
}

// For each sheet, files that are nearly one: its text under other names, and other text under a
// name that it could have had.
fn files_like(released: Map<Text, Text>) -> Map<Text, Text> {
  var files = Map<Text, Text>()
  for name, text in released {
    (_, some(rest)) = name.cut('-') else continue
    for other in [name.replace(".txt", " copy.txt"), "0{name}", "00-{rest}", "{name}.bak"] {
      files[other] = text
    }

    files["50-by-{rest}"] = text
    files["51-{rest}"] = "Went well\n{text}"
    files["52-{rest}"] = text.replace("\nTotal: 5/5", "")
    files["53-{rest}"] = ""
  }

  files
}

test "whichever class was released before, f leaves only current sheets and her own files" (
  classes: [Names; 2],
  marked: [Small; 2],
  has_lost_table: Bool,
) {
  set_time_limit(120s)
  later = class_named(classes[1], marked[1])
  var wanted = feedback_in_new_folder(later)

  var desk = Desk.load(class_named(classes[0], 4 - marked[0]))
  released = feedback_after_release(edit desk)
  for name, text in files_like(released) {
    desk.disk.write_file("exam/feedback/{name}", text)
    wanted[name] = text
  }

  // A sheet whose student's name has a line that starts "Total: " is no old sheet, so it goes only
  // if a paper of the later class has its file name.
  claimed = feedback_in_new_folder(class_named(classes[1], later.paper_count()))
  for name, text in released {
    is_unrecognized = name != "totals.csv" and text.count("\nTotal: ") > 1
    if is_unrecognized and not claimed.has(name) { wanted[name] = text }
  }

  if has_lost_table { desk.remove_file("exam/feedback/totals.csv") }
  desk.write_file(marks_file, later.encode())
  before = desk.feedback()

  desk.reopen()
  has_warning = desk.screen().contains(mismatch_warning)
  expect desk.feedback() == before
  screen = desk.press([:write_feedback])
  expect desk.feedback() == wanted
  expect has_warning == not desk.lost_from(before).is_empty()
  expect removals_on(screen) == before.count((name, _) => not wanted.has(name))
  expect not screen.contains(mismatch_warning) and not warns_on_opening(edit desk)
}

test "the sheet of a student whose name has a line like a total's is taken for a file of her own" {
  var desk = Desk.load(class_named([:other("a\nTotal: a")], 2))
  sheet = feedback_after_release(edit desk)["01-a-total-a.txt"]
  desk.write_file(marks_file, class_named([], 0).encode())
  expect feedback_after_release(edit desk) == Map.of_pairs([(Text("01-a-total-a.txt"), sheet)])
}

const old_sheet = "Cy\nTotal: 4/4\n"

fn names_in_feedback(edit desk: Desk) -> List<Text> {
  with Fs, Disk, FileInfo, FileControl = edit desk.disk { io.list_names("exam/feedback") }
}

test "a link, a folder or a file that isn't text is her own, whatever it's called" {
  var desk = released_desk(["one"])
  desk.disk.write_file("elsewhere.txt", old_sheet)
  desk.disk.write_file("exam/feedback/03-cy.txt/03-cy.txt", old_sheet)
  desk.disk.files["exam/feedback/04-cy.txt"] = [0xff, 0xfe]
  with Fs, Disk, FileInfo, FileControl = edit desk.disk {
    file_details.make_symlink("/here/elsewhere.txt", "exam/feedback/05-cy.txt")
  }

  names = names_in_feedback(edit desk)
  desk.reopen()
  screen = desk.screen()
  expect not screen.contains(mismatch_warning) and not screen.contains("Can't")
  expect desk.press([:write_feedback]).contains("Wrote 1 sheet")
  expect names_in_feedback(edit desk) == names
}

test "f doesn't succeed beside a file that may be an old sheet, but can't be read" {
  var desk = released_desk(["one"])
  (name, may_be_sheet) = each(("04-cy.txt", true), ("04-cy copy.txt", false))
  desk.disk.write_file("exam/feedback/{name}", old_sheet)
  desk.disk.denied = ["exam/feedback/{name}"]

  desk.reopen()
  for (screen, message) in [
    (desk.screen(), "Can't check that the feedback"),
    (desk.press([:write_feedback]), "Can't write the feedback"),
  ] {
    expect screen.contains(message) == may_be_sheet and not screen.contains("-cy")
  }

  desk.disk.write_file("exam/feedback/05-cy.txt", old_sheet)
  expect warns_on_opening(edit desk)
}
