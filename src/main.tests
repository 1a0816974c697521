// These tests run the real main on a simulated machine.
import csv
import extra/tui
import server/scenarios {
  CommandResult, HostProcess, becomes_true, main_host, read_file, run_command, power_loss,
  set_disk_fault, remove_file, wait, start_command, write_file,
}

// Only this file can name `main`, so the tests in tests/ reach it through here.
pub fn on_machine(files: [(Str, [u8])], scene: fn()) {
  scenarios.run(main, autostart: false, files: files, scene)
}

const load_command = "load exam answers.csv rubric.txt"

fn with_files(scene: fn()) {
  scenarios.run(
    main,
    autostart: false,
    files: [
      ("answers.csv", "student,Q1\nAnn,It floats.\nBo,It floats.\n"),
      ("rubric.txt", "Q1 (5) Why?\n-2 Vague | Be exact.\n"),
    ],
    scene,
  )
}

fn screen(process: HostProcess) -> Text {
  var pane = tui.Pane.new(80, 24, 0)
  _ = pane.push(process.terminal_output().bytes)
  pane.frame(0).text()
}

// Types the keys, and waits for the screen to show the text.
fn press(process: HostProcess, keys: Str, expected: Str) {
  process.type_text(keys)
  expect becomes_true(5s, () => screen(process).contains(expected))
}

fn resume() -> HostProcess {
  process = start_command("mark exam", has_terminal: true)
  press(process, "", "fully marked")
  process
}

fn load_and_start() -> HostProcess {
  expect run_command(load_command) == CommandResult { stdout: "Loaded 2 papers with 1 question.\n" }
  resume()
}

// The total on each student's sheet, if it has been written.
fn released_totals() -> List<Text> {
  ["01-ann", "02-bo"]
    .filter_map(name => read_file("exam/feedback/{name}.txt"))
    .map(sheet => Text(sheet.lines()[1]))
    .sorted()
}

// One paper carries the deduction, and the other has it unticked. It ends on the first of those.
fn mark_and_release() -> HostProcess {
  process = load_and_start()
  press(process, "\r1\r1\rf", "Wrote 2 sheets")
  expect released_totals() == ["Total: 3/5", "Total: 5/5"]
  press(process, "\r", "Score 3/5")
  process
}

test "a sheet that can't be removed or written doesn't give away whose it is" with scenarios {
  with_files(() => {
    process = mark_and_release()

    // A folder with a file in it can be neither removed nor replaced.
    for name in ["01-ann", "02-bo"] {
      remove_file("exam/feedback/{name}.txt")
      write_file("exam/feedback/{name}.txt/in-the-way", "")
    }

    (keys, warning) = each(("1\r", "NOT SAVED, still trying"), ("\rf", "Can't write the feedback"))
    press(process, keys, warning)
    expect screen(process).contains("{warning}: a file in exam/feedback: ")
    expect not screen(process).contains("-ann") and not screen(process).contains("-bo")
  })
}

fn quit(process: HostProcess) {
  process.type_text("q")
  expect process.wait_for_exit(5s) == 0
}

// Writes both sheets, and then puts marks.json back as it was before any marking.
fn release_and_restore() {
  process = load_and_start()
  backup = read_file("exam/marks.json") else panic("it was just loaded")
  press(process, "\r1\r1\rf", "Wrote 2 sheets")
  quit(process)
  write_file("exam/marks.json", backup)
}

test "a withheld paper's sheet from before marks.json was restored doesn't outlast a release"
    with scenarios {
  with_files(() => {
    release_and_restore()
    second = resume()
    press(second, "\r0\r\x1b", "1 of 2 papers")
    press(second, "f", "Withheld: 1.")
    power_loss()
    expect released_totals() == ["Total: 0/5"]
  })
}

test "no total outlasts a release after marks.json is restored to before any paper was marked"
    with scenarios {
  with_files(() => {
    release_and_restore()
    press(resume(), "f", "there's no feedback to write. Removed 3 old")
    expect released_totals().is_empty() and read_file("exam/feedback/totals.csv") is none
  })
}

// Updates

const update_command = "update exam late.csv"
const ann_sheet = "exam/feedback/01-ann.txt"
const bo_sheet = "exam/feedback/02-bo.txt"
const totals_table = "exam/feedback/totals.csv"
const dry_run_line = "Dry run: nothing was changed."
const cy_row = "Cy,ice #C,speed #C"

fn all_files() -> Map<Text, List<u8>> { main_host().edit_disk(disk => copy disk.files) }

fn feedback_paths() -> List<Text> {
  all_files().keys().filter(path => path.starts_with("exam/feedback/")).sorted()
}

// Types the keys, and returns the screen once it has settled.
fn screen_after(process: HostProcess, keys: Str) -> Text {
  process.type_text(keys)
  wait(200ms)
  screen(process)
}

fn words_on(process: HostProcess) -> Text { screen(process).words().list().join(" ") }

// A marks file that's replaced or removed during a sitting

const marks_path = "exam/marks.json"

fn read_marks() -> Text { read_file(marks_path) else panic("there's no marks file") }

// Q1 is worth 4, and its key 1 costs 2. Returns the sitting, at the overview.
fn start_a_and_b() -> HostProcess {
  write_file("rubric.txt", "Q1 (4) Why?\n-2 Vague\n")
  write_file("answers.csv", "student,Q1\nAnn,a\nBo,b\n")
  load_and_start()
}

// Old sheets that are no current paper's

fn update_with(rows: Str) {
  write_file("late.csv", "student,Q1\n{rows}")
  expect run_command(update_command).exit_code == 0
}

fn feedback_names() -> List<Text> {
  feedback_paths().map(path => Text(path.trim_prefix("exam/feedback/")))
}

// Writes sheets for De and Cy, who came late, and puts back the marks file from before they joined.
fn restore_to_before_an_update() {
  first = start_a_and_b()
  press(first, "\r\r\rf", "Wrote 2 sheets")
  quit(first)
  backup = read_marks()

  update_with("De,d\nCy,c\n")
  second = resume()
  press(second, "\r\r\rf", "Wrote 4 sheets")
  quit(second)
  write_file(marks_path, backup)
}

test "late papers' sheets from before a restore raise the warning, and f removes them"
    with scenarios {
  with_files(() => {
    restore_to_before_an_update()
    first = resume()
    expect screen(first).contains("doesn't match") and feedback_names().size == 5
    _ = screen_after(first, "f")
    expect words_on(first).contains("Removed 2 old files")
    expect feedback_names() == ["01-ann.txt", "02-bo.txt", "totals.csv"]
    quit(first)

    update_with("Cy,c\nDee,d\n")
    press(resume(), "\r1\r1\rf", "Wrote 4 sheets")
    expect feedback_names() == ["01-ann.txt", "02-bo.txt", "03-cy.txt", "04-dee.txt", "totals.csv"]
    expect read_file("exam/feedback/03-cy.txt") is some(sheet)
      and sheet.starts_with("Cy\nTotal: 2/4\n")
  })
}

test "old sheets go even if other papers have taken their numbers, and her own files stay"
    with scenarios {
  with_files(() => {
    restore_to_before_an_update()
    sheet = read_file("exam/feedback/04-cy.txt") else panic("it was just written")
    write_file("exam/feedback/04-cy copy.txt", sheet)
    write_file("exam/feedback/2026-report.txt", "Went well")
    update_with("Cy,c\nDee,d\n")

    process = resume()
    expect screen(process).contains("doesn't match")
    press(process, "f", "Wrote 2 sheets")
    expect feedback_names()
      == ["01-ann.txt", "02-bo.txt", "04-cy copy.txt", "2026-report.txt", "totals.csv"]
    table = read_file(totals_table) else panic("it was just written")
    expect csv.rows(table, ',')[1..].map(cells => cells[2]) == ["4", "4", "withheld", "withheld"]
    expect read_file("exam/feedback/04-cy copy.txt") == sheet
    expect read_file("exam/feedback/2026-report.txt") == "Went well"
    quit(process)
    expect not screen(resume()).contains("doesn't match")
  })
}
