// Runs the real main on a simulated machine, for tests that need its commands, its exit codes or
// its signals. Such a test says `with scenarios`.
import csv
import extra/tui
import server/scenarios {
  HostProcess, becomes_true, main_host, read_file, run_command, start_command, wait, write_file,
}
import /src/main { on_machine }
import ./actions { Action, keys_of }

pub const load_command = "load exam answers.csv rubric.txt"
pub const update_command = "update exam late.csv"
pub const dry_run_line = "Dry run: nothing was changed."

pub const marks_path = "exam/marks.json"
pub const table_path = "exam/feedback/totals.csv"
pub const ann_sheet = "exam/feedback/01-ann.txt"
pub const bo_sheet = "exam/feedback/02-bo.txt"

// Plays the scene on a machine that has these two files, and no exam yet.
pub fn with_files(
  rubric: Str = "Q1 (4) Why?\n-2 Vague | Be exact.\n",
  answers: Str = "student,Q1\nAnn,a\nBo,b\n",
  scene: fn(),
) {
  on_machine([("answers.csv", answers), ("rubric.txt", rubric)], scene)
}

// Commands

pub fn expect_success(command: Str) { expect run_command(command).exit_code == 0 }

pub fn expect_refusal(command: Str, message: Str) {
  result = run_command(command)
  expect result.exit_code == 1 and result.stderr.contains(message)
}

// Writes the file that `update_command` reads.
pub fn write_late(text: Str) { write_file("late.csv", text) }

// The update is refused, its dry run says just the same, and neither changes a file.
pub fn expect_update_refusal(command: Str, message: Str) {
  before = all_files()
  expect_refusal(command, message)
  expect run_command("{command} --dry-run") == run_command(command)
  expect all_files() == before
}

// The marking screen

// A terminal of 80 columns and 24 rows in which `mark` is running.
pub data Window { process: HostProcess }

// Returns at the overview.
pub fn open_exam() -> Window {
  window = Window { process: start_command("mark exam", has_terminal: true) }
  window.wait_for("fully marked")
  window
}

pub fn load_and_open() -> Window {
  loading = run_command(load_command)
  expect loading.exit_code == 0 and loading.stdout.starts_with("Loaded ") and loading.stderr == ""
  open_exam()
}

pub fn Window.screen(self) -> Text {
  var pane = tui.Pane.new(80, 24, 0)
  _ = pane.push(@process.terminal_output().bytes)
  pane.frame(0).text()
}

pub fn Window.wait_for(self, expected: Str) {
  expect becomes_true(5s, () => @screen().contains(expected))
}

// Types the keys, and waits for nothing.
pub fn Window.send(self, actions: [Action]) { @process.type_text(keys_of(actions)) }

// Returns the text on the screen once it has settled.
pub fn Window.press(self, actions: [Action]) -> Text {
  @send(actions)
  wait(200ms)
  @screen()
}

// Fails unless the screen comes to show the text.
pub fn Window.press_and_see(self, actions: [Action], expected: Str) {
  @send(actions)
  @wait_for(expected)
}

pub fn Window.quit(self) {
  @send([:quit])
  expect @process.wait_for_exit(5s) == 0
}

// The disk

pub fn all_files() -> Map<Text, List<u8>> { main_host().edit_disk(disk => copy disk.files) }

pub fn has_folder(path: Str) -> Bool { main_host().edit_disk(disk => disk.is_folder(path)) }

pub fn read_marks() -> Text { read_file(marks_path) else panic("there's no marks file") }

pub fn feedback_names() -> List<Text> {
  all_files()
    .keys()
    .filter_map(path => path.strip_prefix("exam/feedback/").map(it => Text(it)))
    .sorted()
}

// The totals on those of Ann's and Bo's sheets that have been written, from the lowest.
pub fn totals_on_sheets() -> List<Text> {
  [ann_sheet, bo_sheet]
    .filter_map(path => read_file(path))
    .map(sheet => Text(sheet.lines()[1]))
    .sorted()
}

// The last column of totals.csv, in the order of the class list.
pub fn totals_in_table() -> List<Text> {
  table = read_file(table_path) else panic("there's no table")
  csv.rows(table, ',')[1..].map(cells => cells[cells.size - 1])
}

// Loads Ann and Bo, gives key 1 to the first answer and nothing to the second, and writes their
// feedback. It ends on the first answer, with key 1 ticked and chosen.
pub fn mark_and_release() -> Window {
  window = load_and_open()
  window.press_and_see([:open, :tick(1), :confirm, :confirm, :write_feedback], "Wrote 2 sheets")
  expect totals_on_sheets() == ["Total: 2/4", "Total: 4/4"]
  window.press_and_see([:open], "Score 2/4")
  window
}
