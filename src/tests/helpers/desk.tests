// Runs a sitting with a Session in place of a terminal, on a fake disk of its own. That's much
// quicker than the whole program, so use it for whatever happens inside a sitting.
import csv
import io
import system { FakeDisk }
import extra/term_ui as ui
import extra/tui
import /src/app { App }
import /src/exam { Exam }
import /src/folder
import /src/queue { Queue }
import /src/sitting { Sitting, app_of }
import ./actions { Action, keys_of }

pub const exam_folder: Path = "exam"
pub const marks_file: Path = "exam/marks.json"

pub type Desk {
  pub disk: FakeDisk,
  sitting: Sitting,
  session: ui.Session,
  screen_size: (Size, Size),
  pub readonly has_quit: Bool = false,
}

// Saves the exam on a new disk, and opens it at the overview.
pub fn Desk.load(exam: Exam, rows: Size = 24) -> Desk {
  var disk = FakeDisk.new()
  sitting = with Fs, Disk, FileInfo, FileControl = edit disk {
    folder.create(exam_folder, exam)
    open_sitting()
  }

  Desk { disk, sitting, session: ui.Session.new((80, rows)), screen_size: (80, rows) }
}

// Ends the sitting as a kill would, and starts another.
pub fn Desk.reopen(edit self) {
  @sitting = with Fs, Disk, FileInfo, FileControl = edit @disk { open_sitting() }
  @session = ui.Session.new(@screen_size)
  @has_quit = false
}

// What a new sitting would open with. This one stays open.
pub fn Desk.frame_on_opening(edit self) -> tui.Frame {
  with Fs, Disk, FileInfo, FileControl = edit @disk {
    var sitting = open_sitting(), session = ui.Session.new(@screen_size)
    session.render((edit provider) => with ui.View = edit provider { sitting.show(exam_folder) })
  }
}

fn open_sitting() -> Sitting { Sitting.new(folder.open(exam_folder), exam_folder) }

// The keyboard and the screen

// Returns the text on the screen.
pub fn Desk.press(edit self, actions: [Action]) -> Text { @frame_after(actions).text() }

pub fn Desk.screen(edit self) -> Text { @press([]) }

// A frame has the styles too.
pub fn Desk.frame_after(edit self, actions: [Action]) -> tui.Frame {
  @session.send_keys(keys_of(actions), uses_alt: false)
  frame = with Fs, Disk, FileInfo, FileControl = edit @disk {
    @session.render((edit provider) => with ui.View = edit provider { @sitting.show(exam_folder) })
  }

  if not @session.has_quit() { return frame }

  // A Session drops every key after a quit, which would leave the rest of a drawn test untried.
  @has_quit = true
  @session = ui.Session.new(@screen_size)
  @frame_after([])
}

// The key is drawn from all that the screen listens for, so one that's added later is tried too.
pub fn Desk.frame_after_any_key(edit self, choice: u8) -> tui.Frame {
  events = @session.active_events()
  @session.send_event(events[choice % events.size])
  @frame_after([])
}

// A save that failed is tried again every two seconds. Returns the text on the screen after that.
pub fn Desk.wait_for_retry(edit self) -> Text {
  @session.advance(2s)
  @screen()
}

pub fn Desk.resize(edit self, columns: Size, rows: Size) {
  @screen_size = (columns, rows)
  @session.resize(@screen_size)
}

// The marks

pub fn Desk.app(self) -> read App { app_of(@sitting) }

// The papers of one question, in the order in which they come up.
pub fn Desk.order(self, number: Size) -> List<Size> {
  exam = @app().exam
  Queue.new(exam.questions[number], exam.seed, number, exam.late_starts).order
}

// The scores of one question, in that order.
pub fn Desk.scores(self, number: Size) -> List<Int?> {
  @order(number).map(paper => @app().exam.questions[number].score(paper))
}

pub fn Desk.saved_exam(self) -> Exam {
  Exam.decode(@disk.files["exam/marks.json"]) catch e { panic("{e}") }
}

// The saved scores of the first question, from the lowest.
pub fn Desk.saved_scores(self) -> List<Int> {
  part = @saved_exam().questions[0]
  List.filled_by(part.answers.size, paper => part.score(paper)).filter_map(it => it).sorted()
}

// The feedback

// The text of each file in feedback/, by its name. The table is given without its quotes, since the
// writer may put those around any cell.
pub fn Desk.feedback(self) -> Map<Text, Text> {
  var files = Map<Text, Text>()
  for path, contents in @disk.files {
    name = path.strip_prefix("exam/feedback/") else continue
    text = contents.utf8_lossy()
    files[name] = if name == "totals.csv" {
      csv.rows(text, ',').map(cells => cells.join(",")).join("\n")
    } else {
      text
    }
  }

  files
}

pub fn Desk.sheets(self) -> List<Text> {
  @feedback().filter_map((name, text) => if name == "totals.csv" { none } else { text })
}

// The files of `before` that are no longer in the feedback as they were.
pub fn Desk.lost_from(self, before: Map<Text, Text>) -> List<Text> {
  now = @feedback()
  before.keys().filter(name => now.get(name) != before[name])
}

// What something other than the sitting does to the disk

pub fn Desk.write_file(edit self, file: Path, contents: [u8]) {
  with Fs, Disk, FileInfo, FileControl = edit @disk { io.save(file, contents) }
}

pub fn Desk.remove_file(edit self, file: Path) {
  with Fs, Disk, FileInfo, FileControl = edit @disk { io.remove(file) }
}
