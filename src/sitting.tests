// These tests run a sitting on a fake disk, with a Session in place of a terminal.
import io
import system { FakeDisk }
import extra/tui
import ./answers_file
import ./rubric_file

with Fs, Disk, FileInfo, FileControl = FakeDisk.new()

const rubric = """
  Q1 (5) Why does ice float?
  -1 Vague | Be exact.
  -2 No density | Mention density.
  Q2 (3) How fast?
  -1 Units
  """

// Each question has one blank answer.
const class_list = """
  student,Q1,Q2
  Pupil0,ice #0.,speed #0.
  Pupil1,ice #1.,
  Pupil2,ice #2.,speed #2.
  Pupil3,,speed #3.
  """

const class_size = 4
const exam_folder: Path = "exam"

fn sample(seed: u32) -> Exam {
  answers_file.parse(class_list, rubric_file.parse(rubric), seed).exam
}

type Desk { sitting: Sitting, session: ui.Session }

fn Desk.load(exam: Exam) -> Desk {
  io.remove_tree(exam_folder)
  folder.create(exam_folder, exam)
  Desk.resume()
}

fn Desk.resume() -> Desk {
  Desk { sitting: Sitting.new(folder.read_exam(exam_folder)), session: ui.Session.new((80, 30)) }
}

fn Desk.press(edit self, keys: Str) -> tui.Frame {
  @session.send_keys(keys, uses_alt: false)
  @session.render((edit provider) => with ui.View = edit provider { @sitting.show(exam_folder) })
}

type Trouble = no_trouble | writes_fail | sheets_denied

// Marks the class and writes its feedback, and then meets the trouble. Returns every frame.
fn frames_seen(exam: Exam, trouble: Trouble, choices: [u8]) -> List<List<List<tui.Run>>> {
  var desk = Desk.load(exam), frames = List<List<List<tui.Run>>>()

  // The first answer is marked unlike the rest, so its check leads to a comparison.
  var frame = desk.press("\r1")
  while not frame.text().contains("4 of 4 papers") {
    frames.push(frame.runs())
    frame = desk.press(if frame.text().contains("Consistency check") { "k" } else { "\r" })
  }

  frame = desk.press("f")
  expect frame.text().contains("Wrote 4 sheets")
  frames.push(frame.runs())

  room = Fs.max_file_size
  match trouble {
    :no_trouble => {}
    // A disk with no free bytes would have room again once a sheet was removed.
    :writes_fail => Fs.max_file_size = 0
    :sheets_denied => Fs.denied = Fs.files.keys().filter(name => name.ends_with(".txt"))
  }

  for (keys, warning) in [("f", "Can't write"), ("\r1\r", "NOT SAVED")] {
    frame = desk.press(keys)
    expect frame.text().contains(warning) == (trouble is not :no_trouble)
    frames.push(frame.runs())
  }

  // These are drawn from all that the screen listens for, so a key that's added later is tried too.
  for choice in choices {
    events = desk.session.active_events()
    desk.session.send_event(events[choice % events.size])
    frames.push(desk.press("").runs())
  }

  Fs.max_file_size = room
  Fs.denied = []
  frames
}

type Choices = List<u8> where it.size <= 20

test "every frame is the same whatever the names are, even when the disk fails" (
  names: [Text; class_size],
  trouble: Trouble,
  choices: Choices,
) {
  set_time_limit(120s)
  exam = sample(7)
  renamed = Exam.new(names, exam.questions, exam.seed)
  expect frames_seen(renamed, trouble, choices) == frames_seen(exam, trouble, choices)
}
