// The folder that an exam is marked in. One file there holds the answers, the rubric and the marks,
// so that a crash can't leave them out of step.
import io
import ./exam { Exam }
import ./feedback

fn marks_file(folder: Path) -> Path { "{folder}/marks.json" }

fn feedback_folder(folder: Path) -> Path { "{folder}/feedback" }

// Fails with `exists` if the folder already holds an exam.
pub fn create(folder: Path, exam: Exam) {
  io.make_folders(folder)
  io.save_new(marks_file(folder), exam.encode())
}

// What marks.json holds unless something else has replaced it: what was last seen there, or what a
// save that failed may have left.
pub type Expected { seen: List<u8>, tried: List<u8> }

pub data Opened { exam: Exam, expected: Expected }

pub fn open(folder: Path) -> Opened {
  seen = io.read(marks_file(folder))
  Opened { exam: Exam.decode(seen), expected: Expected { seen, tried: seen } }
}

// Two sittings would overwrite each other's marks, so the second fails with `busy`.
pub fn lock(folder: Path) -> io.Lock { io.lock("{folder}/", 0s) }

// The lock doesn't stop a restore, a sync, or a new exam in a folder of the same name. A file
// that's missing has no marks to lose.
fn refuse_if_replaced(folder: Path, edit expected: Expected) {
  file = marks_file(folder)
  found = io.read(file) catch io.Error { reason: :missing, .. } { return }
  if found != expected.seen and found != expected.tried { fail io.error(file, :changed) }
  expected.seen = found
}

// Replaces the saved exam `was` with `now`, and returns how many feedback files that made wrong.
// Those are removed first, so that even a crash leaves none that disagrees with the saved marks.
pub fn save(folder: Path, was: Exam, now: Exam, edit expected: Expected) -> Size {
  claim before withdraw(_, _, _) { refuse_if_replaced returned _ }
  claim before io.save(_, contents) { withdraw returned _ and contents == now.encode().bytes }
  claim if succeeds {
    any io.save(_, contents) returned _ { contents == now.encode().bytes }
  }

  refuse_if_replaced(folder, edit expected)
  withdrawn = withdraw(feedback_folder(folder), was, now)
  expected.tried = now.encode().into_bytes()
  io.save(marks_file(folder), expected.tried)
  expected.seen = expected.tried
  withdrawn
}

fn withdraw(sheets: Path, was: Exam, now: Exam) -> Size {
  names = io.list_names(sheets) catch io.Error { reason: :missing | :not_folder, .. } { return 0 }
  present = Set.of(names)
  current = Set.of(feedback.files(now))
  stale = feedback.files(was).filter(file => present.has(file.name) and not current.has(file))
  remove_files(sheets, stale.map(file => file.name))
  stale.size
}

fn remove_files(sheets: Path, names: [Text]) {
  for name in names {
    io.remove("{sheets}/{name}", durable: false) catch e { fail without_name(e, sheets) }
  }

  // This is needed even if nothing is left to remove, since an earlier try may have failed here.
  io.sync(sheets)
}

// Pass only the exam that's saved.
pub fn release(folder: Path, exam: Exam, edit expected: Expected) {
  claim before io.remove(_, _) { refuse_if_replaced returned _ }
  claim before io.save(_, _) { refuse_if_replaced returned _ }
  claim before io.save(_, contents) {
    any file in feedback.files(exam) { contents == file.text.bytes }
  }

  claim never uses files except [io.read, io.make_folders, io.remove, io.sync, io.save]

  refuse_if_replaced(folder, edit expected)
  sheets = feedback_folder(folder)
  io.make_folders(sheets)

  // A withheld paper can still have a sheet if marks.json was restored, or deleted and loaded
  // again.
  remove_files(sheets, feedback.withheld_names(exam))

  for file in feedback.files(exam) {
    io.save("{sheets}/{file.name}", file.text) catch e { fail without_name(e, sheets) }
  }
}

// A failure is shown on the screen, and a sheet's file is named after its student.
fn without_name(failure: io.Error, sheets: Path) -> io.Error {
  io.Error { path: "a file in {sheets.display()}", reason: failure.reason }
}
