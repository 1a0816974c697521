// The folder that an exam is marked in. One file there holds the answers, the rubric and the marks,
// so that a crash can't leave them out of step.
import io
import ./exam { Exam }
import ./feedback

fn marks_file(folder: Path) -> Path { "{folder}/marks.json" }

fn feedback_folder(folder: Path) -> Path { "{folder}/feedback" }

// Fails with `exists` if the folder already holds an exam.
pub fn create(folder: Path, exam: Exam) {
  io.make_folders(folder)
  io.save_new(marks_file(folder), exam.encode())
}

pub fn read_exam(folder: Path) -> Exam { Exam.decode(io.read(marks_file(folder))) }

// Two sittings would overwrite each other's marks, so the second fails with `busy`.
pub fn lock(folder: Path) -> io.Lock { io.lock("{folder}/", 0s) }

// Replaces the saved exam `was` with `now`, and returns how many feedback files that made wrong.
// Those are removed first, so that even a crash leaves none that disagrees with the saved marks.
pub fn save(folder: Path, was: Exam, now: Exam) -> Size {
  claim before io.save(_, contents) { withdraw returned _ and contents == now.encode().bytes }
  claim if succeeds {
    any io.save(_, contents) returned _ { contents == now.encode().bytes }
  }

  withdrawn = withdraw(feedback_folder(folder), was, now)
  io.save(marks_file(folder), now.encode())
  withdrawn
}

fn withdraw(sheets: Path, was: Exam, now: Exam) -> Size {
  names = io.list_names(sheets) catch io.Error { reason: :missing | :not_folder, .. } { return 0 }
  present = Set.of(names)
  current = Set.of(feedback.files(now))
  stale = feedback.files(was).filter(file => present.has(file.name) and not current.has(file))
  remove_files(sheets, stale.map(file => file.name))
  stale.size
}

fn remove_files(sheets: Path, names: [Text]) {
  for name in names {
    io.remove("{sheets}/{name}", durable: false) catch e { fail without_name(e, sheets) }
  }

  // This is needed even if nothing is left to remove, since an earlier try may have failed here.
  io.sync(sheets)
}

// Pass only the exam that's saved.
pub fn release(folder: Path, exam: Exam) {
  claim before io.save(_, contents) {
    any file in feedback.files(exam) { contents == file.text.bytes }
  }

  claim never uses files except [io.make_folders, io.remove, io.sync, io.save]

  sheets = feedback_folder(folder)
  io.make_folders(sheets)

  // A withheld paper can still have a sheet if marks.json was restored, or deleted and loaded
  // again.
  remove_files(sheets, feedback.withheld_names(exam))

  for file in feedback.files(exam) {
    io.save("{sheets}/{file.name}", file.text) catch e { fail without_name(e, sheets) }
  }
}

// A failure is shown on the screen, and a sheet's file is named after its student.
fn without_name(failure: io.Error, sheets: Path) -> io.Error {
  io.Error { path: "a file in {sheets.display()}", reason: failure.reason }
}
