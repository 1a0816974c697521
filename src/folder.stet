// The folder that an exam is marked in. One file there holds the answers, the rubric and the marks,
// so that a crash can't leave them out of step.
import file_details
import io
import ./exam { Exam }
import ./feedback
import ./file_names
import ./old_sheet
import ./wrong_feedback { Step }

fn marks_file(folder: Path) -> Path { "{folder}/marks.json" }

fn feedback_folder(folder: Path) -> Path { "{folder}/feedback" }

// Fails with `exists` if the folder already holds an exam, and with `not_empty` if it holds only an
// earlier one's feedback. That would pass for this exam's, and may be all that's left of those
// marks.
pub fn create(folder: Path, exam: Exam) {
  sheets = feedback_folder(folder)
  has_feedback =
    names_in(sheets) is some(names) and names.any(name => file_names.looks_like_feedback(name))
  if has_feedback and not io.exists(marks_file(folder)) { fail io.error(sheets, :not_empty) }

  io.make_folders(folder)
  io.save_new(marks_file(folder), exam.encode())
}

// What marks.json holds unless something else has replaced it: what was last seen there, or what a
// save that failed may have left.
pub type Expected { seen: List<u8>, tried: List<u8> }

pub data Opened { exam: Exam, expected: Expected }

pub fn open(folder: Path) -> Opened {
  claim never uses files except [files.read]

  seen = io.read(marks_file(folder))
  Opened { exam: Exam.decode(seen), expected: Expected { seen, tried: seen } }
}

// Two sittings would overwrite each other's marks, so the second fails with `busy`.
pub fn lock(folder: Path) -> io.Lock { io.lock("{folder}/", 0s) }

// Whether marks.json is as it was last opened or saved. If it isn't, or can't be read, `save` will
// write it again or say why it can't.
pub fn is_intact(folder: Path, expected: Expected) -> Bool {
  claim if result {
    any io.read(file, _) returned found { file == marks_file(folder) and found == expected.seen }
  }

  claim never uses files except [files.read]

  found = io.read(marks_file(folder)) catch _ { return false }
  found == expected.seen
}

// The lock doesn't stop a restore, a sync, or a new exam in a folder of the same name. A file
// that's missing has no marks to lose.
fn refuse_if_replaced(folder: Path, edit expected: Expected) {
  file = marks_file(folder)
  found = io.read(file) catch io.Error { reason: :missing, .. } { return }
  if found != expected.seen and found != expected.tried { fail io.error(file, :changed) }
  expected.seen = found
}

// Replaces the saved exam `was` with `now`. The feedback files that this makes wrong are removed
// first, so that even a crash leaves none that disagrees with the saved marks. Each is added to
// `removed`, even if the save then fails.
pub fn save(folder: Path, was: Exam, now: Exam, edit expected: Expected, edit removed: Size) {
  claim before remove_wrong(_, _, _, _) { refuse_if_replaced returned _ }
  claim before io.save(_, contents) { remove_wrong returned _ and contents == now.encode().bytes }
  claim if succeeds {
    any io.save(_, contents) returned _ { contents == now.encode().bytes }
  }

  claim never uses files except [files.read, remove_wrong, io.save]

  refuse_if_replaced(folder, edit expected)
  remove_wrong(feedback_folder(folder), was, now, edit removed)
  expected.tried = now.encode().into_bytes()
  io.save(marks_file(folder), expected.tried)
  expected.seen = expected.tried
}

// A save that was cut short can leave its marks.json in place, but not safe from a power cut. This
// makes it safe, and changes no file.
pub fn sync(folder: Path) {
  claim never uses files except [io.sync]

  io.sync(folder)
}

// The feedback

// How many feedback files `save` would remove.
pub fn removal_count(folder: Path, was: Exam, now: Exam) -> Size {
  present = names_in(feedback_folder(folder)) else return 0
  wrong_feedback.after_change(present, was, now).size
}

fn remove_wrong(sheets: Path, was: Exam, now: Exam, edit removed: Size) {
  present = names_in(sheets) else return
  remove_files(sheets, wrong_feedback.after_change(present, was, now), edit removed)
}

// Whether `release` would change or remove a file that's there. A file that can't be read makes it
// fail, unless another has settled the answer.
pub fn has_wrong_feedback(folder: Path, exam: Exam) -> Bool {
  sheets = feedback_folder(folder)
  present = names_in(sheets) else return false

  // The steps would say so too, but only after making every sheet.
  if not wrong_feedback.withheld(present, exam).is_empty() { return true }

  var unread: io.Error? = none
  for step in wrong_feedback.steps_to_mend(present, exam) {
    is_wrong = finds_wrong_file(sheets, present, step) catch e {
      unread = e
      continue
    }

    if is_wrong { return true }
  }

  if unread is some(failure) { fail failure }
  false
}

// Pass only the exam that's saved. Each file that it removes is added to `removed`, even if it then
// fails.
pub fn release(folder: Path, exam: Exam, edit expected: Expected, edit removed: Size) {
  claim before io.remove(_, _) { refuse_if_replaced returned _ }
  claim before io.save(_, _) { refuse_if_replaced returned _ }
  claim before io.save(_, contents) {
    any file in feedback.files(exam) { contents == file.text.bytes }
  }

  claim never uses files except [files.read, io.make_folders, io.remove, io.sync, io.save]

  refuse_if_replaced(folder, edit expected)
  sheets = feedback_folder(folder)
  listing = names_in(sheets)
  present = listing else Set<Text>()

  // It settles what to remove before it changes anything, since a file may not be readable.
  var to_remove = List<Text>(), to_write = List<feedback.File>()
  for step in take wrong_feedback.steps_to_mend(present, exam) {
    match step {
      :write(file) => to_write.push(file)
      :remove_withheld(name) | :remove_if_old_sheet(name) => if finds_wrong_file(
        sheets, present, step,
      ) {
        to_remove.push(name)
      }
    }
  }

  if listing is not none { remove_files(sheets, to_remove, edit removed) }
  if not to_write.is_empty() { io.make_folders(sheets) }
  for file in to_write {
    io.save("{sheets}/{file.name}", file.text) catch e { fail without_name(e, sheets) }
  }
}

// Whether the step would change or remove a file that's there.
fn finds_wrong_file(sheets: Path, present: Set<Text>, step: Step) -> Bool {
  {
    match step {
      :remove_withheld(_) => true
      :write(file) => present.has(file.name) and differs("{sheets}/{file.name}", file.text)
      :remove_if_old_sheet(name) => holds_sheet("{sheets}/{name}", name)
    }
  } catch e {
    fail without_name(e, sheets)
  }
}

fn differs(file: Path, text: Str) -> Bool {
  found = io.read(file, max_bytes: text.size) catch io.Error { reason: :too_large, .. } {
    return true
  }

  found != text.bytes
}

// The program writes only plain files, so a link, a folder or a pipe is the teacher's own.
fn holds_sheet(file: Path, name: Str) -> Bool {
  file_details.metadata(file, follow: false) is some(found)
    and found.kind is :file
    and old_sheet.is_sheet(name, io.read(file))
}

// Returns none if there's no such folder.
fn names_in(sheets: Path) -> Set<Text>? {
  names = io.list_names(sheets) catch io.Error { reason: :missing | :not_folder, .. } {
    return none
  }

  Set.of(names)
}

fn remove_files(sheets: Path, names: [Text], edit removed: Size) {
  for name in names {
    io.remove("{sheets}/{name}", durable: false) catch e { fail without_name(e, sheets) }
    removed += 1
  }

  // This is needed even if nothing is left to remove, since an earlier try may have failed here.
  io.sync(sheets)
}

// A failure is shown on the screen, and a sheet's file is named after its student.
fn without_name(failure: io.Error, sheets: Path) -> io.Error {
  io.Error { path: "a file in {sheets.display()}", reason: failure.reason }
}
