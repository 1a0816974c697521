// One run of the marking screen, which keeps the folder in step with what the teacher does.
import extra/term_ui as ui
import ./app { App }
import ./exam { Exam }
import ./folder
import ./removals
import ./view

const retry_interval = 2s

pub type Sitting {
  app: App,
  saved: Exam,
  expected: folder.Expected,
  // The app's revision when a save last succeeded, and when one was last tried.
  saved_revision: Int = 0,
  tried_revision: Int = 0,
}
  claim @saved_revision <= @tried_revision <= @app.revision
  // Whenever it thinks that nothing has changed since the last save, nothing has.
  claim if @saved_revision == @app.revision { identical(@saved, @app.exam) }

spec fn Sitting.is_saved_or_warning(self) -> Bool {
  @saved_revision == @app.revision or @app.save_error is not none
}

pub fn Sitting.new(opened: folder.Opened, place: Path) -> Sitting {
  claim identical(result.saved, opened.exam) and result.is_saved_or_warning()
  claim never uses files except [files.read]

  var state = App.new(opened.exam)
  state.has_wrong_feedback = folder.has_wrong_feedback(place, opened.exam) catch e {
    state.notice = "Can't check that the feedback matches the marks: {e.unquoted()}"
    false
  }

  Sitting { app: state, saved: opened.exam, expected: opened.expected }
}

// A change is saved before the next frame is drawn, so the screen never moves on from a mark that
// isn't on the disk without saying so.
pub fn Sitting.show(edit self, place: Path) {
  claim if (old self).is_saved_or_warning() { @is_saved_or_warning() }
  claim identical(@saved, old @saved)
    or any folder.save(_, _, now, _, _) returned _ { identical(now, @saved) }
  claim if old @app.has_wrong_feedback { @app.has_wrong_feedback or folder.release returned _ }
  claim before ui.quit() { last Sitting.save returned _ }

  view.show(edit @app)

  is_retry_due = @app.save_error is not none and ui.every("retry", retry_interval)
  is_quit_wanted = replace(edit @app.is_quit_wanted, false)
  if @tried_revision != @app.revision or is_retry_due or is_quit_wanted {
    @save(place) catch _ {}  // The screen shows why.
  }

  if is_quit_wanted and @app.try_to_quit() { ui.quit() }

  if replace(edit @app.is_release_wanted, false) { @app.notice = @write_feedback(place) }
}

// Returns what to tell the teacher.
fn Sitting.write_feedback(edit self, place: Path) -> Text {
  var removed: Size = 0
  @release(place, edit removed) catch e {
    failure = "Can't write the feedback: {e.unquoted()}"
    removal = removals.message(:release, removed) else return failure
    return "{failure}. {removal}"
  }

  summary = release_summary(@saved, place)
  removal = removals.message(:release, removed) else return summary
  "{summary} {removal}"
}

fn release_summary(exam: Exam, place: Path) -> Text {
  finished = exam.finished_count()
  if finished == 0 {
    return "No paper is fully marked yet, so there's no feedback to write."
  }

  sheets = finished.with_noun("sheet", "sheets")
  withheld = exam.paper_count() - finished
  "Wrote {sheets} and the totals to {place.display()}/feedback. Withheld: {withheld}."
}

fn Sitting.release(edit self, place: Path, edit removed: Size) {
  // What's released is the marks as they stand, and only once they've been saved.
  claim before folder.release(_, exam, _, _) {
    identical(exam, old @app.exam) and Sitting.save returned _
  }

  @save(place)
  folder.release(place, @saved, edit @expected, edit removed)
  @app.has_wrong_feedback = false
}

// Makes sure that marks.json holds the marks as they stand, or else puts up the warning. Even with
// no change, the file may have been replaced or removed since it was saved.
pub fn Sitting.save(edit self, place: Path) {
  claim if succeeds { folder.save returned _ or folder.is_intact returned true }
  claim (@app.save_error is none) == succeeds
  claim identical(@app.exam, old @app.exam)
  claim identical(@saved, if succeeds { @app.exam } else { old @saved })
  claim identical(@saved, old @saved)
    or any folder.save(_, _, now, _, _) returned _ { identical(now, @saved) }

  // A save that failed may have left the right file, but not safe from a power cut.
  was_saved = @saved_revision == @app.revision and @app.save_error is none
  if was_saved and folder.is_intact(place, @expected) { return }

  @tried_revision = @app.revision
  folder.save(place, @saved, @app.exam, edit @expected, edit @app.removed_count) catch e {
    @app.save_error = e.unquoted()
    fail e
  }

  @saved = @app.exam
  @saved_revision = @app.revision
  @app.save_error = none
}

pub fn Sitting.removed_count(self) -> Size { @app.removed_count }
