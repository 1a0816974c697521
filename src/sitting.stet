// One run of the marking screen, which keeps the folder in step with what the teacher does. All of
// saving, quitting and writing the feedback is decided here.
import extra/term_ui as ui
import ./app { App }
import ./exam { Exam }
import ./folder
import ./removals
import ./view { FolderStatus }

const retry_interval = 2s

pub type Sitting {
  app: App,
  status: FolderStatus,
  saved: Exam,
  expected: folder.Expected,
  // The app's revision when a save last succeeded, and when one was last tried.
  saved_revision: Int = 0,
  tried_revision: Int = 0,
}
  claim @saved_revision <= @tried_revision <= @app.revision
  // Whenever it thinks that nothing has changed since the last save, nothing has.
  claim if @saved_revision == @app.revision { identical(@saved, @app.exam) }

spec fn Sitting.is_saved_or_warning(self) -> Bool {
  @saved_revision == @app.revision or @status.save_error is not none
}

pub fn Sitting.new(opened: folder.Opened, place: Path) -> Sitting {
  claim identical(result.saved, opened.exam) and result.is_saved_or_warning()
  claim never uses files except [files.read]

  var state = App.new(opened.exam)
  has_wrong_feedback = folder.has_wrong_feedback(place, opened.exam) catch e {
    state.notify("Can't check that the feedback matches the marks: {e.unquoted()}")
    false
  }

  status = FolderStatus { has_wrong_feedback }
  Sitting { app: state, status, saved: opened.exam, expected: opened.expected }
}

pub fn Sitting.show(edit self, place: Path) {
  claim if (old self).is_saved_or_warning() { @is_saved_or_warning() }
  claim identical(@saved, old @saved)
    or any folder.save(_, _, now, _, _) returned _ { identical(now, @saved) }
  claim if old @status.has_wrong_feedback {
    @status.has_wrong_feedback or folder.release returned _
  }

  claim before ui.quit() { last Sitting.save returned _ }

  @forget_removals_at_next_key()
  request = view.show(edit @app, @status)
  @save_if_due(place)
  match request {
    some(:quit) => @try_to_quit(place)
    some(:write_feedback) => @app.notify(@write_feedback(place))
    none => {}
  }
}

// Saving

// A change is saved before the next frame is drawn, so the screen never moves on from a mark that
// isn't on the disk without saying so.
fn Sitting.save_if_due(edit self, place: Path) {
  is_retry_due = @status.save_error is not none and ui.every("retry", retry_interval)
  if @tried_revision != @app.revision or is_retry_due {
    @save(place) catch _ {}  // The screen shows why.
  }
}

// Makes sure that marks.json holds the marks as they stand, or else puts up the warning. Even with
// no change, the file may have been replaced or removed since it was saved.
pub fn Sitting.save(edit self, place: Path) {
  claim if succeeds { folder.save returned _ or folder.is_intact returned true }
  claim (@status.save_error is none) == succeeds and @is_saved_or_warning()
  claim identical(@app, old @app)
  claim identical(@saved, if succeeds { @app.exam } else { old @saved })
  claim identical(@saved, old @saved)
    or any folder.save(_, _, now, _, _) returned _ { identical(now, @saved) }

  // A save that failed may have left the right file, but not safe from a power cut.
  was_saved = @saved_revision == @app.revision and @status.save_error is none
  if was_saved and folder.is_intact(place, @expected) { return }

  @tried_revision = @app.revision
  folder.save(place, @saved, @app.exam, edit @expected, edit @status.removed_count) catch e {
    @status.save_error = e.unquoted()
    fail e
  }

  @saved = @app.exam
  @saved_revision = @app.revision
  @status.save_error = none
}

// The news of what a save removed lasts until the first key after that save has worked.
fn Sitting.forget_removals_at_next_key(edit self) {
  ui.intercept_keys(_ => {
    if @status.save_error is none { @status.removed_count = 0 }
    false
  })
}

pub fn Sitting.removed_count(self) -> Size { @status.removed_count }

// Quitting

// Unsaved marks stop `q`, and so do unconfirmed ticks. If she has both, she's told of the marks.
fn Sitting.try_to_quit(edit self, place: Path) {
  if @app.can_leave() or @status.save_error is not none {
    @save(place) catch _ {
      return @app.notify("Quitting now would lose marks. Ctrl-C quits anyway.")
    }
  }

  if @app.try_to_leave() { ui.quit() }
}

// Writing the feedback

// Returns what to tell the teacher.
fn Sitting.write_feedback(edit self, place: Path) -> Text {
  var removed: Size = 0
  @release(place, edit removed) catch e {
    failure = "Can't write the feedback: {e.unquoted()}"
    removal = removals.message(:release, removed) else return failure
    return "{failure}. {removal}"
  }

  summary = release_summary(@saved, place)
  removal = removals.message(:release, removed) else return summary
  "{summary} {removal}"
}

fn release_summary(exam: Exam, place: Path) -> Text {
  finished = exam.finished_count()
  if finished == 0 {
    return "No paper is fully marked yet, so there's no feedback to write."
  }

  sheets = finished.with_noun("sheet", "sheets")
  withheld = exam.paper_count() - finished
  "Wrote {sheets} and the totals to {place.display()}/feedback. Withheld: {withheld}."
}

fn Sitting.release(edit self, place: Path, edit removed: Size) {
  // What's released is the marks as they stand, and only once they've been saved.
  claim before folder.release(_, exam, _, _) {
    identical(exam, old @app.exam) and Sitting.save returned _
  }

  @save(place)
  folder.release(place, @saved, edit @expected, edit removed)
  @status.has_wrong_feedback = false
}
