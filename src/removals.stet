// How the teacher is told that feedback files were removed. Each is counted as it goes, through an
// `edit removed` parameter, so that a failure halfway can't lose the count.

pub type Cause = change | release | last_save | failed_update

// Returns none if there's nothing to tell. The first two go on the screen, and the others are
// printed after the program's name.
pub fn message(cause: Cause, count: Size) -> Text? {
  if count == 0 { return none }

  files = count.with_noun("feedback file", "feedback files")
  match cause {
    :change => "Removed {files} that this put out of date. To write again, press f in the overview."
    :release => "Removed {count.with_noun("old file", "old files")}."
    :last_save => "removed {files} that the latest marks put out of date"
    :failed_update => "removed {files} that the update would put out of date"
  }
}
