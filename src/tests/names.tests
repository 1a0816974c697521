// The teacher never sees a student's name while she marks.
import extra/tui
import server/scenarios { remove_file, write_file }
import /src/exam { Exam }
import ./helpers/actions { Action }
import ./helpers/desk { Desk }
import ./helpers/machine { ann_sheet, bo_sheet, mark_and_release, with_files }
import ./helpers/samples { class_with_blanks }

type Trouble = no_trouble | writes_fail | sheets_denied

// Marks the class and writes its feedback, and then meets the trouble. Returns every frame.
fn frames_seen(exam: Exam, trouble: Trouble, choices: [u8]) -> List<List<List<tui.Run>>> {
  var desk = Desk.load(exam, rows: 30), frames = List<List<List<tui.Run>>>()

  // The first answer is marked unlike the rest, so its check leads to a comparison.
  var frame = desk.frame_after([:open, :tick(1)])
  while not frame.text().contains("4 of 4 papers") {
    frames.push(frame.runs())
    is_comparing = frame.text().contains("Consistency check")
    frame = desk.frame_after([if is_comparing { :keep_first_mark } else { :open_or_confirm }])
  }

  frame = desk.frame_after([:write_feedback])
  expect frame.text().contains("Wrote 4 sheets")
  frames.push(frame.runs())

  match trouble {
    :no_trouble => {}
    // A disk with no free bytes would have room again once a sheet was removed.
    :writes_fail => desk.disk.max_file_size = 0
    :sheets_denied =>
      desk.disk.denied = desk.disk.files.keys().filter(name => name.ends_with(".txt"))
  }

  frames.push(desk.frame_on_opening().runs())

  errands: List<(List<Action>, Str)> = [
    ([:write_feedback], "Can't write"),
    ([:open, :tick(1), :confirm], "NOT SAVED"),
  ]
  for (actions, warning) in errands {
    frame = desk.frame_after(actions)
    expect frame.text().contains(warning) == (trouble is not :no_trouble)
    frames.push(frame.runs())
  }

  for choice in choices { frames.push(desk.frame_after_any_key(choice).runs()) }
  frames
}

type Choices = List<u8> where it.size <= 20

test "every frame is the same whatever the names are, even when the disk fails" (
  names: [Text; 4],
  trouble: Trouble,
  choices: Choices,
) {
  set_time_limit(120s)
  exam = class_with_blanks()
  renamed = Exam.new(names, exam.questions, exam.seed)
  expect frames_seen(renamed, trouble, choices) == frames_seen(exam, trouble, choices)
}

test "a sheet that can't be removed or written doesn't give away whose it is" with scenarios {
  with_files(() => {
    window = mark_and_release()

    // A folder with a file in it can be neither removed nor replaced.
    for sheet in [ann_sheet, bo_sheet] {
      remove_file(sheet)
      write_file("{sheet}/in-the-way", "")
    }

    (actions, warning) = each<(List<Action>, Str)>(
      ([:untick(1), :confirm], "NOT SAVED, still trying"),
      ([:confirm, :write_feedback], "Can't write the feedback"),
    )

    window.press_and_see(actions, warning)
    screen = window.screen()
    expect screen.contains("{warning}: a file in exam/feedback: ")
    expect not screen.contains("-ann") and not screen.contains("-bo")
  })
}
