stet 55 sha384:26ddffcae810c9e652173bd82c143449b901fbec22662ef3d37be99e9c436ea6b13803723d2f2c6d0cbd96cded67af8a

// All that this program may access. If its code needs more, stet check says what to add.
limits src/main.stet
  may read args
  may edit $1
  // Names and totals go into the feedback, and never onto the screen.
  only src/feedback may use src/exam.Exam.outcome
  only src/folder, src/wrong_feedback may use src/feedback.stet
  only src/folder may use src/wrong_feedback.stet, src/exam.Exam.encode
  only src/main, src/sitting may use src/folder.stet
  // Only the update command can look a name up, or change what the class wrote.
  only src/update may use src/exam.Exam.rows_of, src/exam.Exam.correct, src/exam.Exam.add_papers
  only src/main may use src/update.stet
  // The view can't work out where the consistency checks are.
  only src/app may use src/queue.stet
