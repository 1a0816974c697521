# Notes

## Open questions
- Should `f` remove the old sheet of a student whose name has a line that starts "Total: "? It reads a sheet's name only as far as the first such line, so it takes that sheet for a file of my own, and leaves it without a warning.

## Rules that must always hold
1. Answers to one question with the same deductions get the same whole-number score, between zero and the maximum, whenever they were marked.
2. Splitting a deduction sends back exactly the answers that carried it, key 0 included, and they keep their other deductions.
3. No total is released while part of that paper is unmarked, and a released total is the sum of that paper's current scores. A change deletes the sheets that it makes wrong, though copies made elsewhere are out of reach. After `f` succeeds, every sheet in feedback/ is a fully marked paper's current one, and my own files are untouched.
4. I never see a student's name while I mark, even in a message about feedback. Answers are shown as written, so a name inside one isn't hidden.
5. I can't tell a consistency check from a new answer, except that a split may show up the one on the screen. A check never changes a mark unless I say so: when one differs I choose, and the first mark stands until then.
6. A mark that I've confirmed is never lost without my being told, even if the power fails, or a sitting ends and marks.json doesn't hold it.
7. Pressing only Enter never gives points to a blank answer that's waiting.
8. An update changes no mark, except on the answers that it fills in or replaces, and no mark ever stands on text that I haven't confirmed.
9. An update goes in whole or not at all, even if the power fails, and repeating one that succeeded changes nothing.
10. Ticks are copied only from the current marks of the same text in the same question, and only when those all agree. They count for nothing until I confirm them, and confirming them changes no other answer's mark.
11. No column that holds a student's text is left out without my being told.

## Other rules
These are the ones that neither SPEC.md nor README.md gives.

### Loading
- Two students can't have the same name, ignoring case. Empty rows below the headings are skipped, and a cell of only white space counts as empty.
- A cost may be zero, or more than the maximum.
- `load` refuses a folder whose feedback/ has a totals.csv, or a file that may be a sheet: one whose name has two or more digits, a hyphen, any text and ".txt".

### Marking
- Each question has its own order, which stays the same through sittings and updates. An update's new papers are shuffled among themselves. Answers that were sent back come first, and any that were skipped come round again.
- The screen shows the first four rows of a prompt, and a sheet has all of it.
- Leaving an answer with unconfirmed ticks is refused, but Ctrl-C drops them. Copied ticks that I haven't changed don't hold me back.
- A mark with no deductions is copied like any other, with the line about the same text.
- A change to the rubric copies nothing onto the answer on the screen, even if it leaves the marks agreeing. If a split sends back the answers that its ticks came from, the line goes, the split deduction is unticked, and the other ticks stay as if I had made them: Enter confirms them, and Esc drops them.
- A blank answer that any split sends back is waiting too. It opens with key 0 ticked beside the deductions that it kept. No split unticks that key on a waiting blank, and I still have to confirm it.
- The first half of a split keeps the old key, and the second gets the next free one. "No credit" is its own first half. A second look may choose either, both or neither. A split can't be undone.

### Checks
- Each question has a check for every 30 students, rounded up, and none in a class of one or two. Answers from the first third of the queue return in the second half. The papers that were loaded count as one class for this, and those that each update adds as another.
- An answer that's blank, or was filled in, never returns as a check. Filling in or replacing an answer adds no check and moves none, and one that was checked stays counted and isn't checked again.
- A check agrees only if the deductions are the same, whatever the score.
- A check is left out if its answer is unmarked when its turn comes. It doesn't come back when an update reopens the answer that it would have come before.
- A split that sends back the check on the screen turns it into that answer's second look, and drops its unconfirmed ticks. That check is then left out for the rest of the sitting, and isn't counted.
- A check copies only if its own mark agrees with the others'. So a check of a common answer tests little, and if I remember marking a text just once, the missing line about the same text hints at a check.

### Saving
- Only one `mark` or `update` can have a folder open, and a dry run counts.
- `q` tries a failed save again before it's refused. Leaving with unsaved marks says so, and exits with 1, or by the signal that ended the sitting.
- A sitting whose marks.json has been changed or replaced saves nothing and writes no feedback. However it ends, that counts as a failed save, even if I've changed nothing.
- A missing marks.json is written again at the next change or retry, before `f` writes anything, or on the way out. If the exam's whole folder has gone, that's a failed save.
- If feedback/ can't be read, or is a link that leads out of the exam's folder, nothing is saved until that's mended, since outdated sheets couldn't be removed.
- An update removes outdated feedback before it saves, so one that fails may have removed some, which its dry run can't foresee. If only its last step fails, it exits with 1 although all of it is in, and repeating it says "Nothing to update."

### Feedback
- The headings in totals.csv are the rubric's own, even if a spreadsheet would take one for a number or a date.
- The sheets and totals.csv belong to the program, which replaces or deletes them even if I've edited them. An edited one raises the warning on opening, but a missing one doesn't, and nor does a file of my own.
- An old sheet is a plain file, never a link or a folder, and its line endings don't matter. Its name is all that's above the first line that starts "Total: ". If that's several lines, as an underlined title of mine would be, a question's score has to follow the total too. Only `f` removes one.
- `f` fails and writes nothing beside a file that's named like an old sheet but can't be read, since it can't tell whose the file is. So an unreadable `2026-report.txt` of my own holds up the feedback until I move it.
- If the feedback can't be read on opening, the exam still opens, and the screen says that it couldn't be checked. If a sheet can't be written or removed, the screen names the folder and not the file.
- The screen says how many feedback files a change or `f` removed, even if it then failed. For a change, that stays until the first key after NOT SAVED has gone, and is printed on the way out if the sitting ends first.
