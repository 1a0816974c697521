# Reviews
Bugs 1 to 4 have since been fixed, and so has the fault that was cut at a bar. Bug 5 is open.

## 2027-01-06, of b6cc73c
I drove the built program in a terminal, and found two bugs. Both need marks.json to be replaced from outside the program.

These showed no bug:
- Random marking of 90 papers with 25 different texts, with two splits, a reprice, a restart and an update. Every copied mark and total agreed with a separate calculation from the saved marks.
- Copied ticks at a check, on a blank and through a split. Stray keys in forms, forms opened twice, pasted text, a short screen, 40 deductions, and a terminal that closes while marking.
- Twenty-two odd CSV files, names that look like paths or formulas, control characters in answers, and maximums of 0 and 2^56 - 1.
- A marks.json that's cut short or is a link, a folder that's reached by a link or moved while open, an update from a pipe, and totals.csv given as an update.
- 3,000 papers of ten questions, and answers of 1 MB. Each key that I timed took under 0.2 s.

In what follows, Q1 is worth 4, and its key 1 costs 2. Ann wrote "a" and Bo wrote "b".

### Bug 1: confirmed marks are lost without a word if marks.json is replaced after the last change
**Input.** Load the exam, and copy marks.json. Open it, and confirm both answers with key 1. With the sitting still open, put the copy back, as a restore or a sync would. Then do either of these:
1. Press `q`.
2. Press `f`, which is refused because marks.json "has changed since it was read". Do as NOTES.md says, and "move the file away to keep the sitting's marks". Wait five seconds, and press `f` and `q`.

**Right answer.** In 1, she's told that the marks aren't on the disk. Rule 6 says that a confirmed mark is never lost without her being told, and README.md says that such a sitting warns. In 2, the exam opens again with both papers at 2/4, as NOTES.md promises.

**What it did.** In both, the overview said "2 of 2 papers are fully marked", NOT SAVED never showed, and `q` exited with 0 and printed nothing. After 1, both answers were unmarked. In 2, `f` said "Wrote 2 sheets and the totals", but the folder was left with no marks.json, and `mark` said "can't open the exam". Moving the file away does work if she confirms another mark after it was replaced.

### Bug 2: after a restore from before an update, late papers' old sheets stay for good
**Input.** Mark both papers, press `f`, quit, and copy marks.json. Update with "De" (misspelt) and then "Cy". Confirm both at 4/4, press `f` and quit. A paper can't be taken out, so put the copy back while the exam is closed, as README.md allows. Open it, press `f` and quit. Update with "Cy" and then "Dee", open it and press `f`. Then give both key 1, and press `f` again.

**Right answer.** Cy has no sheet while he's withheld (rule 3), and then just one, with 2/4. README.md says that after a restore, the overview warns "if any feedback doesn't match the marks". Its one exception is for names or rows that were edited inside marks.json, and none was.

**What it did.** The first `f` after the restore took the warning down, and left 03-de.txt and 04-cy.txt. While totals.csv had Cy as "withheld", 04-cy.txt said "Total: 4/4". At the end there were six sheets for four students: Cy had 03-cy.txt with 2/4 and 04-cy.txt with 4/4. Opening the exam again gave no warning, so she could hand out the wrong one.

### For the owner to decide
I saw each of these. The first five follow from README.md or NOTES.md.
- **Should a check open with its own mark ticked?** When three students wrote the same, the check opened with the agreed ticks. So Enter alone agrees, and "Checks agreed" overstates her consistency on a short-answer question.
- **Should two blanks differ under "Same text as an answer that you've marked."?** I gave one blank key 1 alone, for 2/4. The other opened with that line and keys 0 and 1, and Enter gave it 0/4.
- **Should a check come straight after its own second look?** In a class of three, give answer 1 key 1, split that key while on answer 2, and confirm both. The next "new" answer is the one just confirmed, and it counts as a check. Only a check that's on the screen during the split is left out.
- **Should an update say when it matches a name by another spelling?** A late paper by "Gross" filled in the blank answer of "Groß", and printed only "line 2, Q1: filled in". The other way round, "IŞIK" became a second paper beside "Işık".
- **Should a rubric line such as `#2 (3) …` be a note?** Its deductions went to the question above. `load` reported only that the column "#2" won't be marked.
- **Should copied ticks always be in sight?** With ten deductions on 24 rows, a copied key 9 was below the list's fold. Every box on the screen was empty, and only "Score 8/9" showed that something was ticked.
- **Is an answer of only a zero-width space blank?** It shows as an empty box without "(blank)", and opens at 4/4.

## 2027-01-07, of 28ea1af
I looked where the review above didn't, and found three more bugs, all in reading the answers file. Only the first can change a mark. The code is the same as it was then, so bugs 1 and 2 are still open.

These showed no bug:
- Random keys, typed ahead, in 120 exams of three questions. The builds of 401d29c and 8c4f764 began some of them, and 20 had key 0 changed. They went through 480 more sittings, with checks, splits and updates. After each, every sheet and total agreed with a separate calculation, an update had changed just the cells in its file, and no name had been shown.
- Scrolling a long answer beside a long rubric, 60 questions, Backspace across questions, the comparison on 24 rows, and resizing with a form open.
- Answers with indented code, accents, wide letters or 60,000 lines. Names that are numbers, have line breaks or are in other scripts.
- A sheet that's a link, a pipe or a folder, other files in feedback/, odd paths for the exam, a limit on file size, and a hangup during `f`.
- 2,000 papers of 20 questions with their feedback written. `f` took 0.9 s, and a confirmation 0.3 s.

In what follows, Q1 and Q2 are worth 4.

### Bug 3: text in a column with no heading is dropped without a word
**Input.** Load this file, which is what a spreadsheet saves when some text has landed one cell too far right. Confirm both answers as they open, and press `f`.

    student,Q1,
    Ann,It is lighter,because it is less dense
    Bo,,It is less dense

**Right answer.** `load` says that the third column won't be marked, as it does when that column is headed "More". NOTES.md says that "Columns that the rubric doesn't name are reported and left out". She never sees the names while she marks, so that report is how she'd learn that work is missing.

**What it did.** It printed only "Loaded 2 papers with 1 question." Ann's answer showed as "It is lighter". Bo's showed as "(blank)" with No credit ticked, and his sheet said "Total: 0/4". An update from the heading and Bo's row printed only "Nothing to update."

### Bug 4: a file is refused if two columns that won't be marked share a heading
**Input.** Give this to `load` or `update`:

    student,Q1,Comments,Q2,Comments
    Ann,a,,b,

**Right answer.** It's read, and the Comments columns are reported and left out, by the same line of NOTES.md. That's what `load` does if the second is spelt "comments".

**What it did.** Both exited with 1, and said "two columns have the same name, on line 1", without saying which.

### Bug 5: an empty row above the headings isn't skipped
**Input.** Load a spreadsheet whose first row is empty, so that its three lines are `,` and `student,Q1` and `Ann,a`.

**Right answer.** One paper is loaded, as it is if the first line has no comma. NOTES.md says that "empty rows are skipped".

**What it did.** It exited with 1, and said "no column is called student", although one is.

### For the owner to decide
I saw each of these.
- **Should a fault be able to hold a bar?** `-2 Forgot that |x| has two cases | Both 3 and -3 work.` loaded with no warning. The sheet said "-2 Forgot that", and under it "x| has two cases | Both 3 and -3 work." Once marking has begun, only a split can reword it.
- **Should a half-saved sheet outlast its total?** I killed the program during `f`, which left a hidden `.38-p-37.txt.….saving~` in feedback/, with a name and "Total: 3/4". After a split sent that answer back, and another `f`, it was still there. A shared or zipped folder would carry it.
- **Should totals.csv stay private?** I set its mode to 600, changed a mark and pressed `f`. It came back as 644. marks.json kept its 600.
- **Should names match whatever their spaces?** In an update, "Ann Lee" with a no-break space was a new paper beside "Ann Lee". The two look the same, and a paper can't be taken out.
- **Should a second row of headings be a student?** Two classes' files joined end to end gave a paper by "student", who answered "Q1".
- **Should a rubric with only CR between its lines be refused?** It loaded as one question with no deductions of its own. The rest of the file became the prompt, and was printed on the sheet.
