# Notes

## Open questions
- **What about a total that was released before a change?** The spec only says that none is released while a paper is partly unmarked. Here a change also deletes each written sheet that it makes wrong, so that a stale one can't be handed out. Copies made elsewhere are out of reach.
- **Which mark counts when a consistency check disagrees?** Here the teacher chooses, and the first one stands until she does.
- **Is a name that a student wrote inside an answer hidden?** Here it isn't, since answers are shown as they were written.

## Rules that must always hold
1. Answers to one question with the same deductions get the same whole-number score, between zero and the maximum, whenever they were marked.
2. Splitting a deduction sends back exactly the answers that carried it, and they keep their other deductions.
3. No total is released while part of that paper is unmarked, and a released total is the sum of that paper's current scores.
4. I never see a student's name while I mark.
5. I can't tell a consistency check from a new answer, and a check never changes a mark unless I say so.
6. A mark that I've confirmed is never lost without my being told, even if the power fails.
