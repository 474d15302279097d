# Reviews

## 2027-01-08, at daafcc9

**I found no bug.** The questions below are about choices and gaps that could hurt a marshal.

### What I tried

- 60,000 random mornings through the rules, half of them with a closing group and late entries. I looked for panics, untrue cards, groups left behind the closing one, and moves that come back once all are made. The odd results were choices that README.md gives.
- The page's own random checks on new seeds, since its JavaScript isn't proved: 250 saved mornings with a closing group, 60 played with the controls, and 20 with several runners. All passed. The last needed a pause after each copy, because a “Copied.” toast covered a checkbox.
- Pasted lists with a byte-order mark, CR and CRLF, stray quotation marks and tabs, repeated names and a huge escort number. Odd runners' names, and a long group's name with HTML in it, at a phone's width and with the print styles.
- Copying and clearing twice, bringing a parade back, full storage, a saved record that's cut short, and two tabs with one frozen or in the back/forward cache.
- 300 groups in Chromium on a desktop machine. The slowest tap took 0.8 s with 39 cards, and 1.8 s with the street reversed.

### For the owner to decide

The likeliest to hurt come first. I saw each on the page.

1. **Should a second copy name the void slips again?** In the sample, copy Runner 1's sheet, accept No. 3, and copy the sheet twice. Only the first message says that Move 1 is void, and the second replaces it on the clipboard. The notice has gone too, so nothing tells the runner to drop Move 1. Pressing Print and then copying does the same. Printing again does repeat them.
2. **Should the mark survive “Bring it back” and “Copy the list”?** In the sample, clear the street, mark No. 16, bring the parade back and add a late entry. The mark is gone, so the entry is accepted behind the prince with no flag. The same happens in a parade that's pasted from a marked one's list. Neither says that the mark was left behind.
3. **Should a copied message have the flags?** Mark No. 16, add a late float that can't move, and copy the announcer's list. The page flags the float behind the prince, and the message just lists it last.
4. **Should a late float that breaks down still end up ahead of a closing group that can move?** Two walking groups and a marked float, No. 3, stand 1 2 3. Add a late float F that can't move, and the plan is 1 2 F 3. Add it as one that can, and then tick “Can't move”, and the plan is 1 2 3 F, flagged and with no move. Unticking the box doesn't bring the move back.
5. **Should the Program tab's order give way for two late floats that can't move?** On that street, add two, F and G. Take F off and tap it in again, so that they stand 1 2 3 G F. The one move takes No. 3 between them, and F is flagged. One move could as well take it behind both.
6. **Should parting two bands count for more than closing the parade?** Band 1, walkers 2, band 3 and the marked float 4 stand 4 2 3 1. Accept No. 1. The plan moves the float between the bands, 2 3 4 1, and flags No. 1 behind it. The forecast does warn of that.
7. **Should more than the latest clearing be kept?** Clear the sample's street, tap in one group, clear it again and reload. Only the street with one group can be brought back.
8. **Should the page say when its record of sheets can't be read?** Copy the sample's sheet, tick off Move 1 and accept No. 9. Cut the saved `ledgers` short, and reload. Move 2, which the runner holds for No. 7, is now No. 10's, and nothing warns of it. An unreadable parade does get a warning. I found no way to damage the record from the page.
9. **Should Undo guard against a tab that has missed another's work?** Accept No. 3 in one tab, and freeze it. Accept No. 9 and tick off two moves in a second. If the first never hears of that, its Undo erases the second's decision and ticks. I had to withhold the storage events to see this, since Chromium delivers them when the tab wakes. I couldn't try another browser.

## 2027-01-08, at afe71fa

**I found three bugs,** each in Chromium with the page as it's committed. None is in the planning of moves. The questions of the review above still stand.

*Since then,* all three have been fixed, and so have question 3 below and question 1 above. On the other questions, the owner has kept the page as it is.

### Bugs

**1. Printing again can drop a void slip, and its runner is never told.**

- *Input.* In the sample, copy Runner 1's sheet, add Ben, and accept No. 3. On the Runners tab, print. Runner 1's page names Move 1 as void. Suppose that the marshal cancels that print, to share out the work first. Without leaving the tab, give No. 7's job to Ben, and print again.
- *Right answer.* Runner 1's page names Moves 1 to 5 as void. README.md's Limits say that, as a print may be canceled, “printing again, without leaving the Runners tab, names the same void slips again”.
- *What it did.* His page names only Moves 2 to 5. Move 1 is on no page, and no notice shows. He still holds a slip that moves No. 3, which was accepted where it stands. Printing twice with no giving in between does name Move 1 both times.

**2. Undo or Redo takes a half-done job from the runner who holds its sheet.**

- *Input.* In the sample, add Ben and tick off Move 2. Give No. 7's job to Runner 1, and copy Runner 1's sheet. Press Undo.
- *Right answer.* Runner 1 keeps Moves 3 to 5. README.md says that “neither Undo nor Redo takes a job from a runner whose sheet has had it since”, and he does keep the job if none of its moves is ticked off.
- *What it did.* The job goes back to Ben. The notice calls Runner 1's Moves 3 to 5 void, and gives them to Ben as Moves 6 to 8. So the marshal has to call back a runner whose sheet was good.
- The same happens if the sheet is printed, or if Ben is removed in place of the giving. Redo does it too: after the giving, press Undo, copy both sheets and press Redo, and Ben loses the job.

**3. A form that's left open changes or deletes a group of another parade.**

- *Input.* Open the sample in two tabs. In the first, open the form of No. 5 Et Dömche. In the second, start a new parade from the six lines `A`, `B`, `C`, `D`, `E; band` and `F`. Back in the first, press Save or Delete.
- *Right answer.* The new parade stays as it was pasted, since Et Dömche isn't in it.
- *What it did.* Save, with nothing edited, turns E into a band called Et Dömche, with the cathedral's note. Delete removes E, and F becomes No. 5. Neither warns.

### What I tried

- README.md's choices about runners, Undo and printing, two at a time, with and without ticks.
- Dragging by mouse, touch and keys. Double clicks and double taps on Start, Save, Accept, “Clear the street”, “Bring it back” and taking a group off. Ctrl+Z inside a form.
- Real A4 PDFs of 12 runners' sheets and of the announcer's list, for 300 groups.
- What the page at b2cbb70, from before there were runners, really saved. Its ticks, numbers and cleared street came through.
- 5,000 random mornings of 25 events with no mark, through today's rules and those at 2dc8f0e. The moves, flags, remedies, forecasts and cues were the same.
- 300 groups with many flags. A tap took about 0.5 s with 9 flags, and up to 4 s with 86.

### For the owner to decide

1. **Should “Bring it back” keep the ticks that were made since the clearing?** Copy the sample's sheet, clear the street and tap in the same lineup. Tick off Moves 1 and 2, and bring the parade back. Both are to be made again under their old numbers, with no notice, though the runner has crossed them out. README.md says both that the parade comes back as it was, and that only unticking or Undo takes a tick back.
2. **Should a float keep its escorts through a wrong choice of kind?** In the sample, accept No. 10, and a flag says that it's separated from No. 9. Save No. 9 as a band, and then as a float again. No. 10 has become a walking group without a word, and the flag is gone.
3. **Should a change of printed numbers raise a notice?** Copy both of the sample's sheets, and move the absent No. 12 down one place in the program. The Heinzelmännche are now No. 12 on the page and No. 13 on both sheets, and no notice shows.
4. **Should each printed page have its runner's name?** Every runner's sheet repeats all the flags. With 9 of them, a sheet of four one-move jobs ran over, and its last slip was alone on a page with no name. It could be left behind, or go to the next runner.
