# Reviews

## 2027-01-08, at daafcc9

**I found no bug.** The questions below are about choices and gaps that could hurt a marshal.

### What I tried

- 60,000 random mornings through the rules, half of them with a closing group and late entries. I looked for panics, untrue cards, groups left behind the closing one, and moves that come back once all are made. The odd results were choices that README.md gives.
- The page's own random checks on new seeds, since its JavaScript isn't proved: 250 saved mornings with a closing group, 60 played with the controls, and 20 with several runners. All passed. The last needed a pause after each copy, because a “Copied.” toast covered a checkbox.
- Pasted lists with a byte-order mark, CR and CRLF, stray quotation marks and tabs, repeated names and a huge escort number. Odd runners' names, and a long group's name with HTML in it, at a phone's width and with the print styles.
- Copying and clearing twice, bringing a parade back, full storage, a saved record that's cut short, and two tabs with one frozen or in the back/forward cache.
- 300 groups in Chromium on a desktop machine. The slowest tap took 0.8 s with 39 cards, and 1.8 s with the street reversed.

### For the owner to decide

The likeliest to hurt come first. I saw each on the page.

1. **Should a second copy name the void slips again?** In the sample, copy Runner 1's sheet, accept No. 3, and copy the sheet twice. Only the first message says that Move 1 is void, and the second replaces it on the clipboard. The notice has gone too, so nothing tells the runner to drop Move 1. Pressing Print and then copying does the same. Printing again does repeat them.
2. **Should the mark survive “Bring it back” and “Copy the list”?** In the sample, clear the street, mark No. 16, bring the parade back and add a late entry. The mark is gone, so the entry is accepted behind the prince with no flag. The same happens in a parade that's pasted from a marked one's list. Neither says that the mark was left behind.
3. **Should a copied message have the flags?** Mark No. 16, add a late float that can't move, and copy the announcer's list. The page flags the float behind the prince, and the message just lists it last.
4. **Should a late float that breaks down still end up ahead of a closing group that can move?** Two walking groups and a marked float, No. 3, stand 1 2 3. Add a late float F that can't move, and the plan is 1 2 F 3. Add it as one that can, and then tick “Can't move”, and the plan is 1 2 3 F, flagged and with no move. Unticking the box doesn't bring the move back.
5. **Should the Program tab's order give way for two late floats that can't move?** On that street, add two, F and G. Take F off and tap it in again, so that they stand 1 2 3 G F. The one move takes No. 3 between them, and F is flagged. One move could as well take it behind both.
6. **Should parting two bands count for more than closing the parade?** Band 1, walkers 2, band 3 and the marked float 4 stand 4 2 3 1. Accept No. 1. The plan moves the float between the bands, 2 3 4 1, and flags No. 1 behind it. The forecast does warn of that.
7. **Should more than the latest clearing be kept?** Clear the sample's street, tap in one group, clear it again and reload. Only the street with one group can be brought back.
8. **Should the page say when its record of sheets can't be read?** Copy the sample's sheet, tick off Move 1 and accept No. 9. Cut the saved `ledgers` short, and reload. Move 2, which the runner holds for No. 7, is now No. 10's, and nothing warns of it. An unreadable parade does get a warning. I found no way to damage the record from the page.
9. **Should Undo guard against a tab that has missed another's work?** Accept No. 3 in one tab, and freeze it. Accept No. 9 and tick off two moves in a second. If the first never hears of that, its Undo erases the second's decision and ticks. I had to withhold the storage events to see this, since Chromium delivers them when the tab wakes. I couldn't try another browser.
