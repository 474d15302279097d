# Parade Lineup Put Right

A page for the marshal of a Cologne carnival parade whose groups have queued up in the wrong order. It runs in the browser with no server, fits a phone, and keeps its work on the device. It's written in Stet, whose pages are experimental.

It opens on a made-up sample. The five tabs are the morning's work:

1. **Program.** Paste or enter the printed order: floats, bands, walking groups and escorts.
2. **Lineup.** Walk down the street and tap each group. Mark the floats that can't move.
3. **Decide.** See who can stay put. Accept each difference or order its move, knowing beforehand what accepting would do.
4. **Runners.** Copy or print the numbered moves, and tick them off as they're made.
5. **Announcer.** Copy or print the revised list, with its changes and absences.

To run it, use `stet run`, which needs Node 22.15 or later. To check it, use `stet prove --thorough` and `stet test --thorough --scripts`, which needs Chromium.

## The rules, and what's proved

These are proved for every program, street and set of decisions, for calls that return. Most of the claims are on `settle`, in [settle.stet](site/src/settle.stet).

- Following the moves in order gives exactly the settled lineup.
- Every group that's present is in the settled lineup once, and no other is. No group is lost or doubled along the way, and no move names a group that isn't there.
- An immovable float is never told to move, and nor is a group whose place was accepted.
- The set that stays put is the largest that could, given the settled lineup and those groups.
- Any two bands in a row in the settled lineup are flagged. So is any escort that has a group between it and its float, other than a fellow escort.
- The runners' slips are those moves in that order, and the announcer's list is that lineup.

These are only tested:

- **Which lineup is settled on.** That it's the printed order but for the marshal's decisions, and the choices below.
- That there are no false flags, and that an absent escort is flagged.
- The forecasts, the remedies for flags, a slip's landmarks and count, and the announcer's "earlier" and "later".
- Reading a pasted program, saving, undo, and all that the page draws. One test plays the runners: it obeys the words on the slips, on random mornings, and compares the outcome with the announcer's list. The largest parade that's tested has 200 groups.

The proofs are about the source. Stet 56's browser build gets `verdict == some(:accepted)` wrong, so the code uses `is` there, and page tests compare the page's plans with the rules' own.

## Where the brief is silent

- A move takes one group out of line and puts it directly behind another, or at the head. The rest close up, so an immovable float may roll along but never passes anyone.
- A group that isn't tapped in is absent. A late entry has no number, and starts out accepted where it stands.
- An undecided difference is planned as a correction. The two sheets say so, and a copied message is marked as a draft.
- If two sets that could stay are equally large, walkers move before bands, and bands before floats.
- If immovable floats are the wrong way round, the printed order can't be had. As few as possible give up their places, and the order is announced as it is.
- When a float gives up its printed place or is sent elsewhere, its escorts go with it, unless they have places of their own.
- A flag warns and doesn't forbid. It's raised whatever the cause, even an absence or the program itself.
- Ticking off moves never changes the plan. A new decision or fact may, and then the plan starts from where the groups stand by then, so hand the sheets out again.

## The code

In site/src, the rules are `moves`, `staying`, `plan`, `program`, `flags`, `rulings`, `placing`, `settle` and `parade`. From those, `differences`, `remedies`, `slips` and `announcements` work out what to show, and `program_text` reads a pasted list. `desk` has the state, and `sample` the first parade. The other files are views.

The page uses Stet's look, icons, tabs, dialogs, toasts, tooltips, shortcuts, sortable lists and undo. It leaves out extra/data_table, since each list here has one right order, and sorting or filtering it would mislead. It leaves out the combobox, since a phone's own picker suits choosing a place in a line.
