# Parade Lineup Put Right

A page for the marshal of a Cologne carnival parade whose groups have queued up in the wrong order. It runs in the browser with no server, fits a phone, and keeps its work on the device. It's written in Stet, whose pages are experimental.

It opens on a made-up sample. The five tabs are the morning's work:

1. **Program.** Paste or enter the printed order: floats, bands, walking groups and escorts. Mark the group that closes the parade.
2. **Lineup.** Walk down the street and tap each group. Mark the floats that can't move.
3. **Decide.** See who can stay put. Accept each difference or order its move, knowing beforehand what accepting would do.
4. **Runners.** Name the runners, copy or print each one's jobs, and tick the moves off as they're made.
5. **Announcer.** Copy or print the revised list, with its changes and absences.

To run it, use `stet run`, which needs Node 22.15 or later. To check it, use `stet prove --thorough` and `stet test --thorough --scripts`, which needs Chromium.

## The closing group

A printed group's form has the checkbox “It closes the parade”. Marking one group takes the mark from any other, and none has it at first. The Program tab shows the mark, which can be undone, and outlasts reloads and “Clear the street”. Setting or removing it leaves every group where it stands by then.

A late entry is *loose* if it's neither accepted nor sent. While the closing group is on the street:

- A late entry that would march behind it, when added or dragged along the street, starts out loose, unless it's that group's escort.
- A loose entry goes directly ahead of the closing group and the escorts that lead it. Several keep the Program tab's order. Their moves are like any others.
- If any group but its own escorts marches behind it, one flag names them, or counts them if there are more than three. A forecast warns if accepting would put another group there.
- A group can still be accepted behind it or sent there, and earlier decisions stand.

A closing group that isn't printed last keeps its printed place. If it leaves the street or loses the mark, each loose entry is accepted where it stands by then.

Where those rules leave a choice:

- **A late float that can't move is never told to.** The others go round it, so that it ends up directly ahead too. If it would have to change sides with an immovable or accepted group, it stays where it stands with no card, and the flag names it if that's behind.
- The escorts that lead the closing group are those of its own that march directly ahead of it. Loose entries go ahead of them wherever that is, so if the closing group was sent behind another, they fall in between the two.
- A group that was sent behind a loose entry follows it there. A loose escort goes there too, and not to its float, and a loose float's printed escort keeps its printed place. If the closing group is itself an escort behind its float, loose entries fall in between the two. Each of those may raise a flag.
- Tapping a late entry in again counts as adding it. One whose sending is dropped, or that breaks down, is still accepted where it stands, even behind the closing group.
- A group loses the mark when another is marked too, or when it's deleted. “Copy the list” leaves the mark out.
- The flag has no button to mend it, since the cards have those.

## Jobs and runners

The groups that stay put divide the street into *gaps*, counting one at each end. Two moves *meet* if they use the same gap, or if exactly one of one move's gaps lies between the other's. Moves that meet, directly or through others, form one *job*.

- Jobs are listed in the order of their first moves, and may be done in any order. Any job's next move can be ticked off, and its last tick taken back. The street, and any new plan, follow exactly the ticked moves.
- A parade starts with “Runner 1”, and has 1 to 12 runners. A blank or repeated name is refused. Runners outlast reloads and “Clear the street”.
- Each job belongs whole to one runner. Giving it to another changes no other job, and ticking never changes the jobs or who has them.
- At first the page deals the jobs in unbroken lots, in the runners' order, so that the busiest has as few of the plan's moves as possible. Earlier runners take as many jobs as that allows.
- The first giving, or the first runner's sheet, fixes that sharing. From then on, a moving group is with the runner who last had it, by that sharing, a giving or a sheet, unless he's been removed. A job goes to the runner of its first group that has one, or else to the runner of the job before it, or else to the first runner.

Where those rules leave a choice:

- Undo takes back adding, renaming or removing a runner, and giving a job. A runner whose adding is undone counts as removed. The sharing stays fixed, though, and neither Undo nor Redo takes a job from a runner whose sheet has had it since, whatever is ticked off, unless it removes him.
- A sheet has each of its runner's jobs whole, with the ticked moves, unless those are all that the job has and were handed out to others. If Undo or Redo brings back another plan, a job is still the one that he was sent if it differs only by moves that are ticked off, or were then. One that gains other runners' moves goes by its first group, as any job does.
- “Bring it back” after “Clear the street” keeps the runners and their jobs as they are by then.
- Names that differ only in case, or in the spaces at their ends, are the same. A runner who's added under a removed one's name is someone else.
- If the job after the one that's given only had its runner from that one, it's given to that runner, so that it stays with him.

## Sheets that were handed out

A sheet is *handed out* when it's copied or printed, even as a draft. The page remembers that through reloads, Undo and “Clear the street”, and only a new parade starts afresh.

- Each runner's sheet is copied by itself. Printing gives a page to each runner who has moves or void slips, and hands those out.
- In each job, the moves that are left keep their numbers for as long as each matches an unticked slip on its own runner's last sheet, after the previous match. A match has the same group, neighbors, count and destination.
- From the first that doesn't match, the rest of the job is *new*. New moves take, in listed order, the lowest numbers that were never handed out or ticked off. A slip that's neither kept nor ticked off is *void*, as are all of a removed runner's unticked slips.
- Once any runner's sheet is out, every tab names each runner who has void slips or new moves, and which they are. His next sheet begins with his void slips, even if he has no move left or was removed, and handing it out ends his part of the notice.
- Until the marshal leaves the Runners tab or reloads, each copy or print of a runner's sheet names the void slips that his earlier ones in that time named, and any newer ones, once each and in order of number. For that long it can be copied again, even if he has no move left or was removed.
- A runner's sheet is also out of date when an unticked slip gives a changed number for its group, a neighbor or its destination. The notice then names him, and says that groups were renumbered. That alone voids no slip, and changes no move's number. It ends when he gets a fresh sheet, or no unticked slip of his has a changed number.
- Every tab also says when the announcer's order, cues or absences differ from the last list, or any group's number on it has changed.
- A notice ends if the plan returns to what was handed out. Ticking off, ordering a proposed move, renaming a runner, and mending a name or a note raise none.

Where those rules leave a choice:

- A slip that was ticked off stays so through “Clear the street”, since the runners have crossed it out. If its move has to be made again, that's a new move. Only unticking it or Undo takes the tick back, or “Bring it back” if it was made since the clearing.
- A new move that's ticked off before it's handed out uses up its number, so the next doesn't take it over. If it's undone or cleared away, and its number is handed out for another move, it comes back without one.
- Only the numbers that a slip gives count, even if it's void. One that says “at the head” or “at the tail” gives no neighbor's. On paper, an escort's slip gives its float's too. A deleted group isn't renumbered, and the flags on a printed page aren't slips.
- A void slip names its group as the sheet did, even if that has been renamed or deleted since.
- A printed sheet shows its jobs' ticked moves struck through, but leaves out any whose number was handed out to another runner.
- A parade that was saved before there were runners opens with its ticks, and Runner 1 holds its sheet.

## Limits

- **The page can't know of moves that are passed on by voice,** nor whether a copied message was sent. It counts a sheet as printed even if the print dialog is canceled. Its void slips are then only named again during that visit to the Runners tab.
- **A page from before there were runners can't read what this one saves,** and shows the sample. So reload every tab after an update, and don't roll back in the middle of a morning.
- **A page from before there was a closing group drops the mark** when it saves.
- **A page from before there were notices of renumbering keeps no group numbers,** and drops them when it saves. Its sheets are taken to have the program's numbers as this page finds them, except that each slip's own group has the one that it was called by.
- **The set that stays put isn't always the largest where escorts complicate it.** If a float or an escort is accepted, or a float that has escorts is blocked, another lineup can save a move or two, often by parting an escort from its float. Nor do loose entries have a say in which side of an accepted group the closing group marches on, though the other side may save a move.

## The rules, and what's proved

These are proved for every program, street and set of decisions, except where a line says “only tested”. The proofs cover what the page works out. That it always gets an answer without crashing is only tested, and so is putting that answer on the screen, on paper and in a copied message. Most of the claims are in [settle.stet](site/src/settle.stet), [parade.stet](site/src/parade.stet), [ledger.stet](site/src/ledger.stet) and [good_sheets.stet](site/src/good_sheets.stet).

**The moves**

- Following the moves in order gives exactly the settled lineup.
- Every group that's present is in the settled lineup once, and no other is. No group is lost or doubled along the way, and no move names a group that isn't there.
- An immovable float is never told to move, and nor is a group whose place was accepted.

**The jobs**

- The jobs can be worked on at the same time, each in its own order. Each slip's neighbors and count are then true when its turn comes, and the moves give exactly the settled lineup.
- Any job's next move can be ticked off and its last tick taken back, and no other. So ticking keeps a job's ticks in turn, which the rules about working through jobs and sheets rely on. That other events do too is only tested.
- Moves that meet are in one job. Each job belongs whole to one runner, who hasn't been removed. There are 1 to 12 runners.

**The printed order.** A late entry is *due* if it's neither accepted nor sent, and the closing group is on the street. An immovable float is *blocked* if another keeps it from its printed place. A group has an *excuse* if it's due, if it was accepted, sent or blocked, or if it escorts a float that was.

- The groups that have no excuse march in the printed order.
- As few floats as possible are blocked, and none that's accepted or due.
- If nothing is accepted, sent or due, and the immovable floats are the right way round, the settled lineup is exactly the program, less the absent groups.
- No fewer moves would reach the settled lineup, given the immovable and accepted groups.
- No other plan would restore the printed order in fewer moves, with the same groups accepted and blocked. That may not hold once a group is sent or due, or an escort's float has an excuse.

**The closing group**

- If any group but its own escorts is behind it in the settled lineup, there's one flag for exactly those groups.
- Due entries that can move march ahead of it, in the Program tab's order. Between them and it are only due entries, its own escorts, and groups that were sent or whose float was. That a late entry which turns up behind it starts out due, and not accepted, is only tested.
- Setting or removing the mark leaves every group where it stands by then.
- Unmarking it, marking another or taking it off the street leaves no late entry loose at that moment. That they're accepted where they stand, and that deleting it does the same, is only tested.

**The flags**

- Any two bands in a row in the settled lineup are flagged. So is any escort that has a group between it and its float, other than a fellow escort, and any escort whose float has come without it.
- No flag is false.
- A forecast comes from a trial plan in which the group stays, and names just the flags that this adds. The closing group's flag counts as added if another group would be behind it. That accepting really gives the trial plan, so that “Harmless to accept” comes true, is only tested.

**Partway through**

- The street is what the moves that are ticked off have made of it, and ticking changes nothing else: not the plan, the jobs or who has them.
- Ordering a proposed move, or reopening that order, leaves the plan and the ticks alone. That the page tells these two decisions from all others is only tested.
- A decision leaves every group where it stands by then. So does a breakdown, a change of a group's kind, or reordering the program.
- A printed group that arrives, or any that leaves, is deleted or is found elsewhere, changes only its own place on the street. The plan for the others may change.
- An open or accepted group's card offers “Order move” just if a trial plan with that order moves the group. No other card does, except to show that its move was ordered. That pressing it gives the trial plan is only tested.
- A decision about a group on the street is recorded, unless it would move an immovable float or send the group behind one that isn't there.

**The sheets**

- Each planned move has one slip, which goes to its job's runner and no other.
- A move counts as undecided just when it's still to be made and the marshal hasn't decided about its group.
- The announcer's list is the settled lineup, and the groups that have no cue on it are in the printed order. The absent groups are exactly the printed ones that aren't on the street.
- No cue is false. Counting only the printed groups that are present, a group is “Earlier than printed” or “Later than printed” if its place in the march is smaller or larger than in the program, and “Out of printed order” if it's the same.

**What was handed out.** These go by the page's record of the sheets, and of which slips were ticked off. It's only tested that each copying and printing is recorded, and that the record stays right through new plans, clearing, Undo and reloads.

- A number that was handed out never names a different move, and is never given to a second runner to make.
- Handing out a runner's sheet records just the moves that he has left. It changes no other runner's sheet, and no number's meaning.
- Once a runner's sheet is out, and while no runners' notice shows, each move that's left is on exactly one runner's last sheet, and those sheets have no other unticked slip.
- Runners who then each work down their unticked slips make exactly the settled lineup, whoever gets on faster.
- While no notice shows, the group numbers that were recorded for the last list and for every unticked slip are the page's, leaving aside a group that was deleted. That those are all the numbers in a sheet's words is only tested.
- Adding the void slips of earlier sheets to a runner's next one drops none and makes none up, and names each once, in order of number. That they're remembered through a visit to the Runners tab is only tested.

These too are only tested:

- **Where a group that has an excuse ends up.** That a sending is obeyed, that escorts follow their float, and which side of an accepted group the others fall in.
- That due entries go ahead of the leading escorts too, where an immovable one ends up, and that groups that were sent behind one follow it.
- That a parade with no mark gives every answer as before. Nothing is due in it, so the claims above say of it what they did, and the older tests' cases stand.
- Who has the mark after Undo, a reload or clearing, and the words of its flag.
- That blocking other floats wouldn't let more groups stay put, escorts aside.
- That adding a group or a late entry, or mending a name or a note, moves nobody. These are the two `tested claim`s.
- That a decision stands until something overtakes it, how ties are broken, and the other choices below.
- The moves that a forecast saves, what a float's card says, the remedies for flags, a slip's wording, and that no more groups get a cue than need one.
- That jobs are no larger than they have to be, and the order that they're listed in.
- Which runner gets which job, that a giving changes no other, that Undo and Redo leave a runner the jobs that he was sent, and which names are refused.
- Which moves keep their numbers, that new ones take the lowest, that no notice shows without cause, and the rest of the announcer's notice. A [slow model](site/src/sheets_model.tests) checks the sharing, the numbers, the void slips and both notices, and works the jobs as the sheets set them apart, in a random order.
- That a printed page leaves out a ticked move whose number is another runner's.
- That a new group never passes for one that was deleted, and that no form changes another parade.
- What an edit does to the program, reading a pasted one, saving, opening an older page's parade, undo, and bringing a parade back. The largest parade that's tested has 200 groups.

What's saved is checked each time that it's read. A parade is refused if it has a group twice, has a stranger on the street, or doesn't have 1 to 12 different runners. The page then says so, and shows the sample. A record of sheets that's damaged or contradicts itself is refused **without a warning**, and its numbers may then go to other moves.

The proofs are about the source, and not the JavaScript that's built from it. Stet 56's browser build gets `verdict == some(:accepted)` wrong, so the code uses `is` there. To catch another such fault, [random mornings](site/src/mornings.tests) are taken to the page. Each has its own program, and among them they have late entries, closing groups, sendings, ticks, breakdowns and edits.

- [One test](site/src/eventful_page.tests) opens 100 of them. It obeys the words on the slips, compares the outcome with the announcer's list, works out the flags from that list, and compares the page's plan with the rules' own.
- [Another](site/src/played_page.tests) plays 23 with the page's controls, and after each event compares what the browser saved with what the rules make of that event.
- [A third](site/src/held_sheets.tests) plays 6 with several runners, givings, Undo, clearing and reloads, and checks the page against every message that was copied.
- Two more play [4 visits to the Runners tab](site/src/void_slips.tests), reading the void slips off each copy and print, and [16 mornings that are undone and redone](site/src/undoing_jobs.tests) after the sheets went out.

## Where the brief is silent

- Each line of a pasted program is read by itself, as typed with semicolons or as a spreadsheet's row. So a row whose name has a semicolon needs a kind or a note too. A name or a note may run over several lines only in a spreadsheet's row of up to three columns, and “Copy the list” puts it on one.
- A move takes one group out of line and puts it directly behind another, or at the head. The rest close up, so an immovable float may roll along but never passes anyone.
- A group that isn't tapped in is absent. A late entry has no number, and starts out accepted where it stands, unless that's behind the closing group.
- A sending is dropped if the group that it names leaves, or if the float that was sent breaks down. A late entry is then accepted where it stands, and any other group is planned back to its printed place.
- Of two groups that are sent to the same place, the later gets it. If sendings go round in a circle, the oldest gives way.
- An undecided difference is planned as a correction. The two sheets say so, and a copied message is marked as a draft.
- A card offers “Order move” only if its group would then have a move of its own. “Reopen” is always there for an accepted group, and may give the move to another.
- If two sets that could stay are equally large, walkers move before bands, and bands before floats.
- If immovable floats are the wrong way round, the printed order can't be had. As few as possible give up their places, and the order is announced as it is. They're chosen so that the most groups can stay put, not counting the escorts of immovable floats.
- When a float gives up its printed place or is sent elsewhere, its escorts go with it, unless they have places of their own.
- An immovable float has a card if accepting it saves a move. It's called out of place only if a printed group stands on the other side of it than printed. Otherwise the card says what accepting would change, and who then needn't move.
- A flag warns and doesn't forbid. It's raised whatever the cause, even an absence or the program itself. It's on the page, the printed list and each printed page that has moves, and not in a copied message.
- Ticking off moves never changes the plan, and nor does mending a name or a note. A new decision or fact may, even for groups that it isn't about. The plan then starts from where the groups stand by then, and the page says which sheet to hand out again. If moves were made while a float was blocked, the new plan takes its place as accepted.
- A form for a group, a runner or a sending closes unsaved when another parade replaces its own, as another tab may make it. If its tab hasn't heard of that yet, saving it changes nothing.
- The parade as it was before the latest “Clear the street” or “New parade…” is kept, through reloads too. The Program and Lineup tabs offer to bring it back, and so does every tab while the street is empty. Bringing it back keeps the one that it replaces in turn, unless that's only the cleared street. Undo also puts back what was kept before.
- “Bring it back” drops the ticks and marks that were made since the clearing. A move that was ticked off in that time is then to be made again.
- Changing a float's kind makes its escorts walking groups, and changing it back doesn't restore them.

## The code

In site/src, the rules are `moves`, `staying`, `plan`, `program`, `flags`, `rulings`, `blocking`, `placing`, `closing`, `settle`, `jobs`, `crew` and `parade`. `printed_order` has the definitions that their claims use, `interleaving` says why jobs don't disturb each other, and proofs/ has the lemmas. From the rules, `differences`, `remedies`, `slips` and `announcements` work out what to show, `sharing` says who has each job, `ledger` compares all that with what was handed out and makes each runner's `lots`, and `program_text` reads a pasted list. `desk` has the state, and `sample` the first parade. The other files are views.

The page uses Stet's look, icons, tabs, dialogs, menus, toasts, tooltips, shortcuts, sortable lists and undo. It leaves out extra/data_table, since each list here has one right order, and sorting or filtering it would mislead. It leaves out the combobox, since a phone's own picker suits choosing a place in a line.
