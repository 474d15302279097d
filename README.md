# Parade Lineup Put Right

This page is for the marshal of a Cologne carnival parade whose groups have queued up in the wrong order. He taps in the order that he finds on the street, and the page compares it with the printed program. It finds the most groups that can stay put, and proposes moves for the rest. He accepts each difference or orders its move. The page then writes instructions for his runners, who fetch the groups, and a revised list for the announcer.

It runs in the browser with no server, fits a phone, and keeps its work on the device. It's written in Stet, whose pages are experimental.

## Running it

Run `stet run`, which needs Node 22.15 or later, and open the address that it prints. The page opens on a made-up sample, and its five tabs are the morning's work. This example goes through them all.

1. On the **Program** tab, press “New parade…”. Leave the name blank, so that it's called “Our parade”. Paste these lines as its groups, and press “Start”.

   ```text
   Tuba; band
   Clowns
   Drums; band
   Ship; immovable float
   ```

2. On the **Lineup** tab, tap the groups as you would pass them on the street: Nos. 1, 3, 4 and 2. Press “See the differences”.

3. The **Decide** tab says that 3 of 4 groups can stay put. The Clowns' card warns that accepting them where they stand puts Tuba and Drums back to back. Press “Order all undecided moves”, and then “On to the runners”.

4. On the **Runners** tab, press “Copy as a message” beside Runner 1. This is what you can now send him:

   ```text
   Our parade: moves for Runner 1
   Jobs may be done in any order. Within a job, keep to the order.

   ——— A job of 1 move ———

   Move 1: No. 2 Clowns
   Find them at the tail of the parade.
   Take them forward past 2 groups, to directly behind No. 1 Tuba.
   ```

   When he reports back, tick “Done”, and press “On to the announcer”.

5. On the **Announcer** tab, press “Copy as a message”. The parade is as printed again, so the list has no change to announce:

   ```text
   Our parade: order of march

   No. 1 Tuba
   No. 2 Clowns
   No. 3 Drums
   No. 4 Ship
   ```

[A test](site/src/readme_example.tests) follows these steps.

## What's proved, and what's only tested

Stet's prover shows that these hold for every program, street and set of decisions:

- Following the moves in order gives exactly the lineup that was settled on, with every group that's present in it once.
- A float that can't move is never told to, and nor is a group whose place was accepted.
- Groups march in the printed order unless they have one of a few stated reasons not to.
- The page warns whenever two bands would march in a row, or a float would be parted from its escorts, and no such warning is false.
- Runners can work at the same time. Once they have their instructions, and while the page doesn't call those out of date, following them gives the settled lineup, whoever gets on faster. This goes by the page's record of what was handed out and ticked off, and keeping that record right is only tested.

The rules below give the exact terms. Each one that's proved is marked **Proved**, and all the others are only tested.

The proofs cover what the page works out. That it always gets an answer without crashing is only tested, and so is putting that answer on the screen, on paper and in a copied message. The proofs are also about the source, and not the JavaScript that's built from it, so the tests play random mornings on the page itself.

To run the proofs and the tests, use `stet prove --thorough` and then `stet test --thorough --scripts`, which needs Chromium.

## The rules

### 1. The program

The *program* is the printed order, which gives each group its number. A group is a walking group, a band, a float, or an *escort* that belongs beside one float. A float that can't move out of line is *immovable*. A group may have a note for the announcer to read.

- Each line of a pasted program is read by itself, as typed with semicolons or as a spreadsheet's row. So a row whose name has a semicolon needs a kind or a note too.
- A name or a note may run over several lines only in a spreadsheet's row of up to three columns, and “Copy the list” puts it on one.
- Changing a float's kind makes its escorts walking groups, with no warning, and changing it back doesn't restore them.
- A new group never passes for one that was deleted.

The *closing group* is the one that's marked with “It closes the parade” on its form. Only a printed group can have that mark, and the Program tab shows it.

- No group has the mark at first. A group loses it when it's unmarked or deleted, or when another is marked.
- The mark can be undone, and outlasts reloads and “Clear the street”. “Copy the list” leaves it out, without saying so.

### 2. The lineup

The *street* is the order in which the groups stand now. A printed group that isn't tapped in is *absent*. A *late entry* is a group that turns up without being in the printed program, and it has no number. A float *breaks down* when it's marked as immovable during the morning.

- **Proved.** A printed group that arrives, or any group that leaves, is deleted or is found elsewhere, changes only its own place on the street. The moves that are proposed for the others may change.
- Adding a group or a late entry moves nobody else.

### 3. Deciding

A *move* takes one group out of line, and puts it directly behind another or at the head. The rest close up, so an immovable float may roll along but never passes anyone. The *settled lineup* is the order in which the parade will march, and the *plan* is the moves that lead to it.

A group that's out of place has a *card*, and is *open* until the marshal decides about it. He can *accept* it where it stands, or *order* the move that's proposed. He can also *send* a group to a place that he chooses, and *reopen* any of these decisions. An open difference is planned as if its move were ordered.

#### The plan

- **Proved.** Following the moves in order gives exactly the settled lineup. Every group that's present is in it once, and no other is. No group is lost or doubled along the way, and no move names a group that isn't there.
- **Proved.** An immovable float is never told to move, and nor is a group whose place was accepted.
- **Proved.** No fewer moves would reach the settled lineup, given the immovable and accepted groups.
- If two sets that could stay put are equally large, walkers move before bands, and bands before floats.

#### Decisions

- **Proved.** A decision about a group on the street is recorded, unless it would move an immovable float or send the group behind one that isn't there.
- A decision stands until a later decision or fact overtakes it.
- A sending is obeyed unless later ones contradict it. Of two groups that are sent to the same place, the later gets it. If sendings go round in a circle, the oldest gives way.
- A sending is dropped if the group that it names leaves, or if the float that was sent breaks down. A late entry is then accepted where it stands, even behind the closing group, and any other group is planned back to its printed place.

#### Late entries and the closing group

A late entry is *loose* if it's neither accepted nor sent. A loose entry is *due* ahead of the closing group while that group is on the street. The escorts that *lead* the closing group are those of its own that march directly ahead of it.

- A late entry starts out accepted where it stands when it's added, tapped in again or dragged along the street. But if it would march behind the closing group and isn't that group's escort, it starts out loose.
- Due entries go directly ahead of the closing group and the escorts that lead it, wherever those march, and keep the Program tab's order. So if the closing group was sent behind another, or is an escort behind its float, they fall in between the two. Their moves are like any others.
- **Proved.** Those that can move do march ahead of the closing group in that order. Between them and it are only due entries, its own escorts, and groups that were sent or whose float was.
- The others go round a due entry that's immovable, so that it ends up directly ahead too. If it would have to change sides with an immovable or accepted group, it stays where it stands, with no card.
- A group that was sent behind a due entry follows it. A due escort goes ahead of the closing group and not to its float, and a due float's printed escort keeps its printed place.
- A closing group that isn't printed last keeps its printed place. A group can still be accepted behind it or sent there, and decisions from before the marking stand.
- A late entry that breaks down is accepted where it stands, even behind the closing group. Letting it move again doesn't reopen that.
- **Proved.** Unmarking the closing group, marking another or taking it off the street leaves no late entry loose at that moment. That each is accepted where it stands by then, and that deleting the closing group does the same, is only tested.

#### The printed order

If immovable floats are the wrong way round, the printed order can't be had. A float that has to give up its printed place for that reason is *blocked*, and the order is announced as it is. A group has an *excuse* if it's due, if it was accepted, sent or blocked, or if it escorts a float that was.

- **Proved.** The groups that have no excuse march in the printed order. So if nothing is accepted, sent or due, and the immovable floats are the right way round, the settled lineup is exactly the program, less the absent groups.
- **Proved.** As few floats as possible are blocked, and none that's accepted or due.
- Those floats are chosen so that the most groups can stay put, not counting the escorts of immovable floats.
- When a float gives up its printed place or is sent elsewhere, its escorts go with it, unless they have places of their own.
- A group that moves falls in on the side of an accepted group where it does least harm, by keeping bands apart and floats with their escorts.
- **Proved.** No other plan would restore the printed order in fewer moves, with the same groups accepted and blocked. That may not hold once a group is sent or due, or an escort's float has an excuse.

#### Flags

A *flag* warns of a fault in the settled lineup, and forbids nothing. It's raised whatever the cause, even an absence, the program itself or one of the rules above.

- **Proved.** Any two bands in a row are flagged. So is any escort that has a group between it and its float, other than a fellow escort, and any escort whose float has come without it.
- **Proved.** If any group but its own escorts marches behind the closing group, there's one flag for exactly those groups.
- **Proved.** No flag is false.
- The closing group's flag names up to three groups, and counts them if there are more. It has no button to mend it, since the cards have those. Another flag has one if the page finds a decision that clears it and raises no other.
- Flags are on the page, on the announcer's printed list and on each runner's printout that has moves. They aren't in a copied message.

#### Cards

A card's *forecast* says what accepting the group would do, and how many moves that would save. It comes from a *trial plan*, which is the plan as it would be after that decision.

- **Proved.** The group stays put in its forecast's trial plan, and the forecast names just the flags that this adds. The closing group's flag counts as added if another group would be behind it.
- **Proved.** An open or accepted group's card offers “Order move” just if a trial plan with that order moves the group. No other card does, except to show that its move was ordered.
- Pressing “Accept” or “Order move” really gives that trial plan, so “Harmless to accept” comes true.
- “Reopen” is always there for an accepted group, and may give the move to another.
- An immovable float has a card if accepting it saves a move. It's called out of place only if a printed group stands on the other side of it than printed. Otherwise the card says what accepting would change, and who then needn't move.

### 4. The runners

The groups that stay put divide the street into *gaps*, counting one at each end. Two moves *meet* if they use the same gap, or if exactly one of one move's gaps lies between the other's. Moves that meet, directly or through others, form one *job*.

A *slip* is the instruction for one move. It names the group, its neighbors, how many groups it passes and where it goes. A runner's *sheet* has the slips of his jobs, and is *handed out* when it's copied or printed. The marshal *ticks off* each move once it's made.

#### Jobs and ticks

- **Proved.** Moves that meet are in one job. That jobs are no larger than they have to be, and are listed in the order of their first moves, is only tested.
- **Proved.** The jobs can be worked on at the same time or in any order, as long as each keeps its own. Each slip's neighbors and count are then true when its turn comes, and the moves give exactly the settled lineup.
- **Proved.** Any job's next move can be ticked off and its last tick taken back, and no other. So ticking keeps a job's ticks in turn, which the rules about working through jobs and sheets rely on. That other events do too is only tested.
- **Proved.** The street is what the ticked moves have made of it, and ticking changes nothing else: not the plan, the jobs or who has them.

#### A change partway through

- A new decision or fact may change the plan, even for groups that it isn't about. The new plan starts from where the groups stand by then. If moves were made while a float was blocked, it takes that float's place as accepted.
- **Proved.** A decision leaves every group where it stands by then. So does a breakdown, a change of a group's kind, reordering the program, and setting or removing the closing group's mark.
- **Proved.** Ordering a proposed move, or reopening that order, leaves the plan and the ticks alone. That the page tells these two decisions from all others is only tested.
- Mending a name or a note moves nobody, and never changes the plan.

#### Who has each job

The *sharing* says which runner has each job. A *giving* is the marshal's choice of another runner for one job.

- **Proved.** There are 1 to 12 runners. Each job belongs whole to one, who hasn't been removed. Each planned move has one slip, which goes to its job's runner and no other.
- A parade starts with “Runner 1”, and its runners outlast reloads and “Clear the street”.
- A blank or repeated name is refused. Names that differ only in case, or in the spaces at their ends, are the same. A runner who's added under a removed one's name is someone else.
- At first the page deals the jobs in unbroken lots, in the runners' order, so that the busiest has as few of the plan's moves as possible. Earlier runners take as many jobs as that allows.
- The first giving, or the first sheet that's handed out, fixes that sharing. From then on, a moving group is with the runner who last had it, by that sharing, a giving or a sheet, unless he's been removed. A job goes to the runner of its first group that has one, or else to the runner of the job before it, or else to the first runner.
- A giving changes no other job. If the next job only had its runner from the one that's given, it's given to that runner, so that it stays with him.

#### Handing out the sheets

- Each runner's sheet is copied by itself. Printing gives a page to each runner who has moves to make or slips to call off, and hands those out.
- A sheet has each of its runner's jobs whole, with the ticked moves, unless those are all that the job has and were handed out to others. On paper the ticked moves are struck through, and any whose number was handed out to another runner is left out.
- While any move is undecided, the sheets and the announcer's list say so, and a copied message is marked as a draft. A draft counts as handed out.
- **Proved.** A move counts as undecided just when it's still to be made and the marshal hasn't decided about its group.
- **Proved.** Handing out a runner's sheet records just the moves that he has left. It changes no other runner's sheet, and no number's meaning.
- Each copying and printing is recorded. That record and the record of ticked slips stay right through new plans, reloads, Undo and “Clear the street”, and only a new parade starts afresh. This is only tested, and the proofs about sheets go by those records.

#### The moves' numbers

A move *matches* a slip if it has the same group, neighbors, count and destination. In each job, the moves that are left keep their numbers for as long as each matches an unticked slip on its own runner's last sheet, after the previous match. From the first that doesn't, the rest of the job is *new*. A slip that's neither kept nor ticked off is *void*, as are all of a removed runner's unticked slips.

- **Proved.** A number that was handed out never names a different move, and is never given to a second runner to make.
- New moves take, in listed order, the lowest numbers that were never handed out or ticked off. So a new move that's ticked off before it's handed out uses up its number. If it's undone or cleared away, and its number is handed out for another move, it comes back without one.
- A slip that was ticked off stays so through “Clear the street”, since the runners have crossed it out. If its move has to be made again, that's a new move. Only unticking it or Undo takes the tick back, or “Bring it back” if it was made since the clearing.

#### When a sheet is out of date

Once any runner's sheet is out, a *notice* on every tab names each runner who has void slips or new moves, and which they are. It also names a runner whose unticked slips give a group's number that has changed, and says that groups were renumbered.

- A runner's part of the notice ends when he gets a fresh sheet, or when its cause goes, as it does if the plan returns to what was handed out. Ticking off, ordering a proposed move, renaming a runner, and mending a name or a note raise no notice.
- His next sheet begins with his void slips, even if he has no move left or was removed. A void slip names its group as the sheet did, even if that has been renamed or deleted since.
- Until the marshal leaves the Runners tab or reloads, that sheet can be copied again, and each copy or print repeats the void slips that his earlier ones in that time named.
- **Proved.** Adding those void slips to any newer ones drops none and makes none up, and names each once, in order of number.
- Renumbering alone voids no slip, and changes no move's number. Only the numbers that a slip gives count, even if it's void: its group's, its neighbors' and its destination's. One that says “at the head” or “at the tail” gives no neighbor's, and on paper an escort's slip gives its float's too. A deleted group isn't renumbered, and the flags on a printed page aren't slips.
- **Proved.** Once a sheet is out, and while no runners' notice shows, each move that's left is on exactly one runner's last sheet, and those sheets have no other unticked slip. Runners who then each work down their unticked slips make exactly the settled lineup, whoever gets on faster.
- **Proved.** While no runners' notice shows, the group numbers that were recorded for every unticked slip are the page's, leaving aside a group that was deleted. That those are all the numbers in a sheet's words is only tested.

### 5. The announcer

A *cue* on the announcer's list says how a group's place differs from the program. The list is handed out by copying or printing it, as a sheet is.

- **Proved.** The list is the settled lineup, and the groups that have no cue are in the printed order. The absent groups are exactly the printed ones that aren't on the street.
- **Proved.** No cue is false. Counting only the printed groups that are present, a group is “Earlier than printed” or “Later than printed” if its place in the march is smaller or larger than in the program, and “Out of printed order” if it's the same.
- No more groups get a cue than need one.
- A second notice on every tab says when the order, the cues or the absences differ from the last list, or any group's number on it has changed. It ends when the list is handed out again, or is right again.
- **Proved.** While that notice doesn't show, the group numbers that were recorded for the last list are the page's.

### At any time

#### Undo and Redo

- Undo takes back the marshal's changes, including adding, renaming or removing a runner, and giving a job. A runner whose adding is undone counts as removed, and a sharing that was fixed stays fixed.
- Neither Undo nor Redo takes a job from a runner whose sheet has had it since, whatever is ticked off, unless it removes him.
- If they bring back another plan, a job is still the one that he was sent if it differs only by moves that are ticked off, or were then. One that gains other runners' moves goes by its first group, as any job does.

#### Bringing a parade back

- The parade as it was before the latest “Clear the street” or “New parade…” is kept, through reloads too. Earlier ones aren't. The Program and Lineup tabs offer to bring it back, and so does every tab while the street is empty.
- “Bring it back” keeps the parade that it replaces in turn, unless that's only the cleared street. Undo also puts back what was kept before.
- After “Clear the street”, it keeps the runners and their jobs as they are by then. It drops the ticks and the marks that were made since the clearing, with no warning, so a move that was ticked off in that time is to be made again.

#### Saving, and other browser tabs

- The page saves each change, and all of a browser's tabs share one parade.
- A form for a group, a runner or a sending closes unsaved when another parade replaces its own, as another browser tab may make it. If its tab hasn't heard of that yet, saving it changes nothing.
- What's saved is checked each time that it's read. A parade is refused if it has a group twice, has a stranger on the street, or doesn't have 1 to 12 different runners. The page then says so, and shows the sample.
- A parade that was saved before there were runners opens with its ticks, and Runner 1 holds its sheet.

## Limits

**On the morning**

- The page can't know of moves that are passed on by voice, nor whether a copied message was sent. It counts a sheet as printed even if the print dialog is canceled, and its void slips are then only named again during that visit to the Runners tab.
- A printed sheet that runs over has no runner's name on its second page. Every sheet that has moves repeats all the flags, so even a short one can run over.
- Large parades are slow. The tests go up to 200 groups. With 300 on a desktop machine, a tap took from half a second to two seconds, and up to four when there were 86 flags.

**In the planning**

- The set that stays put isn't always the largest where escorts complicate it. If a float or an escort is accepted, or a float that has escorts is blocked, another lineup can save a move or two, often by parting an escort from its float.
- Due entries have no say in which side of an accepted group the closing group marches on, though the other side may save a move.
- The closing group may be moved between two bands to part them, though that leaves one of them behind it. The forecast warns of that.
- If two due entries are immovable and stand the other way round from the Program tab, the closing group may be taken between them and not behind both. The one that's left behind it is flagged.

**In what's saved**

- A record of sheets that's damaged or contradicts itself is refused **without a warning**, and its numbers may then go to other moves.
- If a browser tab never hears of another's work, its Undo erases that work. Chromium tells a frozen tab when it wakes, and no other browser has been tried.
- A page from before there were runners can't read what this one saves, and shows the sample. So reload every browser tab after an update, and don't roll back in the middle of a morning.
- A page from before there was a closing group drops the mark when it saves.
- A page from before there were notices of renumbering keeps no group numbers, and drops them when it saves. Its sheets are taken to have the program's numbers as this page finds them, except that each slip's own group has the one that it was called by.

## The code

The code is in site/src, and most files have their tests beside them.

| To find | Read |
|-|-|
| The program, and reading a pasted one | `program`, `program_text`, and `sample` for the first parade |
| How the plan is made | `settle`, which uses `rulings`, `blocking`, `placing`, `closing`, `staying`, `plan`, `moves` and `flags` |
| One morning, and the changes to it | `parade`, with its parts `edits` and `ticks` |
| What the tabs show and copy | `differences`, `remedies`, `slips`, `announcements` and `messages` |
| The jobs, and who has each | `jobs`, `crew` and `sharing` |
| What was handed out | `ledger` records it. From that, `numbering` numbers the moves, `lots` gathers each runner's, and `outdated` decides the notices |
| The page's state | `desk` has the actions and Undo, and `drawer` what's saved. older/ reads what older pages saved |
| The proofs | Claims stand in the functions that they're about. `printed_order` and `late_entries` define their terms, `interleaving`, `good_jobs` and `good_sheets` say why runners don't disturb each other, and proofs/ has the lemmas |

The other .stet files are views. They use Stet's look, icons, tabs, dialogs, menus, toasts, tooltips, shortcuts, sortable lists and undo. They leave out extra/data_table, since each list here has one right order, and sorting or filtering it would mislead. They leave out the combobox, since a phone's own picker suits choosing a place in a line.

Stet 56's browser build gets `verdict == some(:accepted)` wrong, so the code uses `is` there. To catch another such fault, [random mornings](site/src/mornings.tests) are taken to the page. Each has its own program, and among them they have late entries, closing groups, sendings, ticks, breakdowns and edits.

- [One test](site/src/eventful_page.tests) opens 100 of them. It obeys the words on the slips, compares the outcome with the announcer's list, works out the flags from that list, and compares the page's plan with the rules' own.
- [Another](site/src/played_page.tests) plays 23 with the page's controls, and after each event compares what the browser saved with what the rules make of that event.
- [A third](site/src/held_sheets.tests) plays 6 with several runners, givings, Undo, clearing and reloads, and checks the page against every message that was copied.
- Two more play [4 visits to the Runners tab](site/src/void_slips.tests), reading the void slips off each copy and print, and [16 mornings that are undone and redone](site/src/undoing_jobs.tests) after the sheets went out.

Away from the page, a [slow model](site/src/sheets_model.tests) checks the sharing, the numbers, the void slips and both notices, and works the jobs in a random order. The page's tests share the helpers in page_helpers.tests, page_events.tests and page_checks.tests, and [old_saves.tests](site/src/old_saves.tests) opens what older pages saved.
