# Notes

## Open questions

Each says what the app does today.

- **Should a second raise of a finished day's plan also stop the line?** It does, if the kits from the first are reckoned packed by then. Say that all 901 are counted, and the plan is raised to 910 at 14:50 and to 1,000 at 15:30. The last 90 then begin at 15:30. The alternative is to treat it as any day whose kits aren't all counted, but they would then be reckoned packed by 15:23, before they were added.

## Rules that always hold

### Who may see and do what

| Person | Sees | May |
|-|-|-|
| A visitor | The sign-in form | Create an account, which makes them a volunteer |
| A volunteer | No day, and no sign that one exists | Wait to be made a captain |
| A table's captain | The days on which they captain a table | Enter that table's headcount, offer its first or last step or its volunteers, take an offer back, and accept or decline one that's made to it. Record how many kits are packed |
| A coordinator | Every day, and everyone's email address | Plan, edit and delete days, their steps and their tables. Choose captains, enter any headcount, apply the best seating, record how many kits are packed, and invite or disable volunteers |
| An admin | The same | The same, and give out roles |

### The line

- Every step belongs to exactly one table.
- The steps never change order.
- "Even out the work" never makes the tables less even.
- In a new day's list, a step has just the seconds after its line's last comma or tab, or the line is refused.
- A step moves only when the receiving captain accepts an offer that's still current. No one change replaces a step with another, which would be a move in disguise.
- An offer of a step is current while it stands on the terms on which it was made. It lapses for good when the step is edited or is no longer at that end of its table, when the offering table's work or headcount changes, when either table's captain changes, or when the two stop being neighbors. The receiving table's own work and headcount may change, since its captain sees those when they answer.
- Only the receiving captain can decline an offer, and only its maker can take it back. An offer that has ended never comes back.
- An offer is made on the terms that its captain saw, or not at all.
- A new step goes just before the one that its coordinator chose, or just after the one that they saw at the table's end.
- Only a table's captain can offer its steps, only its first or last, and only to the table next to that end.
- No offer is made to a captain who is disabled. They stay their table's captain, and offers that were already open stay as they are.
- Only a table's captain or a coordinator can change its headcount, except that another captain can accept the volunteers that its captain has offered them.
- Only a coordinator can plan or delete a day, or change its details, its list of steps, its tables or their captains.
- Only a coordinator can set, move or remove a break.
- A day that's over can't be changed, though it can be deleted.
- A day's history is never rewritten.

### Moving volunteers

- Moving volunteers never changes their total, and needs their captain's or a coordinator's say.
- The headcounts shown as needed would finish in time if they were entered now, and one fewer at any table wouldn't.
- No seating of the same people, with up to 500 at a table and no step moved, is faster than the one shown.
- Only a coordinator can apply the seating. It changes all the headcounts together, or none if the tables, their work or their headcounts are no longer as shown.
- Only a table's captain can offer its volunteers, one or more, to any other table that has a captain. The rules above on declining, taking back, terms that were seen and disabled captains hold for these offers too.
- Only the receiving captain can accept volunteers. That changes both headcounts together, and is refused if their table would have over 500.
- A table has at most one such offer open to each other table, and together they don't exceed its headcount.
- Such an offer lapses for good when either captain changes, either table is removed, or the sending table's work or headcount changes, except through the acceptance of another offer of that table's volunteers. The captain who holds it then has to look again before accepting.

### The count of kits

- A count is never above the number planned, or from before the start. An edit of the day's details that would make it so is refused.
- A count is for a time that has come in the day's zone, or if it has none, somewhere in the world.
- While every kit is counted, the day shows as finished at that count's time, whatever happens to the line.
- While the count that finished a day stands, no kit that's added is reckoned packed before it was added, on a day that has a zone.
- No edit of a day or its line changes or clears its count. A day that has a count can't be moved to another date or time zone.

### The forecast

- The line's pace comes from the table with the most seconds of work per volunteer.
- Nothing is predicted while a table has steps and nobody to do them, even if the line stopped after its predicted finish. The same finish comes back if it runs again.
- A break delays the finish just as stopping the line for those minutes does.
- Changing the line never changes how many kits are reckoned to have been packed before that minute, on a day that has a zone.
- The finish that's promised for a move is the one that we get by making it in that minute.
- No single handover or extra volunteer would speed up the line more than what's recommended first.

## Other rules that a user would notice

- A change to the line counts from the beginning of the minute in which it's made, or from the start if that's later. Moving the start leaves each change at its own time. A new date or zone starts afresh, so that the line as it then is counts from the start.
- The forecast goes on from the count, or else from the first kit, through each stretch of time at the pace that the line had then. The line is stopped during the break, and while a table has steps and nobody to do them. Time that's both is only lost once. The first kit is done as long after the line first runs as its steps then take together, even if that falls in a stop. The kits after it do wait.
- When the plan is raised on a day whose kits are all counted, the line has stood still from that count until the beginning of the minute of the edit. It then goes on as after any stop, and every finish, the needs and the kits reckoned allow for that. A further raise carries straight on, unless the kits that were planned until then are reckoned packed by its minute. The line has then stood still from the last of them.
- That holds while the count stands, which it still does if the same number and time are entered again. Once it's replaced or cleared, the forecast takes no account of when the plan was raised. Nor does it on a day with no zone, or for a raise that an earlier release saved.
- Parts of a kit carry over exactly. The finish is rounded up to the minute.
- A day may have one break, which is one of its details and is copied by "Plan another like it". It has to begin after the start, and end after it begins and before "Finish by". Details that don't fit that are refused, and so is one time without the other.
- Every finish, the needs and the kits reckoned allow for the break as it now stands, whether it's still to come or has passed. A day that's done by the time it begins isn't delayed. Changing it makes no offer lapse.
- A table that's emptied during the break takes the forecast away, as at any other time. The break itself never does.
- Like a change to the line, each of the break's times counts from the beginning of its minute. If a change of the clocks puts its beginning after its end, no time is lost.
- Everyone who sees a day sees its break beside its hours, and in "How the finish is worked out".
- A day with no zone takes its line to have been as it is now since the count, or else since the start.
- Advice, offers, the best seating and the way to the fastest line show the finish that would follow if they were carried out now. An open screen keeps those and the needs up to the minute.
- Everyone who sees a day sees its needs and its best seating, even with no forecast, until every kit is counted or reckoned packed, or the day is over. No kit is reckoned packed on a day with no zone.
- A table with no steps needs nobody, and anyone at it counts among those we have. If 500 at each table wouldn't finish in time, the screen says that we can't.
- Seatings are compared by their pace. Of those that are equally fast, the one shown moves the fewest people. Each is taken in turn from the table that's then left with the least work per volunteer, or the earliest if they tie. The tables that give are matched with those that gain in the order of the line.
- The advice at the top leads with the seating if it gets a stopped line running, or speeds up the line at least as much as any single handover or extra volunteer. The other advice follows it.
- Where a move makes the pace faster and leaves the finish in the same minute, the advice at the top says that the finishing time stays the same, and never that it's too late.
- A seating is no longer as shown once a table has been added, removed or renamed, or has different work or a different headcount. A new captain makes no difference. When it's applied, each captain whose headcount changes is told, and the history has the moves.
- Applying a seating and accepting volunteers count from their minute, and make offers lapse, like any other change of headcount.
- Volunteers may be offered to a table that has no room for them yet. The offer then says so, in place of a finish.
- When the clocks change, a time that they repeat means the first, and one that they skip moves forward. The finish, the needs, and how much sooner a move makes it, allow for the change. The time to spare, or late, is the time that really passes between the finish and "Finish by".
- Of a handover and an extra volunteer that reach the same pace, the handover is recommended. If tables are tied for slowest and no move changes the pace, the advice is a move that leaves fewer of them tied.
- A line is called balanced when no other split of its steps is faster with the same headcounts. The way there has the fewest handovers, and may leave a table with no steps.
- A step can only be offered to a table that has a captain. It may be offered to one that has no volunteers, with a warning if that would stop a line that's running.
- A table whose captain is disabled is marked for everyone who sees the day, and nobody gets a button to offer it a step or volunteers.
- A day's times are on the clock of its time zone. A new day begins with the zone of the coordinator's device, even if it's planned like another.
- A day that an earlier release saved has no zone, and its screen asks a coordinator to choose one. Its other details can be edited meanwhile. If it has a count, that has to be cleared first.
- Whatever its zone, a day is only over once its date has ended everywhere, which is at noon UTC on the next date.
- A day finishes by a time on the same date as it starts. It has 1 to 100 steps of 1 to 3,600 whole seconds, up to 30 tables with different names, up to 500 volunteers at a table, and up to 1,000,000 kits.
- A line of the list that doesn't fit README.md's rule is refused, with its number and an example. So is one that ends in a tab, and one whose seconds could be the end of a longer number or time: "Tape, 1,200", "Box 2,20", "Note, 1 minute, 30 seconds", "Cure for 5 min, 20 s", or two columns of numbers. "Box 2, 20" and "Cure for 5 min, 20" are taken. A comma just before the last tab is left out of the name.
- "Even out the work" leaves the busiest table with as little work as it can, then the next busiest, and so on. Tables that are already that even stay as they are. "One table more" and "One table fewer" split the steps by the same measure.
- The way to the fastest line may pass a step over a table that has nobody at it. The line then has no forecast or advice until that step is passed on.
- A table's sign sends the kit to the next table that has steps.
- A coordinator chooses the first split, and can't move a step after that. They can add, correct or remove steps, even once there are captains, so that the list can be mended. In two such changes they can move or reorder a step with no captain's say, and the day's history shows both.
- One person may captain several tables, and a coordinator may be a captain. They still offer and accept each step.
- A table may give away its only step. Kits then pass straight over it, and it can be offered steps again. A table can only be removed once it has no steps.
- A day that an earlier release left with a count above the plan or before the start keeps that count, and the forecast from it, until someone mends the count or the details. It can show as finished before it starts, and no edit of its details is taken unless it mends that.
- An invitation can't be withdrawn from someone who captains a table on a coming day.
- A day's history has no limit, and is held in memory until the day is deleted. Its screen has the latest 100 events.
