# Notes

## Rules that always hold

### Who may see and do what

Nobody may do more than their row says.

| Person | Sees | May |
|-|-|-|
| A visitor | The sign-in form | Create an account, which makes them a volunteer |
| A volunteer | No day, and no sign that one exists | Wait to be made a captain |
| A table's captain | The days on which they captain a table | Enter that table's headcount, offer its steps or its volunteers, take an offer back, and accept or decline one that's made to it. Record how many kits are packed |
| A coordinator | Every day, and everyone's email address | Plan and delete days, and change their details, breaks, steps and tables. Choose captains, enter any headcount, apply the best seating, record how many kits are packed, and invite or disable volunteers |
| An admin | The same | The same, and give out roles |

### The line

- Every step belongs to exactly one table, and the steps never change order.
- A step moves only when the receiving captain accepts an offer that's still current. No one change replaces a step with another, which would be a move in disguise.
- In a new day's list, a step has just the seconds after its line's last comma or tab, or the line is refused.
- "Even out the work" never makes the tables less even.
- A new step goes just before the one that its coordinator chose, or just after the one that they saw at the table's end.
- A day that's over can't be changed, though it can be deleted. Its history is never rewritten.

### Offers, of a step or of volunteers

- Only a table's captain can make its offers, and only on the terms that they saw. They can offer its first or last step to the table next to that end, and one or more of its volunteers to any other table.
- An offer is only made to a table that has a captain who isn't disabled. A captain who is disabled keeps their table, and offers that were already open stay as they are.
- Only the receiving captain can accept or decline an offer, and only its maker can take it back. An offer that has ended never comes back.
- An offer is current while its terms stand. It lapses when either table is removed or changes captain, or when the giving table's work or headcount changes. The receiving table's work and headcount may change, since its captain sees those when they answer.
- An offer of a step also lapses when the step is edited or is no longer at that end of its table, or when the two tables stop being neighbors.
- An offer of volunteers outlasts the acceptance of another offer of that table's volunteers. The captain who holds it then has to look again before accepting.
- A table has at most one offer of volunteers open to each other table, and together they don't exceed its headcount.

### Headcounts

- Only a table's captain or a coordinator can change its headcount, except that another captain can accept the volunteers that its captain has offered them.
- Accepting volunteers and applying a seating each change their headcounts together or not at all, and never change the total. Volunteers are refused if the table would have over 500, and a seating if the tables, their work or their headcounts are no longer as shown.
- The headcounts shown as needed would finish in time if they were entered now, and one fewer at any table wouldn't.
- No seating of the same people, with up to 500 at a table and no step moved, is faster than the one shown.

### The count of kits

- A count is never above the number planned, or from before the start. An edit of the day's details that would make it so is refused.
- A count is for a time that has come in the day's zone, or if it has none, somewhere in the world.
- While every kit is counted, the day shows as finished at that count's time, whatever happens to the line.
- No edit of a day or its line changes or clears its count. A day that has a count can't be moved to another date or time zone.

### The forecast

- The line's pace comes from the table with the most seconds of work per volunteer.
- Nothing is predicted while a table has steps and nobody to do them, even during the break or after the predicted finish. A finish that had passed comes back if the line runs again.
- A break delays the finish just as stopping the line for those minutes does.
- On a day that has a zone, changing the line never changes how many kits are reckoned packed before that minute. And while the count that finished such a day stands, no kit is reckoned packed before it was added.
- The finish that's promised for a move is the one that we get by making it in that minute.
- No single handover or extra volunteer would speed up the line more than what's recommended first.

## Other rules that a user would notice

### Planning

- A day finishes by a time on the same date as it starts. It has 1 to 100 steps of 1 to 3,600 whole seconds, up to 30 tables with different names, up to 500 volunteers at a table, and up to 1,000,000 kits.
- A break has to begin after the start, and end after it begins and before "Finish by". It needs both of its times, and "Plan another like it" copies it. Everyone who sees the day sees it beside the hours, and in "How the finish is worked out".
- A line of the list that doesn't fit README.md's rule is refused, with its number and an example. So is one whose seconds could be the end of a longer time, as in "Cure for 5 min, 20 s", or are a second column of numbers. "Cure for 5 min, 20" and "Box 2, 20 s" are taken. A comma just before the last tab is left out of the name, and quotes stay in it.
- "Even out the work" leaves the busiest table with as little work as it can, then the next busiest, and so on. Tables that are already that even stay as they are. "One table more" and "One table fewer" split the steps by the same measure.
- A coordinator chooses the first split, and can't move a step after that. They can add, correct or remove steps, even once there are captains, and the history shows each change.
- One person may captain several tables, and a coordinator may be a captain. They still make and accept each offer.
- A table may give away its only step. Kits and the tables' signs then pass over it, and it can be offered steps again. A table can only be removed once it has no steps.
- A table whose captain is disabled is marked for everyone who sees the day, and nobody gets a button to make it an offer.
- An invitation can't be withdrawn from someone who captains a table on a coming day.
- A day's history has no limit, and is held in memory until the day is deleted. Its screen has the latest 100 events.

### Time

- A day's times are on the clock of its time zone. A new day begins with the zone of the coordinator's device, even if it's planned like another.
- When the clocks change, a time that they repeat means the first, and one that they skip moves forward. Every length of time, such as the time to spare, is the time that really passes. If that puts a break's beginning after its end, no time is lost to it.
- Whatever its zone, a day is only over once its date has ended everywhere, which is at noon UTC on the next date.

### Working out the finish

- The forecast goes on from the count, or else from the first kit, through each stretch of time at the pace that the line had then. Parts of a kit carry over exactly, and the finish is rounded up to the minute.
- A change to the line and each of the break's times count from the beginning of their minute. A change before the start counts from the start, and moving the start leaves each change at its own time.
- The line is stopped during the break as it now stands, even if that has passed, and while a table has steps and nobody to do them. Time that's both is only lost once.
- The first kit is done as long after the line first runs as its steps then take together, even if that falls in a stop. The kits after it do wait.
- When the plan is raised on a day whose kits are all counted, the line has stood still from that count until the beginning of the minute of the edit. A second raise also stops the line, if the kits planned until then are reckoned packed by its minute. Otherwise the line carries straight on.
- Those stops last while the count stands, which it still does if the same number and time are entered again. Once it's replaced or cleared, the forecast takes no account of when the plan was raised.

### Advice

- An open screen keeps each promised finish, and the needs, up to the minute.
- Everyone who sees a day sees its needs and its best seating, even with no forecast, until every kit is counted or reckoned packed, or the day is over.
- A table with no steps needs nobody, and anyone at it counts among those we have. If 500 at each table wouldn't finish in time, the screen says that we can't.
- Seatings are compared by their pace. Of those that are equally fast, the one shown moves the fewest people. Each is taken in turn from the table that's then left with the least work per volunteer, or the earliest if they tie. The tables that give are matched with those that gain in the order of the line.
- A seating is no longer as shown once a table has been added, removed or renamed, but a new captain makes no difference. When it's applied, each captain whose headcount changes is told, and the history says who went where.
- The advice at the top leads with the seating if it gets a stopped line running, or speeds up the line at least as much as any single handover or extra volunteer. Of those two, the handover is recommended if they reach the same pace.
- If tables are tied for slowest and no move changes the pace, the advice is a move that leaves fewer of them tied. If a faster pace leaves the finish in the same minute, the advice says that the finishing time stays the same.
- A line is called balanced when no other split of its steps is faster with the same headcounts. The way there has the fewest handovers. It may leave a table with no steps, or pass a step over one that has nobody at it, which stops the line until that step is passed on.
- An offer that would stop a running line is allowed, with a warning. So is an offer of volunteers to a table that has no room for them yet, which says so in place of a finish.

### Days from an earlier release

- Such a day may have no zone, and its screen then asks a coordinator to choose one. Until then its other details can be edited, its line is taken to have been as it is now since the count or the start, no kit is reckoned packed, and a raise doesn't stop the line. Nor does a raise that was saved before raises were noted.
- It may have a count above the plan or before the start, and so show as finished before it starts. It keeps that count, and the forecast from it, until someone mends the count or the details. No other edit of its details is taken.
