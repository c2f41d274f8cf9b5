# Reviews

## 9 January 2027, at fcc0ce2

Two small bugs, and no lost data, leak or panic.

**Tried on the built server:** 400 drawn days with a break, most on a date when the clocks change, against a separate model of the finish, the needs and the fastest split. Every time zone, the last date, the largest line and a visitor. Six callers offering, accepting and reseating at once, and then a kill and a restart.

**Tried on the page:** two people editing the break or a headcount, a step or a table going while a form names it, double presses, a lost reply, a reload, Back, odd numbers, odd lists of steps, a phone and the printed signs. Joining and mail were only read.

### Bugs

1. **Some times in minutes and seconds are read as just the seconds.**
   - Input: plan 901 kits from 9:00, with the steps `Fold, 20`, a blank line and `Write a note, 1 min & 30 s`. Give each table one volunteer. `Write a note, one minute 30 seconds` does the same.
   - Right: the line is refused, as `Write a note, 1 min 30 s` is, since NOTES.md says that such a time is refused. With the 90 seconds that were meant, the finish is 7:32 AM on the next date.
   - Seen: it's saved as a step of 30 seconds that's named "Write a note, 1 min &", and the finish is 4:31 PM. There's no warning, and the table's card has that name beside "30 s", so it reads just as it was typed.

2. **The advice says that it's too late to finish sooner, when it isn't.**
   - Input: 200 kits from 9:00, on a date that's weeks away. Table 1 has steps of 60 and 21 seconds and 4 volunteers, Table 2 has 61 and 40 with 5, and Table 3 has 10 with 3.
   - Right: it says that this one move doesn't change the finishing minute. Nothing is too late, since the day hasn't begun, and the same screen offers a seating that's 11 minutes sooner and handovers that are 12.
   - Seen: "Add a volunteer to Table 1 for a faster pace, though it's too late to finish sooner." The seating's line said the same six hours before the start, for 100 kits with 60 seconds for 30 people and 20 seconds for 20.

### For the owner to decide

NOTES.md allows each of these, and each was seen. The first matters most.

- **Should a new zone or date warn that it erases the day's changes of pace?** Take 901 kits from 9:00 in Chicago, with 60 seconds for 3 people and 20 for 2. At 13:00 the first table drops to 1, and the finish is 16:04. Change the zone to Winnipeg, whose clock is the same, and it's 0:02 on the next date. Changing back doesn't restore it, though a count of the kits would mend it.
- **Should kits be countable after midnight?** A day from 19:00 to 23:45 runs late. At 0:10, "Count kits" suggests 0:10 and then refuses it with "That's before the day starts." It can only be marked finished with a false time.
- **Should the first kit wait for the break?** Two tables of 20 people each have a step of 20 minutes, and start 100 kits at 11:50. A break from 12:00 to 12:45 only moves the finish from 14:09 to 14:24, since the first kit is taken to go on through it.
- **Should a heading in the list of steps be refused?** A line `Table 1` above a table's steps becomes a step named "Table" that takes 1 second.
- **Should the way to the fastest line go over an empty table?** Its first offer does warn that it would stop the line. But once that's accepted the rest of the way is gone, and the advice is to move a volunteer there instead of passing the step on.
- **May a coordinator move a step with no captain's say?** Removing the first step and adding it at the last table's end does so, and changes the order. The history shows both changes.
- **Should the time to spare allow for a repeated hour?** On 7 November 2027 in Chicago, a day that's to finish by 1:30 and ends at the second 1:15 shows "15 min to spare" along with "1 short".

## 9 January 2027, a second review, at 08ae545

One small bug, and no lost data, leak or panic. The code is the same as above, so those two bugs and seven questions still stand.

**Tried on the built server:** joining, invitations and reset links through a mail relay, with odd, taken and refused addresses, 300 invitations in a row, a relay that's down across a restart, and a coordinator acting on an admin's invitation. Upgrading from three earlier releases with a count, an offer and a page open, going back a release with a break saved, and a data file cut short.

**Tried on the page:** the buttons that split a new day's steps, sending volunteers on a slow network, eight tabs, half an hour offline, a session that ends in mid-edit and another person signing in, Back after signing out, unsaved typing across days, a zone or captain that's typed but not chosen, two people counting kits, and editing a finished day. The backup and deploy commands weren't tried.

### Bugs

1. **"Even out the work" can make the work less even.**
   - Input: in "Plan a day", enter the steps `Fold, 10`, `Line, 10`, `Soap, 10`, `Comb, 10`, a blank line, `Socks, 40`, a blank line and `Note, 60`. The tables have 40, 40 and 60 seconds. Press "Even out the work".
   - Right: they stay at 40, 40 and 60, since no split of those steps is more even.
   - Seen: they become 20, 60 and 60, and neither a second press nor Undo puts them back. With equal headcounts the pace is the same. With 2, 2 and 3 volunteers, 901 kits from 9:00 finish at 16:33 in place of 14:03. Likewise, five steps of 5 seconds, one of 25 and one of 60 go from 25, 25 and 60 to 10, 40 and 60.

### For the owner to decide

NOTES.md allows each of these or is silent, and each was seen. The first matters most.

- **Should kits that are added to a finished day count from when they're added?** Take the ticket's day with no break, and count all 901 kits at 14:02. At 14:50, raise the plan to 1,000. The screen predicts 2:35 PM, which has passed, with "25 min to spare", and the needs aren't shown. It takes the line to have kept packing after it was done. If the other 99 are begun at 14:50, they end at 15:23, which is late. A fresh count would mend it.
- **Should an earlier count replace a later one without asking?** With 350 kits counted at 11:00, another captain enters 100 at 9:30, and the forecast goes on from that. The history has both numbers, but not the times that they were for.
- **Should the form for a new day survive a reload after "Even out the work" or "One table more"?** Once either has been pressed, a reload, or People and then Back, empties every field. A notice quotes the text, to be entered again. Without that press, a reload keeps it all.
- **Should inviting someone again keep their role?** It's the only way to replace an expired link, and the form begins at "volunteer". An admin who retypes just the name and address turns an invited coordinator into a volunteer.
- **Should coordinators be able to see that a colleague is disabled?** On the People screen, only the Enable button shows it. A disabled coordinator has no buttons there for another coordinator, and so looks like any other.
