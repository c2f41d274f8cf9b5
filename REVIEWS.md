# Reviews

## 9 January 2027, at fcc0ce2

Two small bugs, and no lost data, leak or panic.

**Tried on the built server:** 400 drawn days with a break, most on a date when the clocks change, against a separate model of the finish, the needs and the fastest split. Every time zone, the last date, the largest line and a visitor. Six callers offering, accepting and reseating at once, and then a kill and a restart.

**Tried on the page:** two people editing the break or a headcount, a step or a table going while a form names it, double presses, a lost reply, a reload, Back, odd numbers, odd lists of steps, a phone and the printed signs. Joining and mail were only read.

### Bugs

1. **Some times in minutes and seconds are read as just the seconds.**
   - Input: plan 901 kits from 9:00, with the steps `Fold, 20`, a blank line and `Write a note, 1 min & 30 s`. Give each table one volunteer. `Write a note, one minute 30 seconds` does the same.
   - Right: the line is refused, as `Write a note, 1 min 30 s` is, since NOTES.md says that such a time is refused. With the 90 seconds that were meant, the finish is 7:32 AM on the next date.
   - Seen: it's saved as a step of 30 seconds that's named "Write a note, 1 min &", and the finish is 4:31 PM. There's no warning, and the table's card has that name beside "30 s", so it reads just as it was typed.

2. **The advice says that it's too late to finish sooner, when it isn't.**
   - Input: 200 kits from 9:00, on a date that's weeks away. Table 1 has steps of 60 and 21 seconds and 4 volunteers, Table 2 has 61 and 40 with 5, and Table 3 has 10 with 3.
   - Right: it says that this one move doesn't change the finishing minute. Nothing is too late, since the day hasn't begun, and the same screen offers a seating that's 11 minutes sooner and handovers that are 12.
   - Seen: "Add a volunteer to Table 1 for a faster pace, though it's too late to finish sooner." The seating's line said the same six hours before the start, for 100 kits with 60 seconds for 30 people and 20 seconds for 20.

### For the owner to decide

NOTES.md allows each of these, and each was seen. The first matters most.

- **Should a new zone or date warn that it erases the day's changes of pace?** Take 901 kits from 9:00 in Chicago, with 60 seconds for 3 people and 20 for 2. At 13:00 the first table drops to 1, and the finish is 16:04. Change the zone to Winnipeg, whose clock is the same, and it's 0:02 on the next date. Changing back doesn't restore it, though a count of the kits would mend it.
- **Should kits be countable after midnight?** A day from 19:00 to 23:45 runs late. At 0:10, "Count kits" suggests 0:10 and then refuses it with "That's before the day starts." It can only be marked finished with a false time.
- **Should the first kit wait for the break?** Two tables of 20 people each have a step of 20 minutes, and start 100 kits at 11:50. A break from 12:00 to 12:45 only moves the finish from 14:09 to 14:24, since the first kit is taken to go on through it.
- **Should a heading in the list of steps be refused?** A line `Table 1` above a table's steps becomes a step named "Table" that takes 1 second.
- **Should the way to the fastest line go over an empty table?** Its first offer does warn that it would stop the line. But once that's accepted the rest of the way is gone, and the advice is to move a volunteer there instead of passing the step on.
- **May a coordinator move a step with no captain's say?** Removing the first step and adding it at the last table's end does so, and changes the order. The history shows both changes.
- **Should the time to spare allow for a repeated hour?** On 7 November 2027 in Chicago, a day that's to finish by 1:30 and ends at the second 1:15 shows "15 min to spare" along with "1 short".
