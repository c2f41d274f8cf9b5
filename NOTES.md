# Notes

## Open questions

The brief is silent on these. Each says what the app does today.

- **May a coordinator move a step?** No. They choose the first split when they plan the day, and after that only an accepted offer moves a step. They can still add, correct or remove steps, so they could remove one and add a new one with its name elsewhere. The day's history would show both.
- **When is an offer "still current"?** While it stands on the terms on which it was made. It lapses for good when the step is edited or is no longer at that end of its table, when the offering table's work or headcount changes, when either table's captain changes, or when the two stop being neighbors. The receiving table's own work and headcount may change, since its captain sees those when they answer.
- **May a table give away its only step?** Yes. Kits then pass straight over it, and it can be offered steps again, or be removed.
- **May one person captain several tables, or a coordinator captain one?** Yes. They still offer and accept each step.
- **Which time zone is a day in?** None: its times are what the clock in the hall shows. So a day is only over once its date has ended everywhere, which is at noon UTC on the next date.

## Rules that always hold

### Who may see and do what

| Person | Sees | May |
|-|-|-|
| A visitor | The sign-in form | Create an account, which makes them a volunteer |
| A volunteer | No day, and no sign that one exists | Wait to be made a captain |
| A table's captain | The days on which they captain a table | Enter that table's headcount, offer its first or last step, take an offer back, and accept or decline one that's made to it. Record how many kits are packed |
| A coordinator | Every day, and everyone's email address | Plan, edit and delete days, their steps and their tables. Choose captains, enter any headcount, record how many kits are packed, and invite or disable volunteers |
| An admin | The same | The same, and give out roles |

### The line

- Every step belongs to exactly one table.
- The steps never change order.
- A step moves only when the receiving captain accepts an offer that's still current.
- Only a table's captain can offer its steps, only its first or last, and only to the table next to that end.
- Only a table's captain or a coordinator can change its headcount.
- Only a coordinator can plan or delete a day, or change its details, its list of steps, its tables or their captains.
- A day that's over can't be changed, though it can be deleted.
- A day's history is never rewritten.

### The forecast

- The line's pace comes from the table with the most seconds of work per volunteer.
- Nothing is predicted while a table has steps and nobody to do them.
- No single handover or extra volunteer would speed up the line more than the one that's recommended.
