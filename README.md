# Packing Line

Packing Line is a web app for planning a day on which volunteers pack care kits along a row of tables. A coordinator lists the steps, and each table's captain enters how many volunteers they have. The app finds the slowest table, predicts the finish, and says what would help most: passing a step to the next table, moving people between tables, or finding one more volunteer.

## Try it

You need Stet, and Node 22.15 or later. Start the server from this folder:

    ADMIN_EMAIL=you@example.com ADMIN_PASSWORD=a-long-password stet run --watch

1. Open http://127.0.0.1:8081, and sign in with that address and password.
2. Press **Plan a day**. Give the day a name and a date after today, and enter 1500 kits, to start at 9:00 AM and finish by 3:00 PM. Press **Start from a sample care kit**, and then **Create the day**.
3. At each of the five tables, enter 3 volunteers and press **Save headcount**.
4. Read the forecast at the top. The finish is 3:43 PM, which is 43 minutes late, and Table 4 is the slowest. Further down, the tables need 2, 4, 3, 4 and 3 volunteers, so you're one short.
5. The advice leads with a seating that moves 1 volunteer from Table 1 to Table 2, and 1 from Table 3 to Table 4. Press **Apply this seating**, and the finish is 3:18 PM.
6. The advice is now to pass “Add wool socks” from Table 3 to Table 2. That's up to their captains, so at both tables press **Choose a captain**, choose Admin, who is you, and press **Save**. Press **Make this offer** beside the advice, and then **Accept** near the top. The finish is 2:53 PM, with 7 minutes to spare.

## Running a real day

**People.** Anyone can join as a volunteer, with a code that's mailed to them, and `stet run` prints that mail. Coordinators can also invite volunteers, and they choose each table's captain. Admins give out roles, and can demote or disable each other. NOTES.md says who may see and do what, and has the finer rules.

**Steps.** In a new day's list, a line is a name, then a comma or a tab, then whole seconds, which may be followed by "s" or "seconds". All that comes before the last comma or tab is the name. A blank line ends a table. Each table gets a sign to print.

**Offers.** A captain can offer their first or last step to the next table, or some volunteers to any other. Nothing moves until that table's captain accepts, and both see the finish that it would lead to.

**On the day.** A change to the line counts from the minute in which it's entered, even if it really happened earlier. So press **Count kits** now and then, and the forecast goes on from what has really been packed. A day can have one break, such as lunch, and the forecast stops the line for it. If it runs long, a coordinator can move its end afterward.

### Limits

- A new time zone or date forgets the day's changes of pace. A fresh count mends it.
- Kits can't be counted for a time after midnight, and a count for an earlier time replaces a later one.
- Inviting someone again gives them the role that's in the form.
- Once a button has split a new day's steps, a reload empties the form.
- If a step's name ends in a digit, its comma needs a space after it, as in `Box 2, 20`.

## What's proved, and what's only tested

The proofs are about the server: what it saves, and what it sends to a screen. They trust Stet's libraries for storing rows, for time zones and for who is signed in, and say nothing of a call that panics.

### Proved

**Who may do what.** Just the coordinators and a day's captains can see it. Anyone else is refused as if there were no such day, though the time that takes may differ. That covers the calls that are listed in src/privacy.stet, and for the list of disabled captains, the function behind the call. Only a coordinator can change the plan or apply a seating. A captain can change no headcount but their own, except by accepting an offer of volunteers, which moves just that many. A day that's over isn't edited, and its history is only added to until it's deleted.

**Steps and offers.** A new day has one step for each line of its list that isn't blank, and a step that's added goes where it was asked to. The steps stay in order, and none is at two tables. A step only changes tables when the receiving captain accepts a current offer of it, though a coordinator can still remove one and then add another like it. Only a table's captain can make its offers, on the terms that they saw, and never to a captain who is disabled. Only its two captains can end an offer before it lapses or its day is deleted. None stays open once it has lapsed, or comes back once it has ended.

**Counts.** A count is for a time that has come, and no edit of the day or its line changes it. No change puts it above the plan or before the start.

**The forecast.** The pace is that of the table with the most seconds of work per volunteer. The finish is exactly the minute that NOTES.md describes, on the day's screen and in the list of days, and the time to spare is what really passes. On a day with a zone, changing the line doesn't rewrite the past, and while the count that finished the day stands, no kit is reckoned packed before it was added (src/forecast_promises.stet). A break delays the finish just as stopping the line for those minutes would (src/break_lemmas.stet).

**The advice.** No single handover or extra volunteer is faster than the first suggestion, and no suggestion slows the line. Each of those moves, each offer and the best seating is sent with the finish that it would lead to. The needed headcounts finish in time, and with one fewer at any table they don't. No seating of the same people is faster than the best one, and applying it keeps their total.

Some of those proofs assume that a line has a step, which is tested. Others assume that no two tables share an id, and that the raises of a day's plan are in order and on record. Those two are checked on every save, as is that a table doesn't offer more volunteers than it has. The search for a seating checks on every call that there are enough people for the pace that it aims at.

### Only tested

Everything that the page does with the server's answers is only tested. So are accounts and roles, what the history says, the limits on a day's size, and that most fair requests succeed.

On the server, these are only tested too: reading a step's name and seconds from its line, when a time has come or a day is over, that a raise is noted no later than its minute, and the number of kits that a screen says are reckoned packed. The even split, the way to the fastest line, and that the seating moves the fewest people are each compared with trying every choice on small lines. Who goes where, and the second suggestion, have ordinary tests.

The tests play scenes against the real page and server, with stale screens, races, lost replies, crashes and strangers. Two make changes of every kind at drawn times, and compare each finish with that of the day acted out second by second. Another follows the example above.

    stet prove --thorough
    stet test --thorough --scripts    # needs Chromium, and Python for the largest line

## Finding your way

The server is in src/, the page is in site/, and share/ has what both use. A day's screen starts at src/board.stet and site/src/board_screen.stet. AGENTS.md says where the rest is, and what to keep to when you change it.

The page uses Stet's dialogs, menus, toasts, combobox and data table. It leaves out extra/sortable, since steps never change order and a drag can't wait for the other captain's answer. The people screen keeps the starter's list.

## Putting it online

Stet's pages are experimental, and `stet doc KNOWN.pages` lists their known bugs.

The time zones are built into the server, so it needs a newer build if a country changes its clocks. Take a backup before you upgrade, since an earlier release won't start on data that uses a feature that it lacks.

For a hosting service, run `stet release --verify --target x86_64-linux-gnu` and then `stet deploy docker`, which adds a Dockerfile and out/backup. Ship everything in out/, and give it these settings. `stet doc DEPLOY BACKUPS` has the rest.
- HOST=0.0.0.0 serves other machines, and PORT is 8080 by default. HOSTS lists the names that people call it by, separated by commas, such as notes.example.com or a router's nas.lan or nas.fritz.box. The server refuses any other, apart from an address or a local name such as localhost.
- STET_BEHIND_PROXY=https says that a proxy in front of it handles TLS. With no proxy, as on a local network, set it to `none`. Passwords and cookies then travel unencrypted.
- DATA is the folder that it saves in, which has to be on a disk that lasts. After the first start, set DATA_THERE=1, so that it won't start empty if that disk is missing. Back it up with `out/backup --from FOLDER --to NEW_FOLDER`, and never with cp.
- ADMIN_EMAIL and ADMIN_PASSWORD add an admin. Use an address that's yours, since its mail can reset the password. If no admin can sign in, a new address adds another.
- SMTP is the mail relay's HOST:PORT, and SMTP_LOGIN is user:password@HOST if it needs a login. MAIL_FROM is the sender's address, and SITE_URL is where a mail's links lead.
