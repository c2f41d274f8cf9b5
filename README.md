# Packing Line

A web app for planning a volunteer kit-packing day. A coordinator lists the steps and chooses a captain for each table. Captains enter their headcounts, offer their first or last step to the next table, and offer volunteers to any other. Everyone's screen shows the slowest table, the predicted finish, how many volunteers each table needs to finish in time, the best seating of those who are there, the handover or extra volunteer that would help most, and the way to the fastest line. A coordinator can apply the seating with one press. On the day, a count of packed kits keeps the forecast true, and each table has a sign to print.

Each day has a time zone, and a change to its line counts from the minute in which it's made. The app can't tell a late or corrected entry from a real change, so it treats them all alike. If a volunteer came at 10:00 and is only entered at 11:00, that hour is reckoned without them. A fresh count of the kits mends it.

A day can have one break, such as lunch, among its details. The forecast stops the line for it, so nobody has to change a headcount. If it runs long, a coordinator can move its end afterward.

    ADMIN_EMAIL=you@example.com ADMIN_PASSWORD=a-long-password stet run --watch

Open http://127.0.0.1:8081, sign in with those, and press **Plan a day**, which offers a sample kit. To try an offer by yourself, make yourself the captain of two tables. The server also starts with no settings, but then nobody is a coordinator. It needs Node 22.15 or later.

Anyone can join as a volunteer, with a code that's mailed to them, and `stet run` prints that mail. Coordinators can invite volunteers too. Admins give out roles, and can demote or disable each other. NOTES.md says who may see and do what.

## What's proved, and what's tested

These are proved of every mutation, and are also checked on every save (src/state.stet):
- No change to a day puts its steps out of order or gives one to two tables.
- A step changes tables only in a change that accepts a current offer of it, and that's made by the receiving captain. Only the `accept` mutation can make such a change.
- No change moves a step by passing it off as another, with a new id or by trading names. In two changes, a coordinator can still remove a step and add one like it, or give two steps each other's names.
- An offer, of a step or of volunteers, is only ever made in the name of the person who makes it, and only its two captains can end it while it's current, short of deleting the day. None is made to a captain who is disabled. None stays open after it has lapsed, or comes back after it has ended.
- A captain can't change the day's details, which include its break, or its steps, tables or captains, unless they're also a coordinator. Nor can they change another table's headcount, except by accepting a current offer of its volunteers that was made to them. That moves just the number offered, between just those two tables. An offer of volunteers outlasts no other change to its table's headcount.
- No change leaves the count of kits above the plan or before the start, unless an earlier release left it so and the change touches neither the count nor the details. A count isn't made for a time that hasn't come in the day's zone, or anywhere if it has none, and doesn't follow the day to another date or zone. No change to a day's details or its line changes or clears it.
- No change alters the record of how the line was before that minute, except that a new date or zone clears it. So once a day with a zone has begun, changing its line leaves as many kits reckoned at every earlier second, given that the line has a step (src/stretch_lemmas.stet).
- A day that's over isn't edited, and its history only goes when the day is deleted.

These are proved of the queries and mutations that the page calls, and of the saved day that they read or write:
- A new day has a step for each line of the list that isn't blank, once each and in that order, and no others. Reading a line's name and seconds, and where a table ends, are only tested.
- A day is only planned, or its details changed, if any break begins after the start, and ends after it begins and before "Finish by".
- An added step has the name and seconds that were given. It goes just before the step that was chosen, or else at the table's end, and then only if that's still where the page said that it was.
- An offer of either kind is made on just the terms that the page sent. A day's screen is sent every open offer until the day is over, and each offer button's terms are for the step or the volunteers and the tables that it names, given that no two tables share an id.
- An offer of either kind is current just while the terms in NOTES.md stand, given that no two tables share an id.
- Accepting an offer of a step moves the step that the captain was asked about, and isn't refused if their screen is up to date and the day isn't over. Only the receiving captain can decline an offer, and only its maker can take it back. Neither changes a table.
- A day's screen is sent that day's tables, steps, headcounts and loads, and the forecast that src/forecast_spec.stet describes. The pace is that of the table with the most seconds of work per volunteer, and the tables named as slowest are just those that work at it. The finish is exactly the minute that NOTES.md describes, with clock times taken to the whole second. There's no forecast just when a table has steps and nobody to do them. The list of days has the same finish. Both are told that the day is finished just while every kit is counted.
- That finish, and each one below, allows for the day's break. It's the same as on a day with no break whose line was stopped for just those minutes, and a day that's done by the time the break begins isn't delayed. Those two are given that the line always has a step (src/break_lemmas.stet).
- The screen is sent advice whenever there's a forecast and kits are left, until the day is over (src/advice_spec.stet). It lists just the handovers and extra volunteers that would leave the line running, up to 500 volunteers at a table, each with the forecast that it would lead to if it were made in that minute. None is faster than the first suggestion, no suggestion slows the line, and a handover comes first if it speeds up the line as much as a volunteer would. The forecast that's shown with an offer of either kind is right too. Accepting one, or entering one more volunteer, gives the finish that's promised for it in that minute.
- The screen is sent the needs and a seating until every kit is counted or reckoned packed, or the day is over. With the needed headcounts from that minute, the forecast is no later than "Finish by". With one fewer at any table it's later, or there's none. A table with no steps needs 0, and the screen is only told that we can't finish in time if no headcounts of up to 500 would do (src/needs_spec.stet).
- The seating has the same number of people, and no other seating of them with up to 500 at a table is faster. Its forecast is right. The screen is only told that nobody needs to move if that's true of the line as it is, and that there are too few people if no seating could run (src/seating_spec.stet). The advice leads with a seating that moves people just when no handover or extra volunteer that it lists is faster.
- Applying a seating and accepting volunteers both keep the total. Only a coordinator can apply one, and only while the tables, their work and their headcounts are as the page sent them. The line is then as fast as those people can make it, from that minute.
- A day's screen, and its place in the list, are given to just the coordinators and that day's captains. Anyone else is refused just as they would be if there were no such day, by each export that's listed in src/privacy.stet, which today is all that take a day's id. That says nothing of timing, and for the list of disabled captains it covers the function that the export calls. Apart from the rules, only src/access.stet can open a saved day or its history.

The proofs take the word of Stet's libraries for storing rows, for time zones and for who is signed in, and say nothing of a call that panics. They stop at what the server sends, so all that the page makes of it is only tested.

Two rules are only checked, on every save and when a new release starts: that no two tables share an id, and that a table's offers of volunteers go to different tables and don't exceed its headcount.

The rest is only tested:
- when a date begins, when a time has come and when a day is over, which the claims above take from the code;
- the fastest split (against trying every split), the way to it, and the finish that it promises;
- that the seating moves the fewest people and takes them in turn (against trying every seating), who goes where, and that the one that's applied is the one that was shown;
- that entering the needed headcounts one by one gives that forecast, and the total and the number short or spare;
- that accepting volunteers is refused from a stale screen, and leaves the table's other offers open;
- the number of kits that a screen says are reckoned to be packed, which also decides when the needs and the seating go, and which captains it marks as unable to sign in;
- the second suggestion, which move is chosen when tables are tied for slowest, and the two tables' loads that are shown with an offer;
- which offers a captain is given a button for, and where a screen is told that a table ends;
- the limits on the number of steps and tables, on tables' names, that a day finishes after it starts, and that a new one has a zone;
- that changing the break makes no offer lapse, and that "Plan another like it" copies it;
- accounts, roles and who may see an email address, and what the history says and who is told;
- that other fair requests succeed, and save what was asked for.

The scenes include stale screens, races, lost replies, crashes and strangers. One makes changes of every kind at drawn times, and compares each finish with that of the day acted out second by second. Another test compares drawn breaks with emptying a table for those minutes.

    stet prove --thorough
    stet test --thorough --scripts    # needs Chromium, and Python for the largest line
    stet accept                       # after a saved type changes

## Finding your way

- src/line.stet, day.stet, offer.stet and volunteer_offer.stet are the data, state.stet has the rules, and access.stet says who may do what.
- src/progress.stet, pause.stet, forecast.stet, advice.stet and route.stet do the sums, with the search for the fastest split in share/split.stet. forecast_spec.stet and advice_spec.stet say what's proved of them.
- src/needs.stet finds the headcounts that are needed, and seating.stet the best seating, with its search in seats.stet. needs_spec.stet and seating_spec.stet say what's proved of them.
- src/board.stet is the query behind a day's screen, which starts in site/src/board_screen.stet.

The page uses Stet's dialogs, menus, toasts, combobox and data table. It leaves out extra/sortable, since steps never change order and a drag can't wait for the other captain's answer. The people screen keeps the starter's list.

## Putting it online
Stet's pages are experimental, and `stet doc KNOWN.pages` lists their known bugs.

The time zones are built into the server, so it needs a newer build if a country changes its clocks. A release from before breaks won't start on this one's data, so take a backup before you upgrade from one.

For a hosting service, run `stet release --verify --target x86_64-linux-gnu` and then `stet deploy docker`, which adds a Dockerfile and out/backup. Ship everything in out/, and give it these settings. `stet doc DEPLOY BACKUPS` has the rest.
- HOST=0.0.0.0 serves other machines, and PORT is 8080 by default. HOSTS lists the names that people call it by, separated by commas, such as notes.example.com or a router's nas.lan or nas.fritz.box. The server refuses any other, apart from an address or a local name such as localhost.
- STET_BEHIND_PROXY=https says that a proxy in front of it handles TLS. With no proxy, as on a local network, set it to `none`. Passwords and cookies then travel unencrypted.
- DATA is the folder that it saves in, which has to be on a disk that lasts. After the first start, set DATA_THERE=1, so that it won't start empty if that disk is missing. Back it up with `out/backup --from FOLDER --to NEW_FOLDER`, and never with cp.
- ADMIN_EMAIL and ADMIN_PASSWORD add an admin. Use an address that's yours, since its mail can reset the password. If no admin can sign in, a new address adds another.
- SMTP is the mail relay's HOST:PORT, and SMTP_LOGIN is user:password@HOST if it needs a login. MAIL_FROM is the sender's address, and SITE_URL is where a mail's links lead.
