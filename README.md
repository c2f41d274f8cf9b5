# Packing Line

A web app for planning a volunteer kit-packing day. A coordinator lists the steps and chooses a captain for each table. Captains enter their headcounts, offer their first or last step to the next table, and offer volunteers to any other. Everyone's screen shows the slowest table, the predicted finish, how many volunteers each table needs to finish in time, the best seating of those who are there, the handover or extra volunteer that would help most, and the way to the fastest line. A coordinator can apply the seating with one press. On the day, a count of packed kits keeps the forecast true, and each table has a sign to print.

In the list of steps, a line is a name, then a comma or a tab, then whole seconds, which may be followed by "s" or "seconds". Whatever comes before the last comma or tab is taken for the name, so `Write a note, one minute, 30` is a step of 30 seconds that's named "Write a note, one minute".

Each day has a time zone, and a change to its line counts from the minute in which it's made. The app can't tell a late or corrected entry from a real change, so it treats them all alike. If a volunteer came at 10:00 and is only entered at 11:00, that hour is reckoned without them. A fresh count of the kits mends it.

A day can have one break, such as lunch, among its details. The forecast stops the line for it, so nobody has to change a headcount. If it runs long, a coordinator can move its end afterward.

If the plan is raised once every kit is counted, the line is taken to have stood still until that minute, so the added kits are begun then. That lasts until the count is replaced or cleared.

    ADMIN_EMAIL=you@example.com ADMIN_PASSWORD=a-long-password stet run --watch

Open http://127.0.0.1:8081, sign in with those, and press **Plan a day**, which offers a sample kit. To try an offer by yourself, make yourself the captain of two tables. The server also starts with no settings, but then nobody is a coordinator. It needs Node 22.15 or later.

Anyone can join as a volunteer, with a code that's mailed to them, and `stet run` prints that mail. Coordinators can invite volunteers too. Admins give out roles, and can demote or disable each other. NOTES.md says who may see and do what.

## What's proved, and what's tested

The proofs are about the server: what it saves, and what it sends to a screen. All that the page makes of that is only tested. They trust Stet's libraries for storing rows, for time zones and for who is signed in, and say nothing of a call that panics. Some assume that a line always has a step, which is tested, or what's under "Only checked" below.

### Proved of every change

These are also checked on every save (src/state.stet).

- The steps stay in order, and no step is at two tables.
- A step only changes tables when the receiving captain accepts a current offer of it.
- No single change moves a step by passing it off as another. In two changes, a coordinator can still remove a step and add one like it, or give two steps each other's names.
- Only a table's captain can offer its steps or volunteers, and never to a captain who is disabled.
- Only its two captains can end an offer, unless it lapses or the day is deleted. None stays open once it has lapsed, or comes back once it has ended.
- Only a coordinator can change a day's details, including its break, or its list of steps, its tables or their captains.
- A captain can only change another table's headcount by accepting a current offer of its volunteers. That moves just the number offered, between just those two tables. Any other change to a table's headcount makes its offers of volunteers lapse.
- The count of kits is never above the plan or before the start. If an earlier release left it so, it can stay until the count or the details are changed.
- A count is for a time that has come in the day's zone, or anywhere if it has none. Editing the day or its line never changes or clears it, and a day that has one keeps its date and zone.
- On a day with a zone, changing the line doesn't change how many kits are reckoned before that minute (src/stretch_lemmas.stet). A new date or zone starts afresh.
- Once a count has finished a day that has a zone, each raise of its plan is noted, as of no earlier than its minute. Those notes stay until the count changes, and then go.
- A day that's over isn't edited. A day's history is only added to, until the day is deleted.

### Proved of what the page asks for

**Who sees a day**
- Just the coordinators and a day's captains get its screen, or see it in their list.
- Anyone else is refused just as if there were no such day, apart from how long that takes. This covers the calls that are listed in src/privacy.stet, which today are all that take a day's id. For the list of disabled captains, it covers the function behind the call.
- Apart from the checks on a save, only src/access.stet can open a saved day or its history.

**Planning**
- A new day has one step for each line of the list that isn't blank, in that order. That a step has just the seconds after its line's last comma or tab is only tested, on drawn lines, as are its name and where a table ends.
- A break is only saved if it begins after the start, and ends after it begins and before "Finish by".
- An added step has the name and seconds that were given. It goes just before the step that was chosen. If none was, it goes at the table's end, provided that's still where the page showed it.

**Offers**
- An offer is made on just the terms that the page sent, and is current just while the terms in NOTES.md stand.
- A day's screen is sent every open offer until the day is over. Each offer button is for the step or volunteers, and the tables, that it names.
- Accepting a step moves the one that the captain was asked about. It isn't refused if their screen is up to date and the day isn't over.
- Only the receiving captain can decline an offer of a step, only its maker can take it back, and neither changes a table. The same holds for an offer of volunteers, but there it's only tested.

**The forecast** (src/forecast_spec.stet)
- A day's screen is sent that day's tables, steps, headcounts and loads.
- The pace is that of the table with the most seconds of work per volunteer. The tables named as slowest are just those that work at that pace.
- The finish is exactly the minute that NOTES.md describes, and the list of days has the same one. There's a forecast unless a table has steps and nobody to do them.
- The screen and the list are told that a day is finished just while every kit is counted.
- Both are sent the minutes that really pass between the finish and "Finish by", even when the clocks change. For a finished day, that's from its count.
- While the count that finished a day stands, all the kits that a noted raise added are still to be packed when its minute begins, and the finish is after that (src/stretch_lemmas.stet).
- A break delays every finish just as stopping the line for those minutes would, and doesn't delay a day that's done by then (src/break_lemmas.stet). As in any stop, a first kit that's already on its way isn't held up.

**Advice** (src/advice_spec.stet)
- There's advice whenever there's a forecast and kits are left, until the day is over. It lists just the handovers and extra volunteers that would leave the line running, with up to 500 at a table.
- None of those is faster than the first suggestion, and no suggestion slows the line. A handover comes first if it speeds up the line as much as a volunteer would.
- Each of those moves, and each offer, is sent with the finish that it would lead to. Accepting the offer or entering the volunteer in that minute gives that finish.

**Needs and seating** (src/needs_spec.stet, src/seating_spec.stet)
- Both are sent until every kit is counted or reckoned packed, or the day is over.
- With the needed headcounts from this minute, the day finishes in time. With one fewer at any table, it's late or can't run. A table with no steps needs 0. "We can't finish in time" means that no headcounts of up to 500 would do.
- The best seating has the same number of people, and is sent with the finish that it would lead to. With the same steps and up to 500 at a table, no seating is faster. The search aims at a pace that can't be beaten, and checks on every call that there are enough people for it.
- "Nobody needs to move" means that no seating is faster than the present one, and "too few people" that none could run.
- The advice leads with a seating that moves people just when no single handover or extra volunteer that it lists is faster.
- Applying a seating and accepting volunteers both keep the total.
- Only a coordinator can apply a seating, and only while the tables, their work and their headcounts are as the page showed them. From that minute, no seating of those people is faster.

### Only checked

These are checked on every save, and when a new release starts:
- no two tables share an id;
- a day's noted raises follow a count and are in order, with its line on record until each;
- a table's offers of volunteers go to different tables, and don't exceed its headcount.

### Only tested

- when a date begins, when a time has come and when a day is over, which the rules above rely on;
- the number of kits that a screen says are reckoned to be packed, which also decides when the needs and the seating go;
- that "Even out the work" and the two buttons beside it give the most even split (against trying every split);
- that a raise is noted as of no later than its minute, and not at all on a day with no zone;
- that a line is balanced, or else its fastest split (against trying every split), the way to it and the finish that it promises;
- that the seating moves the fewest people and takes them in turn (against trying every seating), who goes where, and that the one that's applied is the one that was shown;
- that entering the needed headcounts one by one gives that forecast, and the total and the number short or spare;
- that accepting volunteers is refused from a stale screen, and leaves the table's other offers open;
- the second suggestion, which move is chosen when tables are tied for slowest, and the two tables' loads that are shown with an offer;
- which offers a captain is given a button for, which captains are marked as unable to sign in, and where a screen is told that a table ends;
- the limits on the number of steps and tables, on tables' names, that a day finishes after it starts, and that a new one has a zone;
- that changing the break makes no offer lapse, and that "Plan another like it" copies it;
- accounts, roles and who may see an email address, and what the history says and who is told;
- that other fair requests succeed, and save what was asked for.

The scenes include stale screens, races, lost replies, crashes and strangers. Two make changes of every kind at drawn times, one of them on a finished day, and compare each finish with that of the day acted out second by second. Another test compares drawn breaks with emptying a table for those minutes.

    stet prove --thorough
    stet test --thorough --scripts    # needs Chromium, and Python for the largest line
    stet accept                       # after a saved type changes

## Finding your way

- src/line.stet, day.stet, offer.stet and volunteer_offer.stet are the data, state.stet has the rules, and access.stet says who may do what.
- src/progress.stet, pause.stet, forecast.stet, advice.stet and route.stet do the sums, with the searches for the fastest and the most even split in share/split.stet. forecast_spec.stet and advice_spec.stet say what's proved of them.
- src/needs.stet finds the headcounts that are needed, and seating.stet the best seating, with its search in seats.stet. needs_spec.stet and seating_spec.stet say what's proved of them.
- src/board.stet is the query behind a day's screen, which starts in site/src/board_screen.stet.

The page uses Stet's dialogs, menus, toasts, combobox and data table. It leaves out extra/sortable, since steps never change order and a drag can't wait for the other captain's answer. The people screen keeps the starter's list.

## Putting it online
Stet's pages are experimental, and `stet doc KNOWN.pages` lists their known bugs.

The time zones are built into the server, so it needs a newer build if a country changes its clocks. An earlier release won't start once this one has saved a raise of a finished day's plan, or a break if it's from before those. So take a backup before you upgrade.

For a hosting service, run `stet release --verify --target x86_64-linux-gnu` and then `stet deploy docker`, which adds a Dockerfile and out/backup. Ship everything in out/, and give it these settings. `stet doc DEPLOY BACKUPS` has the rest.
- HOST=0.0.0.0 serves other machines, and PORT is 8080 by default. HOSTS lists the names that people call it by, separated by commas, such as notes.example.com or a router's nas.lan or nas.fritz.box. The server refuses any other, apart from an address or a local name such as localhost.
- STET_BEHIND_PROXY=https says that a proxy in front of it handles TLS. With no proxy, as on a local network, set it to `none`. Passwords and cookies then travel unencrypted.
- DATA is the folder that it saves in, which has to be on a disk that lasts. After the first start, set DATA_THERE=1, so that it won't start empty if that disk is missing. Back it up with `out/backup --from FOLDER --to NEW_FOLDER`, and never with cp.
- ADMIN_EMAIL and ADMIN_PASSWORD add an admin. Use an address that's yours, since its mail can reset the password. If no admin can sign in, a new address adds another.
- SMTP is the mail relay's HOST:PORT, and SMTP_LOGIN is user:password@HOST if it needs a login. MAIL_FROM is the sender's address, and SITE_URL is where a mail's links lead.
