# Packing Line

A web app for planning a volunteer kit-packing day. A coordinator lists the steps and chooses a captain for each table. Captains enter their headcounts, and offer their first or last step to the next table. Everyone's screen shows the slowest table, the predicted finish, the handover or extra volunteer that would help most, and the way to the fastest line. On the day, a count of packed kits keeps the forecast true, and each table has a sign to print.

    ADMIN_EMAIL=you@example.com ADMIN_PASSWORD=a-long-password stet run --watch

Open http://127.0.0.1:8081, sign in with those, and press **Plan a day**, which offers a sample kit. To try an offer by yourself, make yourself the captain of two tables. The server also starts with no settings, but then nobody is a coordinator. It needs Node 22.15 or later.

Anyone can join as a volunteer, with a code that's mailed to them, and `stet run` prints that mail. Coordinators can invite volunteers too. Admins give out roles, and can demote or disable each other. NOTES.md says who may see and do what.

## What's proved, and what's tested

These are proved of every mutation, and are also checked on every save (src/state.stet):
- No change puts the steps out of order or gives one to two tables. That a new day has each step once is only checked as it's saved.
- A step changes tables only when the receiving captain holds a current offer of it. That the offer is of an end step, between neighbors whose captains are the same as when it was made, is proved too.
- An offer is only ever made in the name of the person who makes it, and none stays open after it has lapsed.
- A captain can't change another table's headcount, or the day's details, steps, tables or captains, unless they're also a coordinator.
- A day that's over isn't edited, and its history only goes when the day is deleted. Working out when a day is over is only tested.

These are proved of the functions that work them out:
- A handover moves just the one step at that end of the table.
- The line's pace is that of the table with the most seconds of work per volunteer, and there's none just when a table has steps and nobody to do them.
- The predicted finish leaves every table time for its work. That it's no later than it should be is only tested, against a simulation of the volunteers.
- The first suggestion is at least as fast as every handover and extra volunteer that was tried, and no suggestion slows the line. That each move is tried correctly is only tested, against a plain search.
- A saved day or its history can only be read through src/access.stet, by a coordinator or one of its captains. That the queries pass it the real user, and give nothing else away, is only tested.

The rest is only tested: the fastest split (against trying every split), reading the list of steps, who may decline or take back an offer, that fair requests succeed, and all that the page shows. The scenes include stale screens, races, lost replies, crashes and strangers.

    stet prove --thorough
    stet test --thorough --scripts    # needs Chromium, and Python for the largest line
    stet accept                       # after a saved type changes

## Finding your way

- src/line.stet, day.stet and offer.stet are the data, state.stet has the rules, and access.stet says who may do what.
- src/forecast.stet, advice.stet and route.stet do the sums, with the search for the fastest split in share/split.stet.
- src/board.stet is the query behind a day's screen, which starts in site/src/board_screen.stet.

The page uses Stet's dialogs, menus, toasts, combobox and data table. It leaves out extra/sortable, since steps never change order and a drag can't wait for the other captain's answer. The people screen keeps the starter's list.

## Putting it online
Stet's pages are experimental, and `stet doc KNOWN.pages` lists their known bugs.

For a hosting service, run `stet release --verify --target x86_64-linux-gnu` and then `stet deploy docker`, which adds a Dockerfile and out/backup. Ship everything in out/, and give it these settings. `stet doc DEPLOY BACKUPS` has the rest.
- HOST=0.0.0.0 serves other machines, and PORT is 8080 by default. HOSTS lists the names that people call it by, separated by commas, such as notes.example.com or a router's nas.lan or nas.fritz.box. The server refuses any other, apart from an address or a local name such as localhost.
- STET_BEHIND_PROXY=https says that a proxy in front of it handles TLS. With no proxy, as on a local network, set it to `none`. Passwords and cookies then travel unencrypted.
- DATA is the folder that it saves in, which has to be on a disk that lasts. After the first start, set DATA_THERE=1, so that it won't start empty if that disk is missing. Back it up with `out/backup --from FOLDER --to NEW_FOLDER`, and never with cp.
- ADMIN_EMAIL and ADMIN_PASSWORD add an admin. Use an address that's yours, since its mail can reset the password. If no admin can sign in, a new address adds another.
- SMTP is the mail relay's HOST:PORT, and SMTP_LOGIN is user:password@HOST if it needs a login. MAIL_FROM is the sender's address, and SITE_URL is where a mail's links lead.
