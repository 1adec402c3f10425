# Who Has the Keys Tonight

A fire dispatch center's list of who can unlock each building after an alarm.

- **Managers** list their keyholders in calling order, with weekly hours and time away. They see the coming two weeks, with every gap marked and explained, and can close one with a stand-in or with extra hours. Someone with no weekly hours is a reserve.
- **Dispatchers** pick a building and get the people available now. They can flag a wrong number, which stops counting as cover, and the manager is emailed. If it's not in service, that goes for everyone in the building who has it. Tonight shows them the gaps of the next 24 hours, and has a button that emails those to the manager.
- **Supervisors** work as dispatchers, invite everyone, and hand a building to a new manager, who is emailed. They get the mail about flags at a building with no active manager. They can demote or disable each other.

NOTES.md has the rules.

## Its limits
- **Numbers are compared by their last ten digits,** which suits full North American numbers. Retyping 555-0101 as 1 555-0101, or 0412 345 678 as +61 412 345 678, lifts a flag though it's the same line. Mending only a wrong country code doesn't lift one.
- **The hour that's repeated in the fall is drawn once,** since gaps and "until" go by minutes on the clock. At the first 01:50, someone whose hours began at 01:45 is shown as cover "until 06:00", though they drop off the call sheet ten minutes later, for 45 minutes. The sheet is always right about who is available now.

## Starting it
It's written in Stet, and needs Node 22.15 or later.

    ADMIN_EMAIL=you@example.com ADMIN_PASSWORD=a-long-password stet run --watch

Open http://127.0.0.1:8081 and sign in as that supervisor. Choose the center's time zone under Settings, and then invite a manager and a dispatcher under People. `stet run` prints their invitations in place of mailing them. The server also starts with no settings, but then has nobody who can sign in.

    stet prove             # proves the claims
    stet test --scripts    # runs the tests, and tries the built server in Chromium and at a city's size
    stet accept            # records the saved types, after they change

## What's proved
The proofs about cover run from the saved rows to the answer that the server gives a screen. src/meaning.stet says what the rules mean for those rows. They start from the present minute on the center's clock, and stop before the page.

- **Hours** run from their start to the next time that the clock shows their end, across midnight and from Sunday into Monday (share/shift.stet).
- **A dispatcher's call sheet** has everyone who is within their weekly or extra hours or is standing in, and is neither away nor flagged, and nobody else. Each comes once, with their saved name, number and note, and the names of just those whom they're standing in for at that minute. They're at the earliest of their own place and those people's, and two at one place go by their own. If there's nobody, the wait that it gives is right. It has that building's name, address and directions. The directory has every building, under its own name and address, and its count is zero for just those with nobody available (src/dispatch.stet).
- **The gaps** in a manager's two weeks, on their first screen and in dispatch's next 24 hours have every minute with nobody available, and no other. The stretches that the chart is drawn from give each person's status, and the calling order, for every minute (src/outlook.stet, src/watch_list.stet).
- **Those screens are never refused** to someone who may see them, unless the server runs out of time, and the lists of buildings leave none out.
- **A flag** holds for just its own number, going by the last ten digits, however it's punctuated, and in just its own building. Unless it says "Not in service", it holds for just the ids and names that are saved for it. Flagging someone takes effect, only saves that person and the number that the dispatcher saw, and leaves the other flags. Taking a flag back leaves the others. Editing someone never lifts their flag unless it changes that number, and it would still hold if they were then added again. A correction to a number that's flagged for them is refused (share/phone.stet, src/flag.stet, src/flags.stet, src/roster.stet). This covers today's ways to edit a keyholder. A later one is checked at run time (below).
- **A number that's flagged as not in service** is never one to call on that building's sheet, and nobody there counts as cover while they have it, whatever their name. Once such a report is accepted, the number has that flag, whatever other flags there were (src/meaning.stet, src/dispatch.stet, src/flags.stet).
- **Who is chosen to hear of a flag,** from a list of the accounts, is the building's manager if they're an active manager, and otherwise every active supervisor. Nobody else is chosen, and someone is whenever there's an active supervisor (src/in_charge.stet). Sending them the mail is only tested.
- **Telling a manager** is accepted just when dispatch presses, the building has an active manager and a gap in the next 24 hours, and no wait is running. It then queues one mail, and nothing else queues one. That holds, in order, just the gaps that are under way or begin within 24 hours, each to its real end or the end of the two weeks. Each try sends it at most once, and only to that building's active manager. A press changes no building, keyholder or flag (src/notices.stet, src/gap_mail.stet, src/main.stet). The mail's words and reasons, that it arrives, and how long the wait lasts are only tested.
- **Adding, editing or removing a keyholder** changes nobody else's saved details, place, extra hours or time away, except that time away may lose the removed person as its stand-in. Someone who is added has the details that were sent, an edit saves the details that it reports, a correction changes no detail but the number, and someone who is removed is gone (src/keyholders.stet, src/flags.stet).
- **Time away** that's added keeps that person from being available for all of it. Editing or reordering keyholders never loses any, and nor does adding or canceling another trip, until it has been over for 26 hours. Canceling a trip removes it (src/absences.stet, src/roster.stet).
- **Stand-ins and extra hours** make nobody available but the person who was chosen, and only during that time away or that stretch. For new time away, this leaves out minutes that passed over 26 hours ago. A stand-in who is newly named is another keyholder of that building. New time away has the one that was sent, and a change saves the one that it reports and loses no time away. Extra hours that are added are saved as one stretch, and canceling removes just that one. Editing or reordering keyholders never loses any, and adding more loses none that are still to come (src/absences.stet, src/extra_hours.stet, src/roster.stet).
- **What a building's keyholders, flags and history say** can only be read through one function, apart from the rules that check a change. It lets in just that building's manager, dispatchers and supervisors (src/access.stet).
- **A manager's first screen has only their own buildings.** If they ask for another's details, keyholders, chart, flags, history or call sheet, they get the same refusal as from a server with no data (src/privacy.stet). That says nothing of changes, timing, or a query that's added later.
- **No change can break these,** and each is also checked as a change is saved (src/state.stet). Only its manager changes a building or its keyholders, apart from a supervisor's handover. Only dispatch raises or takes back a flag, and the names that a flag knows someone by are never rewritten. Only dispatch is recorded as telling a manager, in their own name and never during a wait, which only a supervisor can cut short. Each change adds a line to the history, in its author's name, and no line is rewritten. Removing a building removes all of its rows. Only a supervisor sets the time zone.

The proofs take the word of Stet's libraries for the store, who is signed in, and whether two names are the same. They say nothing of a call that panics.

## What's checked at run time
- Only a supervisor sets someone else's name (src/state.stet).
- No change, by any route, renames someone who keeps a flagged number without saving that name for the flag, unless it's a flag for everyone on the number (src/rules.stet).

## What's only tested
src/agreement.tests draws runs of adds, edits, moves, time away, stand-ins, extra hours, flags, corrections, telling the manager, waits and restarts, in several zones and across changes of the clocks. After each step it holds the answer for each screen about cover against a plain model, and the call sheet against the chart. It holds each mail about gaps against that model too. src/told.tests draws changes to accounts, handovers and outages of the relay, and checks who is mailed. src/zones.tests, src/duty_phone.tests, src/stand_ins.tests, src/extra_hours.tests, src/notices.tests and src/no_manager.tests have cases that were worked out by hand.

- Turning the present moment into the center's time, and typed dates into time away or extra hours.
- That adding or moving someone saves the place that the manager chose, that an edit saves what was typed, and that a valid change is accepted.
- The counts and totals, each gap's reason, who is named as next, the "until" on the call sheet, the manager's list of keyholders, and the lists of flagged numbers.
- That removing a stand-in clears them from every time away, and is refused unless its warning covered each one. Also the limit on extra hours, and that those which have just ended count again if the clock goes back.
- That a flag outlasts a longer run of renaming someone, removing them and adding them again, and that it learns nobody else's name.
- That a repeated report adds no second flag or mail, and that an earlier release's flags and waiting mail still work.
- Which buildings are marked "No active manager".
- That the wait after telling a manager lasts 12 hours and ends at a handover, what Tonight says of it, and that the mail names no keyholder.
- That one building's rows stop growing, whatever its manager repeats, apart from its history (src/growth.tests).
- That a manager learns nothing of another's building by trying to change it, and that a dispatcher isn't sent the number of someone who is off duty or away, unless it's flagged.
- Everything on the page, including how the chart is drawn, "Fill this gap", the warnings about someone who is away, flagged or a reserve, the desk's search and the links that dial a number. Also the mail, which can arrive twice after a crash (one about gaps keeps its id, so many mailboxes hide the copy), the history's wording and the accounts.
- Stale screens, people acting at once, lost replies, crashes and restarts.

## Finding your way
- share/ has the clock, the weekly hours and the wording, which both sides use.
- src/ is the server. Start at state.stet and access.stet, then meaning.stet, availability.stet and cover.stet. routes.stet lists the files that the page calls.
- site/src/ is the page, which starts in app.stet.

The page uses Stet's look, data tables, sortable list, dialogs, menus, toasts, tooltips and searchable selects. Stet has no part for charts, so those are drawn by hand. The dispatcher's search isn't a combobox, since its list has to stay in view with each building's state. Nor is the desk in resizable panes, since a phone shows one side at a time. Times aren't written by relative_time, since it goes by the device's clock and not the center's. A stand-in, or someone for extra hours, is chosen from a plain select and not a searchable one, since a list has at most 30 people.

## Putting it online
Stet's pages are experimental, so keep another way to reach keyholders for when this is down.

For a hosting service, run `stet release --verify --target x86_64-linux-gnu` and then `stet deploy docker`, which adds a Dockerfile and out/backup. Ship everything in out/, and give it these settings. `stet doc DEPLOY BACKUPS` has the rest.
- HOST=0.0.0.0 serves other machines, and PORT is 8080 by default. HOSTS lists the names that people call it by, separated by commas, such as notes.example.com or a router's nas.lan or nas.fritz.box. The server refuses any other, apart from an address or a local name such as localhost.
- STET_BEHIND_PROXY=https says that a proxy in front of it handles TLS. With no proxy, as on a local network, set it to `none`. Passwords and cookies then travel unencrypted.
- DATA is the folder that it saves in, which has to be on a disk that lasts. After the first start, set DATA_THERE=1, so that it won't start empty if that disk is missing. Back it up with `out/backup --from FOLDER --to NEW_FOLDER`, and never with cp.
- ADMIN_EMAIL and ADMIN_PASSWORD add a supervisor. Use an address that's yours, since its mail can reset the password. If no supervisor can sign in, a new address adds another.
- SMTP is the mail relay's HOST:PORT, and SMTP_LOGIN is user:password@HOST if it needs a login. MAIL_FROM is the sender's address, and SITE_URL is where a mail's links lead. Nobody can be invited without these. To try a build with no relay, set only SMTP=log, which prints the mail.
