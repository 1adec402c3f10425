# Who Has the Keys Tonight

A fire dispatch center's list of who can unlock each building after an alarm.

- **Managers** list their keyholders in calling order, with weekly hours and time away. They see the coming two weeks, with every gap marked and explained, and can close one with a stand-in or with extra hours. Someone with no weekly hours is a reserve.
- **Dispatchers** pick a building and get the people available now. They can flag a wrong number, which stops counting as cover, and the manager is emailed. If it's not in service, that goes for everyone in the building who has it. Tonight shows them the gaps of the next 24 hours, and has a button that emails those to the manager. It says so if the relay refuses that mail.
- **Supervisors** work as dispatchers, invite everyone, and hand a building to a new manager, who is emailed. They get the mail about flags at a building with no active manager, and are mailed if the relay refuses a manager's mail about a flag or a handover. They can demote or disable each other.

NOTES.md has the rules.

## Its limits
- **Numbers are compared by their last ten digits,** which suits full North American numbers. Retyping 555-0101 as 1 555-0101, or 0412 345 678 as +61 412 345 678, lifts a flag though it's the same line. Mending only a wrong country code doesn't lift one.
- **The hour that's repeated in the fall is drawn once,** since gaps and "until" go by minutes on the clock. At the first 01:50, someone whose hours began at 01:45 is shown as cover "until 06:00", though they drop off the call sheet ten minutes later, for 45 minutes. The sheet is always right about who is available now.
- **The hour that's lost in spring can show as a gap,** though it never happens. If one person's hours end at 02:00 and the next's begin at 03:00, the chart and the mail about gaps have an hour with nobody.
- **Whole days away end at midnight.** So a night worker is cover for the rest of that last night, unless "Back at" is given.
- **The search doesn't ignore "´" or "·".** So "oneil" finds O'Neil Hall, but not O´Neil Hall.
- **Enter can't tell what was left off an address.** "Main St" opens 100 N Main St if that's the only match, even when the alarm is at 100 S Main St. And "Street" doesn't find "St".
- **A mail that bounces after the relay took it, or outlasts three days' tries, isn't shown to anyone.** Nor is a refusal of an invitation, a password reset or a supervisor's mail, or one of a mail about gaps whose wait has ended.
- **A name that's spelled differently is another person,** so a flag on Zoe Park doesn't hold for Zoe Parker, or for ZoePark, who is added on her number. Case and extra white space make no difference.
- **A repeated report's note isn't kept.** A report that adds no new flag is accepted, but the manager never sees its note.
- **Disabling a supervisor doesn't withdraw the invitations that they sent.** Withdraw those under People.
- **Choose the time zone by city,** such as America/New_York, since "EST" has no daylight saving.

## Starting it
It's written in Stet, and needs Node 22.15 or later.

    ADMIN_EMAIL=you@example.com ADMIN_PASSWORD=a-long-password stet run --watch

Open http://127.0.0.1:8081 and sign in as that supervisor. Choose the center's time zone under Settings, and then invite a manager and a dispatcher under People. `stet run` prints their invitations in place of mailing them. The server also starts with no settings, but then has nobody who can sign in.

    stet prove             # proves the claims
    stet test --scripts    # runs the tests, and tries the built server in Chromium and at a city's size
    stet accept            # records the saved types, after they change

## What's proved
The proofs run from what's saved to the answer that the server gives. They don't cover the page (but for one figure below), any mail's words or arrival, or turning the present moment and typed dates into the center's time. They trust Stet's libraries for the store, who is signed in and a name's words and case, and say nothing of a call that panics.

Someone is *available* during their weekly hours, their extra hours or while standing in, unless they're away or flagged (src/meaning.stet). "Dispatch" means dispatchers and supervisors.

### Cover
- **Weekly hours** run from their start until the clock next shows their end, across midnight and from Sunday into Monday (share/shift.stet).
- **A call sheet has everyone who is available, once each, and nobody else.** It has the building's name, address and directions, each person's saved name, number and note, and whom they're standing in for. If there's nobody, it's right about when there will be (src/dispatch.stet).
- **The calling order** is the manager's, except that a stand-in takes the absent person's place if that's earlier. Two at one place go by their own places (src/dispatch.stet).
- **Dispatch's list of buildings** has every one, under its own name and address. Its count is zero for just those with nobody available (src/dispatch.stet).
- **The gaps are every minute with nobody available, and no other.** That holds for a manager's two weeks, their first screen and Tonight, and those last two leave out no building. The chart is given each person's status, and the calling order, for every minute (src/outlook.stet, src/watch_list.stet).
- **"First call right now" lasts** for just as long as that person leads the chart's calling order (site/src/cover_figures.stet). How the page writes it is only tested.
- **None of those answers is refused** to someone who may see it, unless the server runs out of time. The screens also need other answers to open, such as the list of keyholders, and those are only tested.

### Flags
- **A flag holds for one number in one building,** going by the last ten digits, however they're punctuated (share/phone.stet, src/flag.stet).
- **"Not in service" holds for everyone there.** Once such a report is accepted, nobody is called or counts as cover on that number while the flag stands. Any other flag holds only for the people and names that are saved with it (src/meaning.stet, src/flags.stet).
- **A report that's accepted leaves that person flagged,** on the number that the dispatcher saw. Raising a flag, or taking one back, leaves the other flags alone (src/flags.stet). That it's saved with the right name, note and reason is only tested, apart from "Not in service".
- **An edit never lifts a flag unless it changes the number.** The flag would still hold if they were then removed and added again with those details. A correction is refused if the new number is flagged for them too (src/roster.stet, src/flags.stet).
- **Who should hear of a flag** is the building's manager if they're active, or else every active supervisor, and nobody else (src/in_charge.stet). Only that choice is proved. That a flag's mail is queued and sent to them, or to the supervisors if the manager's is refused, is tested.

### Telling a manager
- **A press is accepted just when** it comes from dispatch, the building has an active manager and a gap in the next 24 hours, and no wait is running. That a press starts the wait, and so stops a second mail for 12 hours, is only tested (src/notices.stet).
- **Each accepted press queues one mail, and nothing else queues one.** The mail is given, in order, just the gaps that are under way or begin within 24 hours. Each runs to its real end, or to the end of the two weeks (src/notices.stet, src/main.stet). How the mail writes them out, their reasons, and the building's name and link are only tested.
- **That mail goes only to the building's active manager,** and at most once on each try (src/gap_mail.stet).
- **A press changes no building, keyholder or flag** (src/notices.stet).

### Changing a list
- **Adding, editing or removing a keyholder changes nobody else,** except that a removed person may be cleared as a stand-in. Someone who is added has the details that were sent, and someone who is removed is gone. After an edit, the form is told just what was saved. A correction changes no detail but the number (src/keyholders.stet, src/flags.stet).
- **Someone who is given time away is unavailable throughout it.** Canceling it removes it (src/absences.stet).
- **Time away and extra hours aren't lost** when keyholders are edited or reordered, or when more of the same kind is added or canceled. Only time away that has been over for 26 hours, and extra hours that are over, may be dropped (src/absences.stet, src/extra_hours.stet, src/roster.stet).
- **New time away or extra hours never start more than 365 days before today** (src/absences.stet, src/extra_hours.stet). That a later start is accepted is only tested.
- **A stand-in is another keyholder of that building.** New time away has the one that was sent. After a change of stand-in, the form is told just what was saved, and no time away is lost (src/absences.stet).
- **Extra hours are saved as the one stretch that was sent,** and canceling removes just that one (src/extra_hours.stet).
- **Naming a stand-in or giving extra hours makes only that person available,** and only during that time. For new time away, this leaves out minutes that passed over 26 hours ago (src/absences.stet, src/extra_hours.stet).

### Who can see and change what
- **Only a building's manager and dispatch can read its keyholders, flags and history** (src/access.stet). That dispatch is shown only some of those is tested.
- **A manager's first screen has only their own buildings.** If they ask for another's details, keyholders, chart, flags, history or call sheet, they're refused as if it didn't exist (src/privacy.stet). That doesn't cover attempts to change it, how long an answer takes, or a query that's added later.
- **No change can break these,** and each is also checked as a change is saved (src/state.stet):
  - Only its manager changes a building or its keyholders, apart from a supervisor's handover.
  - Only dispatch raises or takes back a flag, and the names saved with a flag are never rewritten.
  - Only dispatch is recorded as telling a manager, in their own name and never during a wait. Only a supervisor can cut a wait short. No person's change can mark its mail as refused.
  - Each change to a building adds a line to its history, in its author's name, and no line is rewritten. Marking a mail as refused adds none.
  - Removing a building also removes its keyholders, flags, history and any wait.
  - Only a supervisor sets the time zone.

## What's checked at run time
- Only a supervisor sets someone else's name (src/state.stet).
- No change, by any route, renames someone who keeps a flagged number without saving that name for the flag, unless it's a flag for everyone on the number (src/rules.stet).

## What's only tested
src/agreement.tests draws runs of adds, edits, moves, time away, stand-ins, extra hours, flags, corrections, telling the manager, waits and restarts, in several zones and across changes of the clocks. After each step it holds the answer for each screen about cover against a plain model, and the call sheet against the chart. It holds each mail about gaps against that model too. src/told.tests draws changes to accounts, handovers and outages of the relay, and checks who is mailed. src/refused.tests does that with a relay that refuses addresses, and src/desk.tests draws clicks, Enter and Back while the server is stalled. src/zones.tests, src/duty_phone.tests, src/stand_ins.tests, src/extra_hours.tests, src/notices.tests and src/no_manager.tests have cases that were worked out by hand.

- Turning the present moment into the center's time, and typed dates into time away or extra hours.
- That adding or moving someone saves the place that the manager chose, that an edit saves what was typed, and that a valid change is accepted.
- The counts and totals, each gap's reason, who is named as next, the "until" on the call sheet, the manager's list of keyholders, and the lists of flagged numbers.
- That removing a stand-in clears them from every time away, and is refused unless its warning covered each one. Also the limit on extra hours, and that those which have just ended count again if the clock goes back.
- That a flag holds however a name is spaced (src/flag.tests).
- That a flag outlasts a longer run of renaming someone, removing them and adding them again, and that it learns nobody else's name.
- That a repeated report adds no second flag or mail, and that an earlier release's flags and waiting mail still work.
- Which buildings are marked "No active manager".
- That telling a manager starts a wait, which lasts 12 hours and ends at a handover, what Tonight says of it, and that the mail names no keyholder.
- That a manager's refused mail is mailed to the supervisors or shown on Tonight, and only for its own press.
- That one building's rows stop growing, whatever its manager repeats, apart from its history (src/growth.tests).
- That a manager learns nothing of another's building by trying to change it, and that a dispatcher isn't sent the number of someone who is off duty or away, unless it's flagged.
- Everything on the page, including how the chart is drawn, "Fill this gap", the warnings about someone who is away, flagged or a reserve, the desk's search, what Enter opens, whose sheet shows while another loads, and the links that dial a number. Also the mail, which can arrive twice after a crash (one about gaps keeps its id, so many mailboxes hide the copy), the history's wording and the accounts.
- Stale screens, people acting at once, lost replies, crashes and restarts.

## Finding your way
- share/ has the clock, the weekly hours and the wording, which both sides use.
- src/ is the server. Start at state.stet and access.stet, then meaning.stet, availability.stet and cover.stet. routes.stet lists the files that the page calls.
- site/src/ is the page, which starts in app.stet.

The page uses Stet's look, data tables, sortable list, dialogs, menus, toasts, tooltips and searchable selects. Stet has no part for charts, so those are drawn by hand. The dispatcher's search isn't a combobox, since its list has to stay in view with each building's state. Nor is the desk in resizable panes, since a phone shows one side at a time. Times aren't written by relative_time, since it goes by the device's clock and not the center's. A stand-in, or someone for extra hours, is chosen from a plain select and not a searchable one, since a list has at most 30 people.

## Putting it online
Stet's pages are experimental, so keep another way to reach keyholders for when this is down.

For a hosting service, run `stet release --verify --target x86_64-linux-gnu` and then `stet deploy docker`, which adds a Dockerfile and out/backup. Ship everything in out/, and give it these settings. `stet doc DEPLOY BACKUPS` has the rest.
- HOST=0.0.0.0 serves other machines, and PORT is 8080 by default. HOSTS lists the names that people call it by, separated by commas, such as notes.example.com or a router's nas.lan or nas.fritz.box. The server refuses any other, apart from an address or a local name such as localhost.
- STET_BEHIND_PROXY=https says that a proxy in front of it handles TLS. With no proxy, as on a local network, set it to `none`. Passwords and cookies then travel unencrypted.
- DATA is the folder that it saves in, which has to be on a disk that lasts. After the first start, set DATA_THERE=1, so that it won't start empty if that disk is missing. Back it up with `out/backup --from FOLDER --to NEW_FOLDER`, and never with cp.
- ADMIN_EMAIL and ADMIN_PASSWORD add a supervisor. Use an address that's yours, since its mail can reset the password. If no supervisor can sign in, a new address adds another.
- SMTP is the mail relay's HOST:PORT, and SMTP_LOGIN is user:password@HOST if it needs a login. MAIL_FROM is the sender's address, and SITE_URL is where a mail's links lead. Nobody can be invited without these. To try a build with no relay, set only SMTP=log, which prints the mail.
