# Who Has the Keys Tonight

A fire dispatch center's list of who can unlock each building after an alarm.

- **Managers** list their keyholders in calling order, with weekly hours and time away. They see the coming two weeks, with every gap marked and explained.
- **Dispatchers** pick a building and get the people available now. They can flag a wrong number, which stops counting as cover, and the manager is emailed.
- **Supervisors** work as dispatchers, invite everyone, and hand a building to a new manager. They can demote or disable each other.

NOTES.md has the rules, and the questions that are still open.

## Starting it
It's written in Stet, and needs Node 22.15 or later.

    ADMIN_EMAIL=you@example.com ADMIN_PASSWORD=a-long-password stet run --watch

Open http://127.0.0.1:8081 and sign in as that supervisor. Choose the center's time zone under Settings, and then invite a manager and a dispatcher under People. `stet run` prints their invitations in place of mailing them. The server also starts with no settings, but then has nobody who can sign in.

    stet prove             # proves the claims
    stet test --scripts    # runs the tests, and tries the built server in Chromium and at a city's size
    stet accept            # records the saved types, after they change

## What's proved
- **Hours** run from their start to the next time that the clock shows their end, across midnight and from Sunday into Monday (share/shift.stet).
- **The calling order** has just the people on a list who are within their hours, not away and not flagged, in the list's order (src/dispatch.stet).
- **The gaps** found for a list have every minute with nobody available, and no other. The stretches that the chart is drawn from are right for each of their minutes (src/cover.stet).
- **A flag** holds for as long as that keyholder's number stays as it was typed (src/flag.stet, src/roster.stet).
- **What a building's keyholders, flags and history say** can only be read through one function. It lets in just that building's manager, dispatchers and supervisors (src/access.stet).
- **No change can break these** (src/state.stet). Only its manager changes a building or its keyholders, apart from a supervisor's handover. Only dispatch raises or takes back a flag. Each change adds a line to the history, in its author's name, and no line is rewritten. Removing a building removes all of its rows. Only a supervisor sets the time zone.

## What's only tested
- Reading a list and its flags from the store in order, turning the present moment into the center's time, and turning typed dates into time away. The proofs start from those.
- That retyping a flagged number another way doesn't lift the flag, that correcting it does, and that a flag never lands on a newer number.
- That a manager learns nothing of another's building, such as its name, and that a dispatcher isn't sent the number of someone who is off duty or away, unless it's flagged.
- Everything on the page, including the chart, the totals and each gap's reason. Also the mail, the history's wording and the accounts.
- Stale screens, people acting at once, lost replies, crashes and restarts.

## Finding your way
- share/ has the clock, the weekly hours and the wording, which both sides use.
- src/ is the server. Start at state.stet and access.stet, then availability.stet and cover.stet. routes.stet lists the files that the page calls.
- site/src/ is the page, which starts in app.stet.

The page uses Stet's look, data tables, sortable list, dialogs, menus, toasts, tooltips and searchable selects. Stet has no part for charts, so those are drawn by hand. The dispatcher's search isn't a combobox, since its list has to stay in view with each building's state. Nor is the desk in resizable panes, since a phone shows one side at a time. Times aren't written by relative_time, since it goes by the device's clock and not the center's.

## Putting it online
Stet's pages are experimental, so keep another way to reach keyholders for when this is down.

For a hosting service, run `stet release --verify --target x86_64-linux-gnu` and then `stet deploy docker`, which adds a Dockerfile and out/backup. Ship everything in out/, and give it these settings. `stet doc DEPLOY BACKUPS` has the rest.
- HOST=0.0.0.0 serves other machines, and PORT is 8080 by default. HOSTS lists the names that people call it by, separated by commas, such as notes.example.com or a router's nas.lan or nas.fritz.box. The server refuses any other, apart from an address or a local name such as localhost.
- STET_BEHIND_PROXY=https says that a proxy in front of it handles TLS. With no proxy, as on a local network, set it to `none`. Passwords and cookies then travel unencrypted.
- DATA is the folder that it saves in, which has to be on a disk that lasts. After the first start, set DATA_THERE=1, so that it won't start empty if that disk is missing. Back it up with `out/backup --from FOLDER --to NEW_FOLDER`, and never with cp.
- ADMIN_EMAIL and ADMIN_PASSWORD add a supervisor. Use an address that's yours, since its mail can reset the password. If no supervisor can sign in, a new address adds another.
- SMTP is the mail relay's HOST:PORT, and SMTP_LOGIN is user:password@HOST if it needs a login. MAIL_FROM is the sender's address, and SITE_URL is where a mail's links lead. Nobody can be invited without these. To try a build with no relay, set only SMTP=log, which prints the mail.
