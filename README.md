# Who Has the Keys Tonight

When an alarm goes off in a locked building, the fire crew needs someone to open the door. This web app keeps a dispatch center's list of who can do that at each building, and shows the hours when nobody could.

- **Managers** list their keyholders in calling order, with weekly hours and time away. They see the coming two weeks, with every gap marked and explained, and can close one with a stand-in or with extra hours. Someone with no weekly hours is a reserve.
- **Dispatchers** pick a building and get its call sheet, which has the people who are available now. They can flag a wrong number, which stops counting as cover, and the manager is emailed. Their Tonight screen shows the gaps of the next 24 hours, and has a button that emails those to the manager.
- **Supervisors** work as dispatchers, and also invite everyone, since nobody can create their own account. They hand a building to a new manager, and are emailed about a flag if its manager can't be. They can demote or disable each other.

NOTES.md has the rules.

## Trying it
It's written in Stet, and needs Node 22.15 or later. Start the server from this folder:

    ADMIN_EMAIL=sue@example.com ADMIN_PASSWORD=a-long-password stet run

It saves in data/, and prints each mail in place of sending it. You'll play Sue, who is a supervisor, and Ann, who is a manager.

1. **Sign in as Sue.** Open http://127.0.0.1:8080, and use the address and the password above. Under Settings, choose a time zone, such as America/New_York, and save it.
2. **Invite Ann.** Under People, press "Invite someone". Enter Ann and ann@example.com, leave her role as manager, and press "Send invitation". The server prints a link that begins with `http://127.0.0.1:8080/reset#`.
3. **Sign in as Ann.** Open that link in a private window, so that Sue stays signed in. Set a password, such as another-password, press "Sign in with it", and sign in as ann@example.com.
4. **List a keyholder.** As Ann, press "Add a building", and save School, at 100 N Main St. Then press "Add a keyholder". Enter Bea and 217-555-0120, press "Any time", and save. The next gap is shown as "None".
5. **Get the call sheet.** As Sue, go to Dispatch, type `school` and press Enter. The sheet has Bea, on 217-555-0120.
6. **Flag her number.** Press "Flag as wrong", choose "Reached someone else", and press "Flag this number". The sheet now says that nobody is available, and the server prints a mail to Ann.
7. **See the gap.** Ann's page now has one gap, from now to the end of the two weeks. Its reason is "Bea's number is flagged."
8. **Correct the number.** As Ann, press "Correct the number", enter 217-555-0121, and save. The gap closes, and Sue's call sheet has Bea again, on the new number.

## Its limits
- **Numbers are compared by their last ten digits,** which suits full North American numbers. Retyping 555-0101 as 1 555-0101, or 0412 345 678 as +61 412 345 678, lifts a flag though it's the same line. Mending only a wrong country code doesn't lift one.
- **The hour that's repeated in the fall is drawn once,** since gaps and "until" go by minutes on the clock. At the first 01:50, someone whose hours began at 01:45 is shown as cover "until 06:00", though they drop off the call sheet ten minutes later, for 45 minutes. The sheet is always right about who is available now.
- **The hour that's lost in spring can show as a gap,** though it never happens. If one person's hours end at 02:00 and the next's begin at 03:00, the chart and the mail about gaps have an hour with nobody.
- **Whole days away end at midnight.** So a night worker is cover for the rest of that last night, unless "Back at" is given.
- **The search doesn't ignore "´" or "·".** So "oneil" finds O'Neil Hall, but not O´Neil Hall.
- **Enter can't tell what was left off an address.** "Main St" opens 100 N Main St if that's the only match, even when the alarm is at 100 S Main St. And "Street" doesn't find "St".
- **A mail that bounces after the relay took it, or outlasts three days' tries, isn't shown to anyone.** Nor is a refusal of an invitation, a password reset or a supervisor's mail, or one of a mail about gaps whose wait has ended.
- **A name that's spelled differently is another person,** so a flag on Zoe Park doesn't hold for Zoe Parker, or for ZoePark, who is added on her number. Case and extra white space make no difference.
- **A repeated report's note isn't kept.** A report that adds no new flag is accepted, but the manager never sees its note.
- **Disabling a supervisor doesn't withdraw the invitations that they sent.** Withdraw those under People.
- **Choose the time zone by city,** such as America/New_York, since "EST" has no daylight saving.

## What's proved
These hold for every input, from what's saved to the answer that the server gives. The proofs don't cover the page (but for one figure), any mail's words or arrival, or turning moments and typed dates into the center's time. They trust Stet's libraries for the store, who is signed in and a name's words and case, and they say nothing of a call that panics.

Someone is *available* during their weekly hours, their extra hours or while standing in, unless they're away or flagged (src/meaning.stet). "Dispatch" means dispatchers and supervisors.

**Cover** (share/shift.stet, src/dispatch.stet, src/outlook.stet, src/watch_list.stet, site/src/cover_figures.stet)
- Weekly hours run from their start until the clock next shows their end, across midnight and from Sunday into Monday.
- A call sheet has everyone who is available, once each and in calling order, and nobody else. It has the building's saved name and address, and each of those people's saved name, number and note. If there's nobody, it's right about when there will be.
- Dispatch's list has every building, and counts zero for just those with nobody available.
- The gaps are every minute with nobody available, and no other, on a manager's chart, their first screen and Tonight.
- "First call right now" lasts for just as long as that person leads the chart's calling order.
- None of those answers is refused to someone who may see it, unless the server runs out of time.

**Flags** (src/flag.stet, src/flags.stet, src/roster_edits.stet, src/in_charge.stet)
- A flag holds for one number in one building, by its last ten digits. "Not in service" holds for everyone there, and any other flag only for the people and names that are saved with it.
- A report that's accepted leaves that person flagged, on the number that the dispatcher saw. Raising a flag or taking one back leaves the others alone.
- An edit never lifts a flag unless it changes the number, and a correction is refused if the new number is flagged for them too.
- Those who are chosen to hear of a flag are the building's active manager, or else every active supervisor.

**Telling a manager** (src/notices.stet, src/gap_mail.stet)
- A press is accepted just when it comes from dispatch, the building has an active manager and a gap in the next 24 hours, and no wait is running. It changes no building, keyholder or flag.
- Each accepted press queues one mail, and nothing else does. That mail is given just the gaps that are under way or begin within 24 hours. It goes only to the active manager, at most once on each try.

**Changing a list** (src/keyholders.stet, src/absences.stet, src/extra_hours.stet)
- Adding, editing or removing a keyholder changes nobody else, except that a removed person may be cleared as a stand-in.
- Someone who is given time away is unavailable throughout it. A stand-in is another keyholder of that building.
- Naming a stand-in or giving extra hours makes only that person available, and only during that time. For new time away, this leaves out minutes that passed over 26 hours ago.
- Time away and extra hours aren't lost when keyholders are edited or reordered, or when others of the same kind are added or canceled. Only extra hours that are over, and time away that has been over for 26 hours, may be dropped. New ones never start more than 365 days before today.

**Who can see and change what** (src/access.stet, src/privacy.stet, src/state.stet)
- Only a building's manager and dispatch can read its keyholders, flags and history. A manager who asks to see another's building is refused as if it didn't exist, leaving aside how long the answer takes and any query that's added later.
- Only its manager changes a building or its keyholders, apart from a supervisor's handover. Only dispatch raises or takes back a flag, or is recorded as telling a manager. Only a supervisor sets the time zone, or cuts a wait short.
- Each person's change to a building adds a line to its history, in their name, and no line is rewritten. Removing a building removes its keyholders, flags, history and any wait.

## What's checked at run time
These aren't proved, but a change that breaks one isn't saved (src/rules.stet).
- Only a supervisor sets someone else's name.
- Someone who keeps a flagged number isn't renamed without that name being saved for the flag, unless it's a flag for everyone on the number.

## What's only tested
src/agreement.tests draws runs of changes, in several zones and across changes of the clocks, and holds each screen's answer about cover against a plain model. Other tests draw changes to accounts, faults in the relay and clicks at the desk, or have cases that were worked out by hand.

- **The page** is only tested, apart from that one figure. That includes the chart, the forms' warnings, the desk's search, what Enter opens, and whose sheet shows while another loads.
- **The center's time** is only tested, both for the present moment and for typed dates.
- **The other answers** are only tested. Those are the counts and totals, each gap's reason, who is named as next, the call sheet's "until", the lists of keyholders and flagged numbers, the mark "No active manager" and the history's wording.
- **Saving a change** is only tested, beyond what's proved above. That includes accepting a valid change, saving the chosen place and what was typed, the limits on a list, and the warning and clearing when a stand-in is removed. So is the rule that a building's rows stop growing, apart from its history.
- **The rest of a flag** is only tested. It's saved with the right name, note and reason, and a repeated report adds no second one. It holds however a name is spaced, outlasts a run of renaming and adding again, and learns nobody else's name.
- **The mail** is only tested, apart from the choices above. That covers queueing a flag's or a handover's, the words of each, that none names a keyholder, and what follows a refusal. A mail can arrive twice after a crash.
- **The wait** after a press is only tested: that the press starts it, that it lasts 12 hours, and that a handover ends it.
- **Two kinds of privacy** are only tested. A manager learns nothing of another's building by trying to change it, and a dispatcher isn't sent the number of someone who is off duty or away, unless it's flagged.
- **Accounts and mishaps** are only tested. The mishaps are stale screens, people acting at once, lost replies, crashes, restarts, and flags and mail that an earlier release saved.

## Working on it
    stet prove             # proves the claims
    stet test --scripts    # runs the tests, and tries the built server in Chromium and at a city's size
    stet accept            # records the saved types, after they change
    stet eval src/main.stet 'town_of_four().school.called()'    # plays a scene with no test

`stet run --watch` rebuilds as you edit, and serves the page on port 8081. A link that it prints still says 8080, so change that by hand.

- share/ has what both sides use, such as the clock, the weekly hours and the wording.
- src/ is the server. Start at state.stet and access.stet, then meaning.stet, availability.stet and cover.stet. routes.stet lists the files that the page calls, and mail_queue.stet is the way into the mail.
- src/helpers/ has what the tests share. Its set_ups.tests has the buildings that they start from.
- site/src/ is the page, which starts in app.stet.

The page uses Stet's look, data tables, sortable list, dialogs, menus, toasts, tooltips and searchable selects. Stet has no part for charts, so those are drawn by hand. The dispatcher's search isn't a combobox, since its list has to stay in view with each building's state. Nor is the desk in resizable panes, since a phone shows one side at a time. Times aren't written by relative_time, since it goes by the device's clock and not the center's. A stand-in, or someone for extra hours, is chosen from a plain select and not a searchable one, since a list has at most 30 people.

## Putting it online
Stet's pages are experimental, so keep another way to reach keyholders for when this is down.

For a hosting service, run `stet release --verify --target x86_64-linux-gnu` and then `stet deploy docker`, which adds a Dockerfile and out/backup. Ship everything in out/, and give it these settings. `stet doc DEPLOY BACKUPS` has the rest.
- HOST=0.0.0.0 serves other machines, and PORT is 8080 by default. HOSTS lists the names that people call it by, separated by commas, such as notes.example.com or a router's nas.lan or nas.fritz.box. The server refuses any other, apart from an address or a local name such as localhost.
- STET_BEHIND_PROXY=https says that a proxy in front of it handles TLS. With no proxy, as on a local network, set it to `none`. Passwords and cookies then travel unencrypted.
- DATA is the folder that it saves in, which has to be on a disk that lasts. After the first start, set DATA_THERE=1, so that it won't start empty if that disk is missing. Back it up with `out/backup --from FOLDER --to NEW_FOLDER`, and never with cp.
- ADMIN_EMAIL and ADMIN_PASSWORD add a supervisor, and without them a new server has nobody who can sign in. Use an address that's yours, since its mail can reset the password. If no supervisor can sign in, a new address adds another.
- SMTP is the mail relay's HOST:PORT, and SMTP_LOGIN is user:password@HOST if it needs a login. MAIL_FROM is the sender's address, and SITE_URL is where a mail's links lead. Nobody can be invited without these. To try a build with no relay, set only SMTP=log, which prints the mail.
