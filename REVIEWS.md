# Reviews

## 2027-01-09, at a7bbd80
There are two bugs, both in the desk's search. I found none in cover, flags, access or "Tell the manager".

### Bugs
1. **Enter opens a building at another address.** A manager lists School at "100 N Main St". There's an alarm at 100 S Main St, which nobody has listed. The dispatcher types `100 S Main St` on Dispatch, and presses Enter.
   - Right: no call sheet opens. It's another address, so the dispatcher would wake the wrong keyholder and have the crew wait for keys that don't fit. The wording in NOTES.md ("each typed word begins one of its words") lets this through, but site/src/place_search.tests says that Enter never opens a building at another address.
   - Seen: School's call sheet opens, with its numbers to call. It's headed "100 N Main St", and nothing warns of the difference. Likewise `40 E Elm St` opens "40 W Elm St", and `5 Oak Ave` opens "40 Oak Ave, Suite 5".
2. **Some punctuation hides a building from the search (minor).** A manager names a building "O´Neil Hall", with ´ (U+00B4), which many keyboards give for an apostrophe. The dispatcher types `oneil` or `o'neil`.
   - Right: it's listed, as "St. Mary’s" is for `st marys`. NOTES.md says that the search ignores accents and punctuation.
   - Seen: "No building matches that." `parallel` doesn't find "Paral·lel Bar" either.

### For the owner to decide
I saw each of these. They follow the written rules, but could hurt someone.
- **A mail that's never delivered still counts as telling.** When the relay refused Ann's address (550), Tonight still had Dee as having told her, and another press was refused. A flag's mail was given up too, and no supervisor was mailed. Only the server's log says so. Both mails are also lost after an outage of 80 hours. Should dispatch be shown that?
- **"Street" doesn't find "St".** `100 N Main Street` gives "No building matches that." for "100 N Main St", so a dispatcher may conclude that there's no list.
- **A dead line can still be called if it's written another way.** With 217-555-0101 flagged as not in service, Al is called on 555-0101, and "217-555-0101 2", with an extension, is accepted as a correction.
- **A manager can get round a flag,** by removing the building and adding it again. For a flag on one person, it's enough to add "Zoe Ray" again with two spaces in her name.
- **A second report's note is thrown away.** After Zoe was flagged with "voicemail", a report of "Reached someone else" with "Zoe has left the firm" was accepted, but the manager never gets it.
- **The nights when the clocks change.** In New York, with Al until 02:00 and Zoe from 03:00 on March 14, Ann is mailed a gap of 1 h that never happens. On November 7, with Al until 01:00 and Zoe from 01:45, Tonight says "Covered" at the first 01:50 and a press is refused. Ten minutes later there's nobody to call.
- **A gap's reason can leave out a flag.** If Zoe is both away and flagged for all of it, the mail says only "A keyholder is away." Canceling her trip wouldn't close it.

### What I tried
- **The built server, with a relay of my own.** 300 drawn lists with nights, time away, stand-ins, extra hours, shared numbers and flags, held against a separate minute-by-minute model: the gaps, their reasons, the calling order, "until", and the 178 mails. All agreed.
- A stranger and a manager pressing, 20 presses at once, a press after a restart, and a kill in the middle of 100 presses with the relay down. Each saved press was mailed once.
- A full or unknown mailbox among good ones, the years 0 and 9999, markup and line breaks in a name, and inviting an address that has an account.
- **Chromium.** Double presses, two rows pressed on a slow network, the mail's link when signed out, flagging, editing and removing from stale dialogs, a reserve's stand-in on both forms, a reload in a form, a handover and a demotion under an open screen, the server down under a call sheet, long text, and a phone's width.
- 2,000 buildings on Dispatch and Tonight. The page for 30 people with 21 lines each, and 630 gaps a day, opens in about 5 s.
- **Scenes,** for both changes of the clocks, and for relay outages of 71 and 80 hours.

## 2027-01-09, a second review, at a1ab3a2
There are two more bugs, both minor, and both in what the manager's page says. I found none in the accounts or the saved data. The code hasn't changed, so the two above are still open.

### Bugs
1. **"First call right now" says that someone is first for longer than they are (minor).** The Mill's list is Zoe, daily 08:00 to 18:00, and then Al, at any time. Ann opens its page at 02:52.
   - Right: "Al, until 08:00", since Zoe is called first from then. NOTES.md says that this figure goes by the calling order at each minute. If the time is only meant to say how long Al is available, nothing on the page says so.
   - Seen: "First call right now: Al, for these two weeks". The chart just below has Zoe first on all fourteen days.
2. **Canceling time away promises cover that doesn't come (minor).** Zoe is the only keyholder, at any time, and is away on January 14 and 15. Her trip gets longer. Its dates can't be edited, so Ann adds January 14 to 20, and cancels the first one.
   - Right: the question doesn't say that Zoe will count as cover, since she's still away (rule 6). Taking back a flag gets the like case right, with "stays out, under another flag".
   - Seen: "Zoe will count as cover again for Thu Jan 14 – Fri Jan 15." Those days stay a gap. It says the same when she has just one trip, and her number is flagged.

### For the owner to decide
I saw each of these. They break no written rule, but could hurt someone.
- **The last alarm's numbers stay up while the next sheet loads.** With School's sheet open and the server stalled, Dee picked the Mill. The list marked the Mill at once, beside School's numbers. The page said that it was out of date after 8 s, and the numbers went after 30 s. The sheet keeps School's heading, but a slow load's only other sign is a thin bar at the top. On a slow network, Back also briefly showed an old sheet with a number that had since been flagged. Should the sheet be blanked meanwhile?
- **"EST" is offered as a time zone, and has no daylight saving.** At 22:30 in New York in summer, the center's clock then gives 21:30, so each change of shift comes an hour late. In winter nothing shows the mistake.
- **Two presses of Enter flag a number as dead for everyone.** The form that "Flag as wrong" opens starts on "Not in service", which is the widest reason, and a second Enter 120 ms later saved it. Should it start with no reason chosen?
- **A night worker is cover on the last night of their vacation.** Zoe works 22:00 to 06:00, and is away Thursday and Friday with Rae standing in. Rae's Friday night stops at midnight, and Zoe is the only cover from then until 06:00. No gap is shown.
- **A dead number still counts at the manager's other buildings.** With Zoe's flagged as not in service at the Mill, she's still called on it at Ann's School, which shows no gap.
- **Disabling a supervisor leaves their invitations working.** Tom invited a second address as a supervisor. After he was disabled, its link still made an active supervisor.
- **An active account's name or address can't be changed.** Each account from ADMIN_EMAIL is "Supervisor" for good, so two of them can't be told apart on a flag or in a history.

### What I tried
- **Accounts.** Inviting again with another role, disabling someone who is invited, odd addresses, a link used twice, a forgotten password, wrong guesses, and two supervisors demoting each other at once, 40 times. Restarts with ADMIN_EMAIL naming a disabled, a demoted and a manager's account.
- **Saved data.** Upgrades from builds of fec6044, 7122c2b and db9757a, each killed with a flag's mail waiting, and then going back. Each of the store's files cut short, changed and removed, and a second server on one folder. It either had everything or wouldn't start. I didn't try out/backup or Docker.
- **The forms, in Chromium.** Half-typed times, years of two and five digits, removing a middle line of hours, 22 lines, pasted numbers, two tabs editing one person, and a flag raised or taken back under an open form. Dragging a row, retyping a chosen manager or zone, and the history's pages.
- **The browser.** Back under "Remove building" and after signing out, a session that ends under a form, eight tabs, typing before the script has come, scrolling 304 buildings with long names, and the links that dial.
- **Size.** 1,200 invitations, all mailed, and 8,000 buildings with five people each under five open screens. No query that I timed took 0.1 s, and a search reached its sheet in 0.5 s.
- People with like names on one flagged number. Only the right ones were held.
