# Reviews

## 2027-01-09, at a7bbd80
There are two bugs, both in the desk's search. I found none in cover, flags, access or "Tell the manager".

### Bugs
1. **Enter opens a building at another address.** A manager lists School at "100 N Main St". There's an alarm at 100 S Main St, which nobody has listed. The dispatcher types `100 S Main St` on Dispatch, and presses Enter.
   - Right: no call sheet opens. It's another address, so the dispatcher would wake the wrong keyholder and have the crew wait for keys that don't fit. The wording in NOTES.md ("each typed word begins one of its words") lets this through, but site/src/place_search.tests says that Enter never opens a building at another address.
   - Seen: School's call sheet opens, with its numbers to call. It's headed "100 N Main St", and nothing warns of the difference. Likewise `40 E Elm St` opens "40 W Elm St", and `5 Oak Ave` opens "40 Oak Ave, Suite 5".
2. **Some punctuation hides a building from the search (minor).** A manager names a building "O´Neil Hall", with ´ (U+00B4), which many keyboards give for an apostrophe. The dispatcher types `oneil` or `o'neil`.
   - Right: it's listed, as "St. Mary’s" is for `st marys`. NOTES.md says that the search ignores accents and punctuation.
   - Seen: "No building matches that." `parallel` doesn't find "Paral·lel Bar" either.

### For the owner to decide
I saw each of these. They follow the written rules, but could hurt someone.
- **A mail that's never delivered still counts as telling.** When the relay refused Ann's address (550), Tonight still had Dee as having told her, and another press was refused. A flag's mail was given up too, and no supervisor was mailed. Only the server's log says so. Both mails are also lost after an outage of 80 hours. Should dispatch be shown that?
- **"Street" doesn't find "St".** `100 N Main Street` gives "No building matches that." for "100 N Main St", so a dispatcher may conclude that there's no list.
- **A dead line can still be called if it's written another way.** With 217-555-0101 flagged as not in service, Al is called on 555-0101, and "217-555-0101 2", with an extension, is accepted as a correction.
- **A manager can get round a flag,** by removing the building and adding it again. For a flag on one person, it's enough to add "Zoe Ray" again with two spaces in her name.
- **A second report's note is thrown away.** After Zoe was flagged with "voicemail", a report of "Reached someone else" with "Zoe has left the firm" was accepted, but the manager never gets it.
- **The nights when the clocks change.** In New York, with Al until 02:00 and Zoe from 03:00 on March 14, Ann is mailed a gap of 1 h that never happens. On November 7, with Al until 01:00 and Zoe from 01:45, Tonight says "Covered" at the first 01:50 and a press is refused. Ten minutes later there's nobody to call.
- **A gap's reason can leave out a flag.** If Zoe is both away and flagged for all of it, the mail says only "A keyholder is away." Canceling her trip wouldn't close it.

### What I tried
- **The built server, with a relay of my own.** 300 drawn lists with nights, time away, stand-ins, extra hours, shared numbers and flags, held against a separate minute-by-minute model: the gaps, their reasons, the calling order, "until", and the 178 mails. All agreed.
- A stranger and a manager pressing, 20 presses at once, a press after a restart, and a kill in the middle of 100 presses with the relay down. Each saved press was mailed once.
- A full or unknown mailbox among good ones, the years 0 and 9999, markup and line breaks in a name, and inviting an address that has an account.
- **Chromium.** Double presses, two rows pressed on a slow network, the mail's link when signed out, flagging, editing and removing from stale dialogs, a reserve's stand-in on both forms, a reload in a form, a handover and a demotion under an open screen, the server down under a call sheet, long text, and a phone's width.
- 2,000 buildings on Dispatch and Tonight. The page for 30 people with 21 lines each, and 630 gaps a day, opens in about 5 s.
- **Scenes,** for both changes of the clocks, and for relay outages of 71 and 80 hours.
