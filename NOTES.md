# Notes

There are no open questions. SPEC.md and README.md have the rest of the rules.

## Rules that must always hold

### Who may see and do what
| Person | Sees | Does |
|-|-|-|
| Manager | Their own buildings, and nothing of any other | Adds, edits and removes those buildings, their keyholders, hours, time away, stand-ins and extra hours, and sets the calling order |
| Dispatcher | Every building, who can be called there now, and its flagged numbers. No other number | Flags a wrong number, takes a flag back, and tells a manager about their gaps |
| Supervisor | What a dispatcher sees, and everyone's account | What a dispatcher does. Also invites people, gives roles, sets the center's time zone, and hands a building to another manager |
| Anyone else | The sign-in form | Nothing |

1. A manager never sees or changes another manager's building, and can't tell that it exists.
2. A dispatcher or a supervisor never adds, rewrites, reorders or removes a keyholder, even in a building that they used to manage.
3. Only a dispatcher or a supervisor flags a number, or takes a flag back.
4. Every change to a building is written in its history, under the name of whoever made it. Nobody rewrites that. When a building is removed, its keyholders, flags and history all go with it.

### Cover
5. A keyholder is available just when it's within their weekly hours or their extra hours, or they're standing in, and they're neither away nor flagged. At any other time they don't count as cover or appear in the calling order, whatever gave them their hours.
6. Hours that cross midnight carry into the next day, and Sunday night's carry into Monday.
7. Each time away may have one stand-in, who is another keyholder of that building. They're standing in at just those minutes of it that are in the absent person's weekly hours, as those are now. Nothing else passes on: not extra hours, not a flag, and not hours that the absent person was standing in for.
8. A dispatcher gets everyone who is available now, once each, in the manager's order. Whoever is standing in at that minute has the earliest of their own place and the places of those whom they're standing in for. Two at one place go by their own places.
9. Every minute of the coming two weeks with nobody available is marked as a gap, and no other minute is.

### Flags
10. A flag holds until the number is corrected or a dispatcher takes it back. It never lands on a number that the dispatcher didn't see. No change of spacing in a name gets round it: any run of white space counts as one space, whenever the flag was saved.
11. Nobody is called, or counts as cover, on a number that's flagged as not in service at that building. That's one flag, which holds for everyone there who has the number or is given it later, under any name.

### Mail
12. Every new flag is mailed to someone who can act on it: the building's active manager, or else each active supervisor. Active means neither disabled nor still only invited.
13. No mail names a keyholder or a number.
14. A press of "Tell the manager" that's accepted sends one mail about gaps, only to that building's active manager, and changes nobody's hours, flags or place in the order. Nothing is sent without a press. (A crash just as the relay takes the mail can repeat it, under the same id.)
15. If the relay refuses a manager's mail about a building for good, the center hears of it as follows. "For good" means that the relay answers 550 for their address, however that's worded, or says in another way that the address or the message is bad. Anything else, such as a 452 for a full mailbox, is tried again.
    - For a flag's or a handover's mail, each supervisor who is active when it's sent gets a mail, even if the building has been handed over since. It names the building, says which of the two its manager couldn't be mailed about, and links to Tonight.
    - For a mail about gaps, Tonight's row says "The mail didn't reach the manager" for the rest of that wait, in place of who told them. That adds no line to the history, and nobody else is mailed. If the wait has already ended, the refusal is only logged.

### The desk
16. Enter opens a building only if it's the one match, and the typed words come together and in that order, within its name or within its address. Only the last may be cut short, and never a number. Any word with a digit is a number, so "12" doesn't open "12B", "12-B" or "37-12". With nothing typed, Enter opens nothing.
17. The desk never shows one building's numbers while another is picked, whether by a click, Enter or Back. It says that it's loading until the picked one's sheet comes. A sheet that's only being refreshed stays up.

## Other rules

### Time
- Every time is by the center's clock, which is UTC until a supervisor chooses a zone. Hours, time away and extra hours keep their times on that clock when it changes, or when another zone is chosen. So a change of shift in the lost hour happens at the jump, the repeated hour is covered the same way twice, and the chart and its totals count 24 hours for every day.
- The coming two weeks run from now to the end of the fourteenth day, counting today.
- Hours belong to the day that they start on, and stop just before their end. If they end at the time that they start, they last 24 hours.
- An open screen shows other people's changes at once, or within 2 seconds if they're to an account, and catches up with the clock within 15 seconds.

### Time away, stand-ins and extra hours
- Time away with no times runs from midnight to midnight. It cuts into a night that began before it, and someone counts again from the moment that it ends. "Back at 00:00" means the end of the last day.
- Extra hours are one unbroken stretch, from a date and time to a later one, at that person's own place in the order. They may overlap.
- Neither can be added once it has passed, and each leaves the list when it's over or canceled. A new one that starts more than 365 days before the center's today is refused, and the form says to check the year.
- A stand-in can be named with the time away, and named, changed or cleared until it's over. Canceling it, or removing the absent person, ends the standing in.
- Removing a stand-in warns whom they cover, and is stopped if that has changed since the warning. It leaves that time away with no stand-in, even if they're added again.
- The manager's list shows a stand-in on both rows until the time away is over. The call sheet says "Standing in for Zoe" at just those minutes, and names everyone if there are several.
- "Fill this gap" opens the form for extra hours with that gap's start and end, and asks who. A gap that reaches the end of the two weeks is filled to there.
- The forms warn if the chosen person is flagged, or is away for any of the time still to come that they'd cover. Both forms for a stand-in also warn that a reserve has no hours to pass on. No warning stops a save.

### Who is called
- The call sheet's "until" is when that person stops being available, for any reason. When nobody is available, it says who is next and from when.
- A stand-in's own place counts even outside their own hours. The chart goes by the calling order at each minute, and so does who is next when two are due together.
- "First call right now" gives the time when that person stops being first, for any reason, even if they're still available.
- On the manager's page, a gap's reason names anyone who would have covered some of it, by any kind of hours, but is away or flagged.
- The desk's search ignores case, accents and ordinary punctuation, including curly quotes and dashes. It doesn't ignore "´", "·" or other rare marks, such as "«" and "…".

### Flags
- No flag reaches another building. A flag is mailed even if it opens no gap.
- A flag that isn't "Not in service" is about one person. Renaming them never lifts it, and adding them again with that number brings it back, under any name that they've had while it was flagged. Anyone else with that number is still called, unless they have one of those names.
- A correction has to change the last ten digits, and frees only the person who is corrected. Changing back to a flagged number brings the flag back. Taking a flag back lifts it from everyone whom it held for.
- Someone under two flags stays out until neither holds. Both are shown, either can be taken back first, and the counts of wrong numbers go by people.
- A report of "Not in service" is a new flag unless that number already has one for that reason. Any other report is a new flag unless that person is already flagged, not counting a dead number that was reported on someone else's row.
- Dispatch sees a flag, and can take it back, only while its number is on the list. So going back to a number that was flagged earlier is done with Edit, and not as a correction.
- A flag on one person keeps track of up to 20 of their names or re-addings. An edit that needs more is refused, and they can then be added afresh with the right number.

### Buildings and their lists
- A manager may add any number of buildings, under any name and address, with no approval. If two list the same one, dispatch sees both.
- A building has up to 30 keyholders, each with up to 21 lines of hours, 50 stretches of extra hours and 50 absences. With absences that ended in the last 26 hours, they can have 100. Extra hours that are over never count toward the limit. If the clock goes back, the last 50 of those to end can count as cover again.
- A number has 7 to 15 digits. An extension goes in the note.
- A list is due for a check 90 days after it was added, or after its manager last said that it was right.
- A manager who is disabled or given another role keeps their buildings until a supervisor hands them to an active manager. Meanwhile their keyholders are called as usual, and Tonight and the call sheet mark them "No active manager", unless that person is an active manager again.

### Mail
- The supervisors' mail about a flag names the building, says that it needs a new manager, and links to Tonight.
- A handover mails the new manager the building's name and a link to it, and says so if anyone on its list was flagged then.
- Tonight has "Tell the manager" for each building that has a gap in the next 24 hours and an active manager. Without either, a press is refused with the reason, and sends and saves nothing. It goes by how things stand at the press, and not by what the screen showed.
- That mail has the building's name, a link to it and the time of the press. It lists in order each gap that was under way then, or began less than 24 hours later. Each has the times and length that the manager's page gave it, so it isn't cut off at 24 hours. Its reason counts those who are flagged or away, and says if any of it is outside everyone's hours. The history says how many gaps it had.
- For 12 hours after a press, another is refused, and the row says who told the manager and when, even if the gaps have closed or the mail was dropped (but see rule 15). Those are real hours, whatever the clocks do, from the start of the minute that the row shows. A handover ends this wait, even if the building is then handed back.
- Mail that has to wait for the relay is tried for three days. A flag's goes to whoever can act on it when it's sent. A handover's, or one about gaps, is dropped if they're no longer that building's active manager. All of a building's waiting mail is dropped if it's removed.
