# Notes

## Open questions
The brief doesn't settle these. Each says what the app does today.
- **Should a dispatcher get off-duty numbers as a last resort?** They don't. When nobody is available, they're told who is next and from when.
- **What if a flagged number was right after all?** The manager can't overrule a flag. A dispatcher has to take it back.
- **May managers sign themselves up?** No, since a stranger could then list their own number for someone else's address. The center invites them.

## Rules that must always hold

### Who may see and do what
| Person | Sees | Does |
|-|-|-|
| Manager | Their own buildings, and nothing of any other | Adds, edits and removes those buildings, their keyholders, hours and time away, and sets the calling order |
| Dispatcher | Every building, and who can be called there now | Flags a wrong number, and takes a flag back |
| Supervisor | What a dispatcher sees, and everyone's account | What a dispatcher does. Also invites people, gives roles, sets the center's time zone, and hands a building to another manager |
| Anyone else | The sign-in form | Nothing |

1. A manager never sees or changes another manager's building, and can't tell that it exists.
2. A dispatcher or a supervisor never adds, rewrites, reorders or removes a keyholder, even in a building that they used to manage.
3. Only a dispatcher or a supervisor flags a number, or takes a flag back.
4. Every change to a building is written in its history, under the name of whoever made it. Nobody rewrites that. When a building is removed, its keyholders, flags and history all go with it.

### Cover
5. A keyholder is available when it's within their weekly hours, they aren't away, and their number isn't flagged.
6. A keyholder who is away or flagged never counts as cover, and never appears in the calling order.
7. Hours that cross midnight carry into the next day, and Sunday night's carry into Monday.
8. A dispatcher gets everyone who is available now, in the manager's order.
9. Every minute of the coming two weeks with nobody available is marked as a gap, and no other minute is.
10. A flag holds until the number is corrected or a dispatcher takes it back. It never lands on a number that the dispatcher didn't see.
