// Dispatch tells a manager about the gaps that are coming at their building.
import calls
import server/backend { Tx, User }
import ./access
import ./center
import ./gap_mail { GapMail, MailedGap }
import ./history
import ./in_charge
import ./outlook
import ./roster
import ./state { State }

export mutation tell_manager(user: User, edit db: State, edit tx: Tx, building_id: Text) {
  opened = access.open(db, user, building_id, :dispatch)
  manager_id = opened.building.manager_id
  if not in_charge.is_active_manager(tx.members, manager_id) {
    fail calls.invalid("That building has no active manager to tell.")
  }

  at = center.minute_of(db, tx.now)
  gaps = outlook.gaps_soon(roster.entries(db, opened), at)
  if gaps.is_empty() {
    fail calls.invalid("That building has no gap in the next 24 hours.")
  }

  text: Text = "Told the manager about {gaps.size.with_noun("gap")}"
  history.record(edit db, edit tx, opened.id, text)
  gap_mail.queue(edit tx, GapMail {
    building_id: opened.id,
    building_name: opened.building.premises.name,
    manager_id,
    at,
    gaps: gaps.map(it => MailedGap(it)),
  })
}
