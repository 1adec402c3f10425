// Dispatch tells a manager about the gaps that are coming at their building.
import calls
import server/backend { Tx, User }
import ../share/wall_clock { Minute }
import ../share/wording { told_text }
import ./access { Opened }
import ./account
import ./center
import ./gap_mail { GapMail, MailedGap }
import ./history
import ./in_charge
import ./notice { Notice }
import ./outlook
import ./roster
import ./state { State }

pub data Told { person: Text, at: Minute }

// Returns who told the manager and when, for as long as nobody may do so again.
pub fn recent(db: State, opened: Opened, now: Moment) -> Told? {
  notice = try db.notices.get(opened.id)
  if not notice.is_recent(now) { return none }
  Told { person: account.name_of(db, notice.user_id), at: center.minute_of(db, notice.at) }
}

export mutation tell_manager(user: User, edit db: State, edit tx: Tx, building_id: Text) {
  opened = access.open(db, user, building_id, :dispatch)
  manager_id = opened.building.manager_id
  if not in_charge.is_active_manager(tx.members, manager_id) {
    fail calls.invalid("That building has no active manager to tell.")
  }

  at = center.minute_of(db, tx.now)
  if recent(db, opened, tx.now) is some(told) {
    fail calls.invalid("{told_text(told.person, told.at, at)}, less than 12 hours ago.")
  }

  gaps = outlook.gaps_soon(roster.entries(db, opened), at)
  if gaps.is_empty() {
    fail calls.invalid("That building has no gap in the next 24 hours.")
  }

  db.notices.put(opened.id, Notice { user_id: tx.user_id, at: tx.now })
  text: Text = "Told the manager about {gaps.size.with_noun("gap")}"
  history.record(edit db, edit tx, opened.id, text)
  gap_mail.queue(edit tx, GapMail {
    building_id: opened.id,
    building_name: opened.building.premises.name,
    manager_id,
    at,
    gaps: gaps.map(it => MailedGap(it)),
  })
}
