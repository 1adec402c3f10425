// Dispatch tells a manager about the gaps that are coming at their building.
import calls
import server/backend { Tx, User }
import ../share/wall_clock { Minute }
import ../share/wording { refused_text, told_text }
import ./access { Opened }
import ./account
import ./center
import ./cover { Gap }
import ./gap_mail { GapMail, MailedGap }
import ./history
import ./in_charge
import ./meaning
import ./notice { Notice }
import ./outlook
import ./state { State }

// If `is_refused`, the mail didn't reach the manager.
pub data Told { person: Text, at: Minute, is_refused: Bool = false }

// Returns who told the manager and when, for as long as nobody may do so again.
pub fn recent(db: State, opened: Opened, now: Moment) -> Told? {
  claim (result is not none) == (db.notices.row(opened.id) is some(it) and it.is_recent(now))
  claim if result is some(told) { db.notices.row(opened.id)?.is_refused == told.is_refused }

  notice = try db.notices.get(opened.id)
  if not notice.is_recent(now) { return none }
  Told {
    person: account.name_of(db, notice.user_id),
    at: center.minute_of(db, notice.at),
    is_refused: notice.is_refused,
  }
}

export mutation tell_manager(user: User, edit db: State, edit tx: Tx, building_id: Text) {
  // Rule 14: a press changes no list and no flag.
  claim identical(db, State { ..old db, notices: db.notices, history: db.history })

  // A press that's accepted queues one mail, for that building's active manager.
  claim gap_mail.queue.calls.size == if succeeds { 1 } else { 0 }
  claim before gap_mail.queue(_, job) {
    job.building_id == building_id
      and old db.buildings.row(building_id)?.manager_id == job.manager_id
      and in_charge.is_active_manager(old tx.members, job.manager_id)
  }

  claim before gap_mail.queue(_, job) {
    job.at == center.minute_of(old db, old tx.now)
      and meaning.are_the_gaps_soon(
        old db,
        building_id,
        job.gaps.map(it => Gap { start: it.start, end: it.end }),
        job.at,
        outlook.end_of_outlook(job.at),
      )
  }

  // It's refused just when there's nobody to tell, nothing to tell, or they've just been told.
  spec now = center.minute_of(old db, old tx.now)
  claim succeeds
    == (access.is_let_in(old db, user, building_id, :dispatch)
      and (old db.buildings.row(building_id) is some(building)
        and in_charge.is_active_manager(old tx.members, building.manager_id))
      and not (old db.notices.row(building_id) is some(earlier) and earlier.is_recent(old tx.now))
      and not meaning.is_covered_for_a_day(old db, building_id, now))

  opened = access.open(db, user, building_id, :dispatch)
  manager_id = opened.building.manager_id
  if not in_charge.is_active_manager(tx.members, manager_id) {
    fail calls.invalid("That building has no active manager to tell.")
  }

  at = center.minute_of(db, tx.now)
  if recent(db, opened, tx.now) is some(told) {
    if told.is_refused {
      fail calls.invalid("{refused_text}, but that was less than 12 hours ago.")
    }

    fail calls.invalid("{told_text(told.person, told.at, at)}, less than 12 hours ago.")
  }

  gaps = outlook.gaps_soon(db, opened, at)
  if gaps.is_empty() {
    fail calls.invalid("That building has no gap in the next 24 hours.")
  }

  db.notices.put(opened.id, Notice { user_id: tx.user_id, at: tx.now })
  text: Text = "Told the manager about {gaps.size.with_noun("gap")}"
  history.record(edit db, edit tx, opened.id, text)
  gap_mail.queue(edit tx, GapMail {
    building_id: opened.id,
    building_name: opened.building.premises.name,
    manager_id,
    at,
    gaps: gaps.map(it => MailedGap(it)),
  })
}
