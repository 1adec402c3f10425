// A supervisor gives a building to another manager, as when its own has left.
import calls { Seen }
import server/backend { Tx, User }
import ./access
import ./account
import ./building { Building }
import ./handover_mail { HandoverMail }
import ./history
import ./in_charge
import ./roster
import ./state { State }

// Who had the building when the supervisor decided.
pub data Charge { building_id: Text, manager_id: Text }

export mutation hand_over(
  user: User,
  edit db: State,
  edit tx: Tx,
  seen: Seen<Charge>,
  successor_id: Text,
) {
  opened = access.open(db, user, seen.value.building_id, :hand_over)
  seen.check_unchanged(Charge { building_id: opened.id, manager_id: opened.building.manager_id })
  if not in_charge.is_active_manager(tx.members, successor_id) {
    fail calls.invalid("Choose a manager who has an active account.", field: "successor_id")
  }

  db.buildings.put(opened.id, Building { ..opened.building, manager_id: successor_id })
  db.notices.remove(opened.id)  // so that the new manager can be told at once
  successor = account.name_of(db, successor_id)
  history.record(edit db, edit tx, opened.id, "Handed the building to {successor}")
  flagged = roster.entries(db, opened).count(entry => entry.is_flagged())
  handover_mail.queue(edit tx, HandoverMail {
    building_id: opened.id,
    manager_id: successor_id,
    flagged,
  })
}
