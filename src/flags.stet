// Flagging a wrong number, taking a flag back, and correcting the number.
import calls { Edit, Seen }
import server/backend { Tx, User }
import server/private_rows { Private }
import ../share/phone { Phone, is_same_number }
import ../share/wall_clock { Minute }
import ./access { Opened, saved_row }
import ./account
import ./center
import ./flag { Flag, Problem }
import ./flag_mail
import ./history
import ./keyholder { Details, Note }
import ./meaning
import ./raised_flags
import ./roster
import ./roster_edits
import ./state { State }

// The number that a dispatcher rang.
pub data Dialed { keyholder_id: Text, phone: Text }

// A flag, and one person whom it still holds for.
pub data Report {
  keyholder_id: Text,
  flag_id: Text,
  name: Text,
  phone: Phone,
  problem: Problem,
  note: Text,
  raised_by: Text,
  raised_at: Minute,
}

export query for_manager(user: User, db: State, building_id: Text) -> List<Report> {
  reports(db, access.open(db, user, building_id, :manage))
}

pub fn reports(db: State, opened: Opened) -> List<Report> {
  roster.entries(db, opened).flat_map(entry => {
    entry.flags.map(raised => Report {
      keyholder_id: entry.id,
      flag_id: raised.id,
      name: entry.details.name,
      phone: entry.details.phone,
      problem: raised.problem,
      note: raised.note,
      raised_by: account.name_of(db, raised.raised_by),
      raised_at: center.minute_of(db, raised.raised_at),
    })
  })
}

export mutation raise(
  user: User,
  edit db: State,
  edit tx: Tx,
  building_id: Text,
  seen: Seen<Dialed>,
  problem: Problem,
  note: Note,
) {
  // That person is flagged afterward, and any new flag is on the number that the dispatcher saw.
  claim if succeeds {
    saved_row(db.keyholders, building_id, seen.value.keyholder_id)?.details is some(saved)
      and saved.phone == seen.value.phone
      and meaning.has_flag(db, building_id, seen.value.keyholder_id, saved)
  }

  // A report of a dead number is never dropped, whatever flags there were.
  claim if succeeds and problem is :not_in_service {
    meaning.is_dead(db, building_id, seen.value.phone)
  }

  claim every key: (Text, Text) {
    identical(db.flags.row(key), old db.flags.row(key))
      or (key.0 == building_id and saved_row(db.flags, key.0, key.1)?.phone == seen.value.phone)
  }

  // It names that person, and never takes the place of an earlier one.
  claim every key: (Text, Text) {
    identical(db.flags.row(key), old db.flags.row(key))
      or (old db.flags.row(key) is none
        and saved_row(db.flags, key.0, key.1)?.keyholder_id == seen.value.keyholder_id)
  }

  opened = access.open(db, user, building_id, :dispatch)
  keyholder_id = seen.value.keyholder_id
  details = roster.find(db, opened, keyholder_id).details
  seen.check_unchanged(
    Dialed { keyholder_id, phone: details.phone },
    message: "The manager has just changed that number, so it wasn't flagged. Try the new one.",
  )

  // Two dispatchers may ring the same number during one alarm.
  earlier = raised_flags.on_keyholder(db, opened, keyholder_id, details)
  if earlier.any(it => it.is_repeated_by(keyholder_id, problem)) { return }
  raised = Flag {
    id: tx.new_id(),
    keyholder_id,
    name: details.name,
    phone: details.phone,
    problem,
    note,
    raised_by: user.id,
    raised_at: tx.now,
  }

  spec flag_id = raised.id
  db.flags.insert((opened.id, raised.id), Private(opened.id, raised))
  prove saved_row(db.flags, building_id, flag_id)?.problem == problem
  text: Text = "Flagged {details.name}'s number, {details.phone}: {problem.label}"
  history.record(edit db, edit tx, opened.id, text)
  flag_mail.queue(edit tx, opened.id)
}

// This goes by the flag's id, so a screen that's behind can't take back a newer one.
export mutation take_back(
  user: User,
  edit db: State,
  edit tx: Tx,
  building_id: Text,
  flag_id: Text,
) {
  claim if succeeds { db.flags.row((building_id, flag_id)) is none }
  claim db.flags.differs_only_at(old db.flags, (building_id, flag_id))

  opened = access.open(db, user, building_id, :dispatch)
  stored = db.flags.get((opened.id, flag_id))
    else fail calls.not_found("That flag has already been taken back.")
  db.flags.remove((opened.id, flag_id))
  name = opened.read(stored).name
  history.record(edit db, edit tx, opened.id, "Took back the flag on {name}'s number")
}

export mutation correct(
  user: User,
  edit db: State,
  edit tx: Tx,
  building_id: Text,
  keyholder_id: Text,
  change: Edit<Phone>,
) -> Phone {
  claim meaning.keeps_flags(db, old db) and meaning.keeps_time_away(db, old db)
  claim meaning.keeps_extra_hours(db, old db)

  // A correction that's accepted is saved, and is never to a number that's flagged for them.
  claim if succeeds {
    saved_row(db.keyholders, building_id, keyholder_id)?.details is some(saved)
      and saved.phone == result
      and not meaning.has_flag(old db, building_id, keyholder_id, saved)
  }

  // It changes their number, and no other detail of anyone.
  claim db.keyholders.differs_only_at(old db.keyholders, (building_id, keyholder_id))
  claim if succeeds {
    saved_row(old db.keyholders, building_id, keyholder_id)?.details is some(was)
      and saved_row(db.keyholders, building_id, keyholder_id)?.details
        == Details { ..was, phone: result }
  }

  opened = access.open(db, user, building_id, :manage)
  saved = roster.find(db, opened, keyholder_id)
  details = Details { ..saved.details, phone: change.over(saved.details.phone) }
  if not raised_flags.on_keyholder(db, opened, keyholder_id, details).is_empty() {
    fail calls.invalid(advice_on_flagged(saved.details.phone, details.phone))
  }

  roster_edits.set_details(edit db, edit tx, opened, keyholder_id, details)
  text: Text = "Corrected {details.name}'s number to {details.phone}"
  history.record(edit db, edit tx, opened.id, text)
  details.phone
}

// Dispatch only sees a flag while its number is on the list.
fn advice_on_flagged(saved: Phone, typed: Phone) -> Text {
  if is_same_number(saved, typed) {
    "Dispatch flagged that number. If you're sure of it, ask them to take the flag back."
  } else {
    "Dispatch flagged that number earlier. If you're sure of it, save it with Edit in the list of keyholders, and then ask them to take the flag back."
  }
}
