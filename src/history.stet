// What has been done to a building, and by whom. Only its manager reads this.
import server/backend { Tx, User }
import server/private_rows { Private }
import ../share/wall_clock { Minute }
import ./access
import ./account
import ./center
import ./state { Event, State }

const page_size = 30

pub fn record(edit db: State, edit tx: Tx, building_id: Str, take text: Text) {
  event = Event { user_id: tx.user_id, at: tx.now, text: Private(building_id, text) }
  db.history.insert((building_id, tx.new_id()), event)
}

pub data Line { key id: Text, at: Minute, person: Text, text: Text }

// `next` is what to pass as `before` for the following page, if there is one.
pub data HistoryPage { lines: List<Line>, next: Text? }

export query page(user: User, db: State, building_id: Text, before: Text?) -> HistoryPage {
  opened = access.open(db, user, building_id, :manage)
  newest_first = db.history.all().under(opened.id).reversed()
  found = newest_first.page(before else "", page_size, (key, event) => Line {
    id: key.1,
    at: center.minute_of(db, event.at),
    person: account.name_of(db, event.user_id),
    text: opened.read(event.text),
  })

  HistoryPage { lines: found.items, next: found.next }
}
