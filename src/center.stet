// The dispatch center's clock. Everyone's hours go by it, wherever their device is.
import calls { Edit }
import text_search
import tzdata
import zone { Zone }
import server/backend { Now, Staff, User }
import ../share/wall_clock { Minute, minute_at }
import ./state { State }

// `zone_name` is none until a supervisor has chosen one, and the clock shows UTC meanwhile.
pub data CenterClock { now: Minute, zone_name: Text? }

pub fn minute_of(db: State, moment: Moment) -> Minute {
  local = time_zone(db).to_local(moment)
  minute_at(local.date, local.time)
}

fn time_zone(db: State) -> Zone {
  name = db.zone_name else return Zone.new_utc()
  tzdata.load(name) else panic("only a known zone is saved")
}

export query clock(_user: User, db: State, now: Now) -> CenterClock {
  CenterClock { now: minute_of(db, now), zone_name: db.zone_name }
}

export query zones(_staff: Staff, typed: Text) -> List<Text> {
  var found = tzdata.names().filter(name => text_search.contains(name, typed.replace(" ", "_")))
  found.truncate(50)
  found
}

export mutation set_zone(_staff: Staff, edit db: State, change: Edit<Text?>) -> Text? {
  name = change.over(db.zone_name) else fail calls.invalid("Choose a time zone.")
  if tzdata.load(name) is none { fail calls.invalid("There's no such time zone.") }
  db.zone_name = name
  name
}
