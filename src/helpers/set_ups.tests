// The buildings that scenes start from. Each set-up invites Ann and Dee, so a scene calls just one.
import server/scenarios { TestClient }
import ../../share/shift { hours, weekdays }
import ../../share/wall_clock { Weekday }
import ../keyholder { Details }
import ../keyholders { Listed }
import ./accounts { invited, invited_with_id }
import ./clock { go_to }
import ./requests { add_building }
import ./samples { details_of, whole_days }
import ./test_building { TestBuilding }

// Zoe has workdays, Al has every night and Max has Saturdays, which leaves Sundays from 06:00 to
// 18:00. This doesn't set the clock, and when a scene starts, Zoe is the only one available.
pub fn mill_with_sunday_gaps() -> TestBuilding {
  Cast().building("Old Mill", [
    details_of("Zoe", "555-0101", [hours(weekdays, "06:00", "20:00")]),
    details_of("Al", "555-0102", [hours(Weekday.all, "18:00", "06:00")]),
    details_of("Max", "555-0103", [hours([:saturday], "00:00", "00:00")]),
  ])
}

// It's Monday, January 11. Zoe has the nights and Al the days, on one phone.
pub fn mill_with_a_duty_phone(clock: Str = "20:00") -> TestBuilding {
  go_to(11, clock)
  Cast().building("The Mill", [
    details_of("Zoe", "217-555-0142", [hours(Weekday.all, "18:00", "06:00")]),
    details_of("Al", "(217) 555-0142", [hours(Weekday.all, "06:00", "18:00")]),
    details_of("Max", "217-555-0199", [hours([:saturday], "08:00", "12:00")]),
  ])
}

// It's Monday, January 11, at 20:00. Nobody has 21:00 to 22:00 or 06:00 to 08:00, and Rae is a
// reserve. Sue is a supervisor.
pub fn mill_with_two_gaps_a_day() -> TestBuilding {
  go_to(11, "20:00")
  cast = Cast()
  _ = invited("sue", :supervisor)
  cast.building("The Mill", [
    details_of("Zoe", "555-0101", [hours(Weekday.all, "22:00", "06:00")]),
    details_of("Al", "555-0102", [hours(Weekday.all, "08:00", "21:00")]),
    details_of("Rae", "555-0103", []),
  ])
}

// It's Monday, January 11, at 20:00. Zoe has the nights, Al the days and Max Thursday evenings, and
// Rae is a reserve.
pub fn mill_with_nobody_away() -> TestBuilding {
  go_to(11, "20:00")
  Cast().building("The Mill", [
    details_of("Zoe", "555-0101", [hours(Weekday.all, "18:00", "06:00")]),
    details_of("Max", "555-0102", [hours([:thursday], "20:00", "23:00")]),
    details_of("Al", "555-0103", [hours(Weekday.all, "06:00", "18:00")]),
    details_of("Rae", "555-0104", []),
  ])
}

// The same, with Zoe away from Wednesday to Friday, which leaves `five_gaps`.
pub fn mill_with_zoe_away() -> TestBuilding {
  mill = mill_with_nobody_away()
  mill.mark_away("Zoe", whole_days(13, 15))
  mill
}

pub const five_gaps: List<Text> = [
  "Wed Jan 13, 00:00–06:00",
  "Wed Jan 13, 18:00 to Thu Jan 14, 06:00",
  "Thu Jan 14, 18:00–20:00",
  "Thu Jan 14, 23:00 to Fri Jan 15, 06:00",
  "Fri Jan 15, 18:00–24:00",
]

// Ann's four buildings, for the tests that need more than one.
pub data Town {
  ann: TestClient,
  dee: TestClient,
  mill: TestBuilding,
  school: TestBuilding,
  clinic: TestBuilding,
  depot: TestBuilding,
}

// It's Monday, January 11, at 20:00. Only the Depot has a gap.
pub fn town_of_four() -> Town {
  go_to(11, "20:00")
  cast = Cast()
  Town {
    ann: cast.ann,
    dee: cast.dee,
    mill: cast.building("The Mill", [
      details_of("Max", "217-555-0101", [hours(Weekday.all, "08:00", "18:00")]),
      details_of("Al", "217-555-0102"),
      details_of("Rae", "217-555-0103", []),
    ]),
    school: cast.building("School", [details_of("Bea", "217-555-0120")], address: "100 N Main St"),
    clinic: cast.building(
      "Clinic",
      [details_of("Zoe Park", "217-555-0142")],
      address: "40 Oak Ave, Suite 5",
    ),
    depot: cast.building("Depot", [], address: "40 W Elm St"),
  }
}

data Cast { ann: TestClient, ann_id: Text, dee: TestClient }

fn Cast.new() -> Cast {
  (ann, ann_id) = invited_with_id("ann")
  Cast { ann, ann_id, dee: invited("dee", :dispatcher) }
}

fn Cast.building(
  self,
  name: Str,
  people: [Details],
  address: Str = "1 Race Street",
) -> TestBuilding {
  id = add_building(@ann, name, address)
  keyholders =
    people.map(details => Listed { id: @ann.send(Server.keyholders.add(id, details)), details })
  TestBuilding { id, ann: @ann, ann_id: @ann_id, dee: @dee, keyholders }
}
