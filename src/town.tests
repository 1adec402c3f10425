// Ann's four buildings, for the tests that need more than one.
import server/scenarios { TestClient }
import ../share/shift { hours }
import ../share/wall_clock { Weekday }
import ./helpers/accounts { invited, invited_with_id }
import ./helpers/clock { go_to }
import ./helpers/requests { add_building, flagging, listed }
import ./helpers/samples { details_of }
import ./keyholders

// Dee is a dispatcher. The rest are the buildings' ids.
pub data Town {
  ann: TestClient,
  ann_id: Text,
  dee: TestClient,
  mill: Text,
  school: Text,
  clinic: Text,
  depot: Text,
}

// It's Monday, January 11, at 20:00.
pub fn open_town() -> Town {
  go_to(11, "20:00")
  ((ann, ann_id), dee) = (invited_with_id("ann"), invited("dee", :dispatcher))
  mill = add_building(ann, "The Mill", "1 Race Street")
  school = add_building(ann, "School", "100 N Main St")
  clinic = add_building(ann, "Clinic", "40 Oak Ave, Suite 5")
  depot = add_building(ann, "Depot", "40 W Elm St")
  for (id, details) in [
    (copy mill, details_of("Max", "217-555-0101", [hours(Weekday.all, "08:00", "18:00")])),
    (copy mill, details_of("Al", "217-555-0102")),
    (copy mill, details_of("Rae", "217-555-0103", [])),
    (copy school, details_of("Bea", "217-555-0120")),
    (copy clinic, details_of("Zoe Park", "217-555-0142")),
  ] {
    _ = ann.send(Server.keyholders.add(id, details))
  }

  Town { ann, ann_id, dee, mill, school, clinic, depot }
}

// Dee reports that she reached someone else.
pub fn Town.flag(self, building_id: Str, name: Str) {
  person = listed(@ann, building_id, name)
  @dee.send(flagging(building_id, person.id, person.details.phone, :someone_else))
}
