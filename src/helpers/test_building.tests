// A building in a scene, and what Ann and Dee do there. set_ups.tests has the ones to start from.
import calls { Edit, ExportCall, Seen }
import server/scenarios { TestClient }
import ../../share/trips { Trip }
import ../../share/wording { span_text }
import ../absences
import ../building { Premises }
import ../buildings
import ../cover { Gap }
import ../dispatch { CallSheet }
import ../extra_hours
import ../flag { Problem }
import ../history
import ../keyholders { Listed, Standing }
import ../notices
import ../outlook
import ./requests { flagging }
import ./samples { booking }

// Ann manages it, and Dee is a dispatcher. `keyholders` are as they were added, and the methods
// find them by the names that they had then.
pub data TestBuilding {
  id: Text,
  ann: TestClient,
  ann_id: Text,
  dee: TestClient,
  keyholders: List<Listed>,
}

pub fn TestBuilding.as_added(self, name: Str) -> Listed {
  copy (@keyholders.first_where(it => it.details.name == name) else panic("they weren't added"))
}

pub fn TestBuilding.id_of(self, name: Str) -> Text { @as_added(name).id }

// ## Changing it

pub fn TestBuilding.flagging(self, name: Str, problem: Problem, note: Str = "") -> ExportCall<()> {
  person = @as_added(name)
  flagging(@id, person.id, person.details.phone, problem, note: note)
}

pub fn TestBuilding.flag(self, name: Str, problem: Problem, note: Str = "") {
  @dee.send(@flagging(name, problem, note: note))
}

pub fn TestBuilding.telling(self) -> ExportCall<()> { Server.notices.tell_manager(@id) }

pub fn TestBuilding.mark_away(self, name: Str, days: Trip) {
  @ann.send(Server.absences.add(@id, @id_of(name), days))
}

// The days are in January 2027.
pub fn TestBuilding.give_hours(self, name: Str, first: Int, from: Str, last: Int, to: Str) {
  @ann.send(Server.extra_hours.add(@id, booking(@id_of(name), first, from, last, to)))
}

pub fn TestBuilding.take_off_list(self, name: Str) {
  @ann.send(Server.keyholders.remove(@id, Seen.of(@row(name).listed)))
}

pub fn TestBuilding.rename(self, name: Str) {
  was = @ann.send(Server.buildings.one(@id)).premises
  _ = @ann.send(Server.buildings.update(@id, Edit.of(was, Premises { ..was, name })))
}

pub fn TestBuilding.remove(self) {
  @ann.send(Server.buildings.remove(Seen.of(@ann.send(Server.buildings.one(@id)))))
}

// ## Reading it back

pub fn TestBuilding.sheet(self) -> CallSheet { @dee.send(Server.dispatch.call_sheet(@id)) }
pub fn TestBuilding.called(self) -> List<Text> { @sheet().contacts.map(it => it.name) }

pub fn TestBuilding.gaps(self) -> List<Gap> {
  @ann.send(Server.outlook.two_weeks(@id)).gaps.map(it => it.gap)
}

pub fn TestBuilding.gap_times(self) -> List<Text> { @gaps().map(it => span_text(it.start, it.end)) }

// Their row in Ann's list, as it is now.
pub fn TestBuilding.row(self, name: Str) -> Standing {
  (rows, id) = (@ann.send(Server.keyholders.list(@id)), @id_of(name))
  copy (rows.first_where(it => it.listed.id == id) else panic("they aren't listed"))
}

// Newest first.
pub fn TestBuilding.history(self) -> List<Text> {
  @ann.send(Server.history.page(@id, none)).lines.map(it => it.text)
}
