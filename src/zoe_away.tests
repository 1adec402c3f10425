// The building that the tests of stand-ins and extra hours start from.
import calls { Edit }
import server/scenarios { TestClient }
import ../share/shift { hours }
import ../share/wall_clock { Weekday }
import ../share/wording { span_text }
import ./absences
import ./dispatch { CallSheet }
import ./flag { Problem }
import ./helpers/accounts { invited, invited_with_id }
import ./helpers/clock { go_to }
import ./helpers/requests { add_building, flagging }
import ./helpers/samples { details_of, whole_days }
import ./history
import ./keyholders { Standing }
import ./outlook

// Ann manages it, and Dee is a dispatcher. The rest are the keyholders' ids, in calling order.
pub data Mill {
  id: Text,
  ann: TestClient,
  ann_id: Text,
  dee: TestClient,
  zoe: Text,
  max: Text,
  al: Text,
  rae: Text,
}

// It's Monday, January 11, at 20:00. Zoe has the nights, and is away from Wednesday to Friday.
pub fn open_mill() -> Mill {
  mill = open_mill_with_nobody_away()
  mill.ann.send(Server.absences.add(mill.id, mill.zoe, whole_days(13, 15)))
  mill
}

pub fn open_mill_with_nobody_away() -> Mill {
  go_to(11, "20:00")
  ((ann, ann_id), dee) = (invited_with_id("ann"), invited("dee", :dispatcher))
  id = add_building(ann, "The Mill")
  ids = [
    details_of("Zoe", "555-0101", [hours(Weekday.all, "18:00", "06:00")]),
    details_of("Max", "555-0102", [hours([:thursday], "20:00", "23:00")]),
    details_of("Al", "555-0103", [hours(Weekday.all, "06:00", "18:00")]),
    details_of("Rae", "555-0104", []),
  ].map(details => ann.send(Server.keyholders.add(id, details)))
  Mill { id, ann, ann_id, dee, zoe: ids[0], max: ids[1], al: ids[2], rae: ids[3] }
}

pub const five_gaps: List<Text> = [
  "Wed Jan 13, 00:00–06:00",
  "Wed Jan 13, 18:00 to Thu Jan 14, 06:00",
  "Thu Jan 14, 18:00–20:00",
  "Thu Jan 14, 23:00 to Fri Jan 15, 06:00",
  "Fri Jan 15, 18:00–24:00",
]

// This is for their first time away.
pub fn Mill.naming(self, absent_id: Str, stand_in_id: Text?) -> calls.ExportCall<Text?> {
  absence = copy @row(absent_id).absences[0]
  Server.absences.set_stand_in(
    @id,
    absent_id,
    absence.id,
    Edit.of(absence.stand_in_id, stand_in_id),
  )
}

pub fn Mill.stand_in_for_zoe(self, id: Text?) { _ = @ann.send(@naming(@zoe, id)) }

pub fn Mill.sheet(self) -> CallSheet { @dee.send(Server.dispatch.call_sheet(@id)) }
pub fn Mill.called(self) -> List<Text> { @sheet().contacts.map(it => it.name) }

pub fn Mill.gaps(self) -> List<Text> {
  @ann.send(Server.outlook.two_weeks(@id)).gaps.map(it => span_text(it.gap.start, it.gap.end))
}

pub fn Mill.row(self, id: Str) -> Standing {
  rows = @ann.send(Server.keyholders.list(@id))
  copy (rows.first_where(it => it.listed.id == id) else panic("they aren't listed"))
}

// Newest first.
pub fn Mill.history(self) -> List<Text> {
  @ann.send(Server.history.page(@id, none)).lines.map(it => it.text)
}

pub fn Mill.flag(self, id: Str, problem: Problem) {
  @dee.send(flagging(@id, id, @row(id).listed.details.phone, problem))
}
