import calls { Edit }
import test_tabs { css }
import server/scenarios
import ./buildings
import ./flags
import ./helpers/accounts { invited }
import ./helpers/requests { add_building }
import ./helpers/samples { details_of, trip }
import ./helpers/set_ups { mill_with_sunday_gaps, town_of_four }
import ./keyholder { Details }
import ./keyholders
import ./main { play }

with scenarios

test "the history says who did what, newest first" with test_tabs {
  play(() => {
    mill = mill_with_sunday_gaps()
    mill.flag("Zoe", :not_in_service)
    _ = mill.ann.send(
      Server.flags.correct(mill.id, mill.id_of("Zoe"), Edit.of("555-0101", "555-0199"))
    )
    mill.mark_away("Al", trip(3, 5))
    mill.ann.send(Server.keyholders.move(mill.id, mill.id_of("Max"), mill.id_of("Al")))
    was = mill.as_added("Al").details
    for now in [copy was, details_of("Alan", "555-0102")] {
      _ = mill.ann.send(Server.keyholders.update(mill.id, mill.id_of("Al"), Edit.of(was, now)))
    }

    mill.take_off_list("Max")
    tab = mill.ann.open_tab("/buildings/{mill.id}")
    tab.click("History")
    expect tab.texts(css("main li div span")) == [
      "Took Max off the list",
      "Changed Al's hours and name to Alan",
      "Moved Max to place 2 in the calling order",
      "Marked Al as away Wed Mar 3 – Fri Mar 5",
      "Corrected Zoe's number to 555-0199",
      "Flagged Zoe's number, 555-0101: Not in service",
      "Added Max, on 555-0103",
      "Added Al, on 555-0102",
      "Added Zoe, on 555-0101",
      "Added the building",
    ]
    expect tab.texts(css("main li small"))[4..6]
      == ["ann · Mon Mar 1, 09:00", "dee · Mon Mar 1, 09:00"]
  })
}

test "the history has a flag's taking back, all of one edit, a renaming and a check" {
  play(() => {
    school = town_of_four().school
    school.flag("Bea", :someone_else)
    school.dee.send(Server.flags.take_back(school.id, school.sheet().flagged[0].flag_id))
    bea = school.as_added("Bea")
    edited = Details { ..bea.details, note: "Caretaker", phone: "217-555-0121" }
    _ = school.ann.send(Server.keyholders.update(school.id, bea.id, Edit.of(bea.details, edited)))
    school.rename("Academy")
    school.ann.send(Server.buildings.confirm(school.id))
    expect school.history()[..4] == [
      "Checked that the list is still right",
      "Edited the details of Academy, 100 N Main St",
      "Changed Bea's note and number to 217-555-0121",
      "Took back the flag on Bea's number",
    ]
  })
}

test "the second page of history starts where the first one ends" with test_tabs {
  play(() => {
    ann = invited("ann")
    id = add_building(ann, "Depot")
    for i in 0..30 { _ = ann.send(Server.keyholders.add(id, details_of("K{i}"))) }
    tab = ann.open_tab("/buildings/{id}/history")
    expect tab.texts(css("main li div span")).last() == "Added K0, on 555-0100"
    tab.click("Older")
    expect tab.texts(css("main li div span")) == ["Added the building"]
  })
}
