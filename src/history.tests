import calls { Edit, Seen }
import test_tabs { css }
import server/scenarios
import ./absences
import ./flags { flag_zoe }
import ./helpers/accounts { invited }
import ./helpers/requests { add_building, listed }
import ./helpers/samples { details_of, trip }
import ./keyholders
import ./main { play }
import ./outlook { add_mill }

with scenarios

test "the history says who did what, newest first" with test_tabs {
  play(() => {
    (ann, dee) = (invited("ann"), invited("dee", :dispatcher))
    mill = add_mill(ann)
    dee.send(flag_zoe(mill))
    _ = ann.send(Server.flags.correct(mill.id, mill.zoe, Edit.of("555-0101", "555-0199")))
    ann.send(Server.absences.add(mill.id, mill.al, trip(3, 5)))
    ann.send(Server.keyholders.move(mill.id, mill.max, mill.al))
    was = listed(ann, mill.id, "Al").details
    for now in [copy was, details_of("Alan", "555-0102")] {
      _ = ann.send(Server.keyholders.update(mill.id, mill.al, Edit.of(was, now)))
    }

    ann.send(Server.keyholders.remove(mill.id, Seen.of(listed(ann, mill.id, "Max"))))
    tab = ann.open_tab("/buildings/{mill.id}")
    tab.click("History")
    expect tab.texts(css("main li div span")) == [
      "Took Max off the list",
      "Changed Al's hours and name to Alan",
      "Moved Max to place 2 in the calling order",
      "Marked Al as away Wed Mar 3 – Fri Mar 5",
      "Corrected Zoe's number to 555-0199",
      "Flagged Zoe's number, 555-0101: Not in service",
      "Added Max, on 555-0103",
      "Added Al, on 555-0102",
      "Added Zoe, on 555-0101",
      "Added the building",
    ]
    expect tab.texts(css("main li small"))[4..6]
      == ["ann · Mon Mar 1, 09:00", "dee · Mon Mar 1, 09:00"]
  })
}

test "the second page of history starts where the first one ends" with test_tabs {
  play(() => {
    ann = invited("ann")
    id = add_building(ann, "Depot")
    for i in 0..30 { _ = ann.send(Server.keyholders.add(id, details_of("K{i}"))) }
    tab = ann.open_tab("/buildings/{id}/history")
    expect tab.texts(css("main li div span")).last() == "Added K0, on 555-0100"
    tab.click("Older")
    expect tab.texts(css("main li div span")) == ["Added the building"]
  })
}
