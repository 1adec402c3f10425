import test_tabs { css }
import server/scenarios
import ./absences
import ./helpers/accounts { invited }
import ./helpers/requests { add_building }
import ./helpers/samples { details_of, trip }
import ./helpers/set_ups { mill_with_sunday_gaps }
import ./keyholders
import ./main { play }

with scenarios

test "the watch list puts the worst covered first, and looks just 24 hours ahead" with test_tabs {
  play(() => {
    (mill, bo) = (mill_with_sunday_gaps(), invited("bo"))
    mill.flag("Zoe", :not_in_service)
    for (name, day_away) in [("Annex", 3), ("Depot", 2)] {
      id = add_building(bo, name, "9 Yard Lane")
      bea = bo.send(Server.keyholders.add(id, details_of("Bea")))
      bo.send(Server.absences.add(id, bea, trip(day_away, day_away)))
    }

    tab = mill.dee.open_tab("/")
    tab.click("Tonight")
    expect tab.is_visible("Buildings with a gap in the next 24 hours: 2 of 3")
    expect tab.texts(css("tbody tr")) == [
      "Old Mill 1 Race Street Nobody now Tell the manager 12 h 1 ann",
      "Depot 9 Yard Lane Nobody from 00:00 tomorrow Tell the manager 9 h – bo",
      "Annex 9 Yard Lane Covered – – bo",
    ]
    depots_gap = css("rect[width='540'][x='900']")
    expect tab.count(depots_gap) == 1 and tab.count(css(".strip rect")) == 3
    expect mill.ann.send(Server.watch_list.next_day()) fails e and e.kind is :forbidden
  })
}
