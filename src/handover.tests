import test_tabs { css }
import server/scenarios { wait }
import ./helpers/accounts { id_of, invited, invited_with_id, signed_in }
import ./helpers/requests { handing_over }
import ./helpers/set_ups { mill_with_sunday_gaps }
import ./main { play }
import ./people

with scenarios

test "a building that's handed over leaves one manager's screen, and comes to the other's"
    with test_tabs {
  play(() => {
    (mill, bo) = (mill_with_sunday_gaps(), invited("bo"))
    (anns_page, office) =
      (mill.ann.open_tab("/buildings/{mill.id}"), signed_in("admin").open_tab("/tonight"))
    office.click("Hand over Old Mill")
    office.type("New manager", "bo")
    office.click("bo (bo@example.com)")
    office.click("Hand it over")
    wait(20s)
    expect anns_page.is_visible("That building wasn't found. It may have been removed.")
    expect not anns_page.has_text(css("body"), "555-0101")
    expect bo.open_tab("/buildings/{mill.id}").texts(css(".who strong")) == ["Zoe", "Al", "Max"]
    expect bo.send(Server.history.page(mill.id, none)).lines[0].text == "Handed the building to bo"
  })
}

test "only a supervisor hands over, only to an active manager, and only as they saw it"
    with test_tabs {
  play(() => {
    (mill, supervisor) = (mill_with_sunday_gaps(), signed_in("admin"))
    ((bo, bo_id), (_, cy_id)) = (invited_with_id("bo"), invited_with_id("cy"))
    expect not mill.dee.open_tab("/tonight").is_visible("Hand over Old Mill")
    for client in [copy mill.ann, bo, copy mill.dee] {
      expect client.send(handing_over(mill.id, mill.ann_id, bo_id)) fails e
        and e.message == "Only a supervisor can do that."
    }

    supervisor.send(Server.people.set_disabled(cy_id, true))
    for id in [cy_id, id_of(supervisor, "dee"), "nobody"] {
      expect supervisor.send(handing_over(mill.id, mill.ann_id, id)) fails e
        and e.message == "Choose a manager who has an active account."
    }

    supervisor.send(handing_over(mill.id, mill.ann_id, bo_id))
    expect supervisor.send(handing_over(mill.id, mill.ann_id, mill.ann_id)) fails e
      and e.code == "changed_elsewhere"
  })
}
