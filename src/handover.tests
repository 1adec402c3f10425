import test_tabs { css }
import server/scenarios { wait }
import ./helpers/accounts { invited, invited_with_id, signed_in }
import ./helpers/requests { handing_over }
import ./main { play }
import ./outlook { add_mill }
import ./people

with scenarios

test "a building that's handed over leaves one manager's screen, and comes to the other's"
    with test_tabs {
  play(() => {
    (ann, bo) = (invited("ann"), invited("bo"))
    mill = add_mill(ann)
    (anns_page, office) =
      (ann.open_tab("/buildings/{mill.id}"), signed_in("admin").open_tab("/tonight"))
    office.click("Hand over Old Mill")
    office.type("New manager", "bo")
    office.click("bo (bo@example.com)")
    office.click("Hand it over")
    wait(20s)
    expect anns_page.is_visible("That building wasn't found. It may have been removed.")
    expect not anns_page.has_text(css("body"), "555-0101")
    expect bo.open_tab("/buildings/{mill.id}").texts(css(".who strong")) == ["Zoe", "Al", "Max"]
    expect bo.send(Server.history.page(mill.id, none)).lines[0].text == "Handed the building to bo"
  })
}

test "only a supervisor hands over, only to an active manager, and only as they saw it"
    with test_tabs {
  play(() => {
    ((ann, ann_id), (bo, bo_id), (_, cy_id)) =
      (invited_with_id("ann"), invited_with_id("bo"), invited_with_id("cy"))
    ((dee, dee_id), supervisor) = (invited_with_id("dee", :dispatcher), signed_in("admin"))
    mill = add_mill(ann)
    expect not dee.open_tab("/tonight").is_visible("Hand over Old Mill")
    for client in [ann, bo, dee] {
      expect client.send(handing_over(mill.id, ann_id, bo_id)) fails e
        and e.message == "Only a supervisor can do that."
    }

    supervisor.send(Server.people.set_disabled(cy_id, true))
    for id in [cy_id, dee_id, "nobody"] {
      expect supervisor.send(handing_over(mill.id, ann_id, id)) fails e
        and e.message == "Choose a manager who has an active account."
    }

    supervisor.send(handing_over(mill.id, ann_id, bo_id))
    expect supervisor.send(handing_over(mill.id, ann_id, ann_id)) fails e
      and e.code == "changed_elsewhere"
  })
}
