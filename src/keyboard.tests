// What a mouse can find out on the page, the keyboard can too. Add each new screen here.
import test_tabs { css }
import server/scenarios { TestClient }
import ./helpers/accounts { signed_in }
import ./helpers/set_ups { mill_with_sunday_gaps }
import ./main { play }

with scenarios

test "no screen has a tip that only a mouse can reach" with test_tabs {
  play(() => {
    (mill, desk) = (mill_with_sunday_gaps(), signed_in("admin"))
    desk.send(mill.flagging("Zoe", :not_in_service))
    check_tips(mill.ann, ["/buildings/{mill.id}", "/buildings", "/buildings/{mill.id}/history"])
    check_tips(desk, ["/dispatch/{mill.id}", "/tonight", "/people", "/settings", "/account"])
  })
}

// A browser shows a `title` only under the pointer, and a `data-tip` shows at the focus too. The
// title of a table's sort button only repeats what's written on it.
fn check_tips(person: TestClient, addresses: [Text]) {
  tab = person.open_tab("/")
  for address in addresses {
    tab.visit(address)
    expect tab.count(css("body [title]:not(.table-sort), [data-tip]:not([tabindex], a, button)"))
      == 0
  }
}
