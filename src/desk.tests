// Picking a building at the dispatcher's desk. Every answer here was worked out by hand.
import test_tabs { css }
import server/scenarios { main_host, wait }
import ./main { play }
import ./town { open_town }

with scenarios

test "Enter opens nothing for words that aren't together and in order, but a click does"
    with test_tabs {
  play(() => {
    town = open_town()
    tab = town.dee.open_tab("/dispatch")
    for (typed, name, id) in [
      ("100 S Main St", "School", copy town.school),
      ("S Main St", "School", copy town.school),
      ("100 Main St", "School", copy town.school),
      ("40 E Elm St", "Depot", copy town.depot),
      ("5 Oak Ave", "Clinic", copy town.clinic),
      ("mill race", "The Mill", copy town.mill),
    ] {
      tab.visit("/dispatch")
      tab.type("Find a building", typed)
      tab.press("enter")
      expect tab.address() == "/dispatch" and tab.texts(css(".place strong")) == [name]
      tab.click(css(".place"))
      expect tab.address() == "/dispatch/{id}"
    }
  })
}

test "Enter opens a building by words from its name or its address" with test_tabs {
  play(() => {
    tab = open_town().dee.open_tab("/dispatch")
    for (typed, name) in [
      ("100 n. main", "School"),
      ("40 Oak Ave", "Clinic"),
      ("school", "School"),
      ("mill", "The Mill"),
      ("40 w el", "Depot"),
      ("1 Race", "The Mill"),
    ] {
      tab.type("Find a building", typed)
      tab.press("enter")
      expect tab.texts(css("h1")) == [name]
    }
  })
}

test "while the server is stalled, a sheet stays up until another building is picked"
    with test_tabs {
  is_by_enter = each(false, true)
  play(() => {
    town = open_town()
    tab = town.dee.open_tab("/dispatch/{town.school}")
    wait(12s)  // so that it's refreshed during the stall
    main_host().pause(15s)
    wait(5s)
    expect tab.texts(css(".dial")) == ["217-555-0120"]
    if is_by_enter {
      tab.type("Find a building", "mill")
      tab.press("enter")
    } else {
      tab.click(css(".place", showing: "The Mill"))
    }

    expect tab.texts(css(".place[aria-current] strong")) == ["The Mill"]
    expect not tab.screen().contains("Bea") and not tab.screen().contains("555")
    expect tab.texts(css(".sheet-pane [role=status]")) == ["Loading the call sheet…"]
    wait(11s)
    expect tab.texts(css(".dial")) == ["217-555-0102"] and not tab.screen().contains("Loading")
  })
}
