// Picking a building at the dispatcher's desk.
import test_tabs { BrowserTab, css }
import server/scenarios { main_host, wait }
import ./helpers/set_ups { town_of_four }
import ./main { play }

with scenarios

test "Enter opens nothing for words that aren't together and in order, but a click does"
    with test_tabs {
  play(() => {
    town = town_of_four()
    tab = town.dee.open_tab("/dispatch")
    for (typed, name, id) in [
      ("100 S Main St", "School", copy town.school.id),
      ("S Main St", "School", copy town.school.id),
      ("100 Main St", "School", copy town.school.id),
      ("40 E Elm St", "Depot", copy town.depot.id),
      ("5 Oak Ave", "Clinic", copy town.clinic.id),
      ("mill race", "The Mill", copy town.mill.id),
    ] {
      tab.visit("/dispatch")
      tab.type("Find a building", typed)
      tab.press("enter")
      expect tab.address() == "/dispatch" and tab.texts(css(".place strong")) == [name]
      tab.click(css(".place"))
      expect tab.address() == "/dispatch/{id}"
    }
  })
}

test "Enter opens a building by words from its name or its address" with test_tabs {
  play(() => {
    tab = town_of_four().dee.open_tab("/dispatch")
    for (typed, name) in [
      ("100 n. main", "School"),
      ("40 Oak Ave", "Clinic"),
      ("school", "School"),
      ("mill", "The Mill"),
      ("40 w el", "Depot"),
      ("1 Race", "The Mill"),
    ] {
      tab.type("Find a building", typed)
      tab.press("enter")
      expect tab.texts(css("h1")) == [name]
    }
  })
}

test "the list goes by any part of a word, Enter by its start, and neither knows Street for St"
    with test_tabs {
  play(() => {
    town = town_of_four()
    tab = town.dee.open_tab("/dispatch")
    tab.type("Find a building", "100 N Main Street")
    expect tab.is_visible("No building matches that.")
    tab.type("Find a building", "chool")
    tab.press("enter")
    expect tab.address() == "/dispatch" and tab.texts(css(".place strong")) == ["School"]
    tab.type("Find a building", "Main St")
    tab.press("enter")
    expect tab.address() == "/dispatch/{town.school.id}"
  })
}

test "while the server is stalled, a sheet stays up until another building is picked"
    with test_tabs {
  is_by_enter = each(false, true)
  play(() => {
    town = town_of_four()
    tab = town.dee.open_tab("/dispatch/{town.school.id}")
    wait(12s)  // so that it's refreshed during the stall
    main_host().pause(15s)
    wait(5s)
    expect tab.texts(css(".dial")) == ["217-555-0120"]
    if is_by_enter {
      tab.type("Find a building", "mill")
      tab.press("enter")
    } else {
      tab.click(css(".place", showing: "The Mill"))
    }

    expect tab.texts(css(".place[aria-current] strong")) == ["The Mill"]
    expect not tab.screen().contains("Bea") and not tab.screen().contains("555")
    expect tab.texts(css(".sheet-pane [role=status]")) == ["Loading…"]
    wait(11s)
    expect tab.texts(css(".dial")) == ["217-555-0102"] and not tab.screen().contains("Loading")
  })
}

table Pick | label: Str | phone: Str {
  mill     | "The Mill" | "217-555-0102"
  school   | "School"   | "217-555-0120"
  clinic   | "Clinic"   | "217-555-0142"
}

type Move = click(Pick) | enter(Pick) | back | back_from_flagging

data Step { is_stalled: Bool, moves: [Move; 2] }

// With `ends_much_later`, the last step comes after the five minutes for which Back keeps a screen.
test "however a building is picked, the desk has its numbers or says that it's loading" (
  steps: [Step; 3],
  ends_much_later: Bool,
) with test_tabs {
  set_time_limit(2m)
  play(() => {
    tab = town_of_four().dee.open_tab("/dispatch")
    var visited = List<Pick>()
    for i, step in steps {
      if ends_much_later and i == 2 {
        tab.hide()  // which makes the wait cheaper
        wait(6m)
        tab.show()
      }

      if step.is_stalled { main_host().pause(10s) }
      for move in step.moves {
        make(tab, move, edit visited)
        check_desk(tab, visited.last(), step.is_stalled)
      }

      if step.is_stalled { wait(11s) }
      check_desk(tab, visited.last(), false)
    }
  })
}

fn make(tab: BrowserTab, move: Move, edit visited: List<Pick>) {
  match move {
    :click(pick) | :enter(pick) => {
      tab.type("Find a building", pick.label)
      if move is :click(_) { tab.click(css(".place")) } else { tab.press("enter") }
      if visited.last() != pick { visited.push(pick) }
    }
    :back | :back_from_flagging => {
      if visited.pop() is none { return }
      if move is :back_from_flagging and tab.is_visible(css("ol button")) {
        tab.click(css("ol button"))
      }

      tab.back()
    }
  }
}

fn check_desk(tab: BrowserTab, picked: Pick?, may_be_loading: Bool) {
  for other in Pick.all {
    if other == picked { continue }
    expect not tab.screen().contains(other.phone) and tab.title() != other.label
    expect not tab.has_text(css(".sheet-pane"), other.label)
  }

  pick = picked else return
  if may_be_loading and tab.is_visible("Loading…") { return }
  expect tab.texts(css(".dial")) == [pick.phone] and tab.title() == pick.label
}

test "a sheet goes at Back even if a flag on it is still unanswered, and that flag is saved"
    with test_tabs {
  play(() => {
    town = town_of_four()
    tab = town.dee.open_tab("/dispatch/{town.mill.id}?from=cad#top")
    tab.click(css(".place", showing: "School"))
    tab.click("Flag Bea's number as wrong")
    main_host().pause(10s)
    tab.click("Flag this number")
    tab.back()
    check_desk(tab, Pick.mill, true)
    wait(15s)
    check_desk(tab, Pick.mill, false)
    expect town.school.sheet().flagged.size == 1
  })
}
