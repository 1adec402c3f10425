import calls
import test_tabs { css }
import server/scenarios { wait }
import ./absences
import ./buildings
import ./helpers/accounts { invited }
import ./helpers/reading { calls_listed }
import ./helpers/requests { add_building }
import ./helpers/samples { details_of, trip }
import ./helpers/set_ups { mill_with_sunday_gaps }
import ./keyholder { Details }
import ./keyholders
import ./main { play }

with scenarios

test "a dispatcher finds a building among every manager's" with test_tabs {
  play(() => {
    tab = invited("eve", :dispatcher).open_tab("/")
    expect tab.is_visible("No manager has added a building yet.")
    mill = mill_with_sunday_gaps()
    _ = add_building(invited("bo"), "Café Millefeuille", "9 Yard Lane")
    wait(5s)
    expect tab.texts(css(".place"))
      == ["Café Millefeuille 9 Yard Lane Nobody", "Old Mill 1 Race Street 1 to call"]
    tab.type("Find a building", "yard cafe")
    expect tab.texts(css(".place strong")) == ["Café Millefeuille"]
    tab.type("Find a building", "mill")
    tab.press("enter")
    expect tab.address() == "/dispatch"
    tab.type("Find a building", "old mill")
    tab.press("enter")
    expect tab.address() == "/dispatch/{mill.id}"
    expect tab.texts(css("ol .person")) == ["Zoe Until 20:00"]
      and tab.texts(css(".dial")) == ["555-0101"]
    expect tab.is_visible("Next to be available: Al, from 18:00.")
    expect tab.is_visible("ann keeps this list. Last checked on Mon Mar 1, 09:00.")
  })
}

test "a dispatcher finds a building without knowing how its manager punctuated it" with test_tabs {
  play(() => {
    ann = invited("ann")
    _ = add_building(ann, "St Mary’s School", "5 N Main St")
    _ = add_building(ann, "Co-op", "9 Yard Lane")
    tab = invited("dee", :dispatcher).open_tab("/dispatch")
    for typed in ["St. Mary's", "st marys", "5 N. Main St.", "school, main"] {
      tab.type("Find a building", typed)
      expect tab.texts(css(".place strong")) == ["St Mary’s School"]
    }

    tab.type("Find a building", "coop")
    expect tab.texts(css(".place strong")) == ["Co-op"]
  })
}

test "Enter doesn't open a building whose address only contains the one that's typed"
    with test_tabs {
  play(() => {
    id = add_building(invited("ann"), "Depot", "21 Grace Street")
    tab = invited("dee", :dispatcher).open_tab("/dispatch")
    for typed in ["1 Grace Street", "2 Grace Street", "21 Race Street"] {
      tab.type("Find a building", typed)
      tab.press("enter")
      expect tab.address() == "/dispatch"
    }

    tab.type("Find a building", "21 gra")
    tab.press("enter")
    expect tab.address() == "/dispatch/{id}"
  })
}

test "an open sheet follows the clock, the manager's order and time away" with test_tabs {
  play(() => {
    mill = mill_with_sunday_gaps()
    wait(8h + 59m)
    tab = mill.dee.open_tab("/dispatch/{mill.id}")
    expect calls_listed(tab) == ["Zoe"]
    wait(80s)
    expect calls_listed(tab) == ["Zoe", "Al"]

    mill.ann.send(Server.keyholders.move(mill.id, mill.id_of("Al"), mill.id_of("Zoe")))
    wait(5s)
    expect tab.texts(css("ol .person")) == ["Al Until 06:00 tomorrow", "Zoe Until 20:00"]

    mill.mark_away("Al", trip(1, 3))
    mill.mark_away("Zoe", trip(1, 1))
    wait(5s)
    expect calls_listed(tab).is_empty() and tab.is_visible("Nobody is available at 18:00")
    expect tab.is_visible("Next to be available: Zoe, from 06:00 tomorrow.")
  })
}

test "a sheet has the directions, each note, and numbers that can be dialed" with test_tabs {
  play(() => {
    ann = invited("ann")
    premises = Premises { name: "Depot", address: "9 Yard Lane", directions: "Use the north gate." }
    id = ann.send(Server.buildings.add(premises))
    porter = Details { ..details_of("Bea", "+1 (217) 555-0142"), note: "Night porter" }
    for details in [porter, details_of("Cy")] { _ = ann.send(Server.keyholders.add(id, details)) }
    tab = invited("dee", :dispatcher).open_tab("/dispatch/{id}")
    expect tab.texts(css(".directions")) == ["Use the north gate."]
    expect tab.texts(css("ol .person")) == ["Bea Night porter", "Cy"]
    expect tab.attribute("+1 (217) 555-0142", "href") == "tel:+12175550142"
    expect tab.texts(css(".place .badge")) == ["2 to call"]
  })
}

test "a number that's written for callers abroad dials the person whom it's for" with test_tabs {
  play(() => {
    ann = invited("ann")
    id = add_building(ann, "Depot")
    links = [
      ("+44 (0) 7700 900 123", "tel:+447700900123"),
      ("(+44) 7700 900124", "tel:+447700900124"),
      ("1+217 555 0142", "tel:12175550142"),
    ]
    for (phone, _) in links {
      _ = ann.send(Server.keyholders.add(id, details_of("Bea", phone)))
    }

    tab = invited("dee", :dispatcher).open_tab("/dispatch/{id}")
    for (phone, link) in links { expect tab.attribute(phone, "href") == link }
  })
}

test "someone who is away for the whole two weeks isn't said to be next" with test_tabs {
  play(() => {
    ann = invited("ann")
    id = add_building(ann, "Depot")
    bea = ann.send(Server.keyholders.add(id, details_of("Bea")))
    ann.send(Server.absences.add(id, bea, trip(1, 31)))
    tab = invited("dee", :dispatcher).open_tab("/dispatch/{id}")
    expect tab.texts(css(".relief")) == ["Nobody is due in the coming two weeks."]
  })
}

test "the calling order goes by the center's clock, and has nobody else's number" {
  play(() => {
    (mill, sue) = (mill_with_sunday_gaps(), invited("sue", :supervisor))

    // It's 03:00 there.
    _ = sue.send(Server.center.set_zone(calls.Edit.of(none, "America/Chicago")))
    reply = sue.post_call(Server.dispatch.call_sheet(mill.id))
    expect reply.contains("555-0102")
      and not reply.contains("555-0101")
      and not reply.contains("555-0103")
  })
}

test "a manager can't use the dispatcher's desk, even for their own building" {
  play(() => {
    mill = mill_with_sunday_gaps()
    expect mill.ann.send(Server.dispatch.directory()) fails e
      and e.message == "Only a dispatcher can do that."
    expect mill.ann.send(Server.dispatch.call_sheet(mill.id)) fails e and e.kind is :forbidden
  })
}

test "a sheet that can't be kept up to date says so" with test_tabs {
  play(() => {
    mill = mill_with_sunday_gaps()
    tab = mill.dee.open_tab("/dispatch/{mill.id}")
    tab.set_network(:offline)
    wait(1m)
    expect tab.has_text(css("body"), "couldn't be brought up to date")
    expect tab.is_visible("Call in this order, as of 09:00")
  })
}

test "a flagged building's screens fit on a phone" with test_tabs {
  play(() => {
    mill = mill_with_sunday_gaps()
    _ = mill.ann.send(Server.keyholders.add(mill.id, details_of("Bea", "+44 (0) 7700 900 123")))
    mill.flag("Zoe", :not_in_service)
    for tab in [
      mill.ann.open_tab("/buildings/{mill.id}"),
      mill.dee.open_tab("/dispatch/{mill.id}"),
    ] {
      tab.resize(360, 800)
      expect not tab.overflows_horizontally(css("html, main"))
    }
  })
}

test "the form for flagging opens in the center of the window" with test_tabs {
  play(() => {
    mill = mill_with_sunday_gaps()
    tab = mill.dee.open_tab("/dispatch/{mill.id}")
    tab.click("Flag Zoe's number as wrong")
    for (width, height) in [(1280, 800), (360, 800)] {
      tab.resize(width, height)
      wait(1s)
      box = tab.bounding_box(css("dialog"))
      expect box.x > 0.0 and (box.x + box.width / 2.0 - F64(width) / 2.0).abs() < 1.0
      expect box.y > 0.0 and (box.y + box.height / 2.0 - F64(height) / 2.0).abs() < 1.0
    }
  })
}

test "a phone shows all of a flag's line, with its note" with test_tabs {
  play(() => {
    mill = mill_with_sunday_gaps()
    note = each("A pizza shop answered, and has never heard of her.", "x".repeat(200))
    mill.flag("Zoe", :someone_else, note: note)
    tab = mill.dee.open_tab("/dispatch/{mill.id}")
    tab.resize(360, 800)
    expect tab.has_text(css(".list small"), note)
    expect not tab.overflows_horizontally(css("html, main, .list li, .list li *"))
  })
}
