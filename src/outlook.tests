import test_tabs { css }
import server/scenarios { TestClient, wait }
import ../share/shift { any_time, hours, weekdays }
import ../share/wall_clock { Weekday }
import ./absences
import ./dispatch
import ./flags { flag_zoe }
import ./helpers/accounts { invited }
import ./helpers/clock { go_to }
import ./helpers/reading { gaps_listed }
import ./helpers/requests { add_building, listed }
import ./helpers/samples { details_of, trip }
import ./keyholders
import ./main { play }
import ./town { open_town }

with scenarios

pub data Mill { id: Text, zoe: Text, al: Text, max: Text }

// Zoe has workdays, Al has every night and Max has Saturdays, which leaves Sundays from 06:00 to
// 18:00.
pub fn add_mill(manager: TestClient) -> Mill {
  id = add_building(manager, "Old Mill")
  ids = [
    details_of("Zoe", "555-0101", [hours(weekdays, "06:00", "20:00")]),
    details_of("Al", "555-0102", [hours(Weekday.all, "18:00", "06:00")]),
    details_of("Max", "555-0103", [hours([:saturday], "00:00", "00:00")]),
  ].map(details => manager.send(Server.keyholders.add(id, details)))
  Mill { id, zoe: ids[0], al: ids[1], max: ids[2] }
}

fn on_day(day: Str, selector: Str) -> Text { css(".day[aria-label='{day}'] {selector}") }

test "the chart and its list show each gap, and why" with test_tabs {
  play(() => {
    ann = invited("ann")
    mill = add_mill(ann)
    ann.send(Server.absences.add(mill.id, mill.al, trip(7, 8)))
    tab = ann.open_tab("/buildings/{mill.id}")
    expect gaps_listed(tab) == [
      "Sun Mar 7, 00:00 to Mon Mar 8, 06:00 30 h · Al is away. The rest is outside everyone's hours.",
      "Mon Mar 8, 20:00–24:00 4 h · Al is away.",
      "Sun Mar 14, 06:00–18:00 12 h · Outside everyone's hours.",
    ]
    expect tab.texts(css(".stats dd"))
      == ["Zoe", "until 20:00", "Sun Mar 7, 00:00", "for 30 h", "46 h", "in 3 gaps"]

    expect tab.count(css(".day")) == 14 and tab.count(css(".bar.gap")) == 4
    expect tab.texts(on_day("Mon Mar 1", ".bar")) == ["Zoe", "Zoe +1", "Al"]
    expect tab.texts(on_day("Sun Mar 7", ".bar")) == ["00:00–24:00"]
    expect tab.texts(on_day("Mon Mar 8", ".gap")) == ["00:00–06:00", "20:00–24:00"]
    expect tab.name_of(on_day("Tue Mar 2", ".several")) == "Tue Mar 2, 18:00–20:00: Zoe, Al"
  })
}

test "the keyboard can find out who is behind each bar, and when" with test_tabs {
  play(() => {
    ann = invited("ann")
    tab = ann.open_tab("/buildings/{add_mill(ann).id}")
    tab.focus("More about this building")
    for (key, tip) in [
      ("tab", "Mon Mar 1, 09:00–18:00: Zoe"),
      ("right", "Mon Mar 1, 18:00–20:00: Zoe, Al"),
      ("down", "Tue Mar 2, 18:00–20:00: Zoe, Al"),
      ("left", "Tue Mar 2, 06:00–18:00: Zoe"),
      ("left", "Mon Mar 1, 20:00 to Tue Mar 2, 06:00: Al"),
      ("up", "Mon Mar 1, 09:00–18:00: Zoe"),
    ] {
      tab.press(key)
      wait(1s)
      expect tab.texts(css("[role=tooltip]")) == [tip]
    }

    for key in ["left", "up"] { tab.press(key) }
    expect tab.is_focused("Mon Mar 1, 09:00–18:00: Zoe")
    for _ in 0..6 { tab.press("down") }
    wait(1s)
    expect tab.has_text(css("[role=tooltip]"), "Sun Mar 7, 06:00–18:00: nobody.")
    tab.press("tab")
    expect tab.is_focused("Fill this gap, Sun Mar 7, 06:00–18:00")
  })
}

test "a long list of gaps is folded until it's asked for" with test_tabs {
  play(() => {
    ann = invited("ann")
    id = add_building(ann, "Depot")
    days = details_of("Zoe", hours: [hours(Weekday.all, "08:00", "20:00")])
    _ = ann.send(Server.keyholders.add(id, days))
    tab = ann.open_tab("/buildings/{id}")
    expect gaps_listed(tab).size == 6
    tab.click("Show all 14 gaps")
    expect gaps_listed(tab)[13] == "From Sun Mar 14, 20:00 4 h · Outside everyone's hours."
  })
}

test "a gap is drawn at its hours" with test_tabs {
  play(() => {
    ann = invited("ann")
    tab = ann.open_tab("/buildings/{add_mill(ann).id}")
    day = tab.bounding_box(on_day("Sun Mar 7", ".track"))
    gap = tab.bounding_box(on_day("Sun Mar 7", ".gap"))
    expect (gap.x - (day.x + day.width / 4.0)).abs() < 1.0
      and (gap.width - day.width / 2.0).abs() < 1.0
  })
}

test "an empty list is all gap, until someone is added on another device" with test_tabs {
  play(() => {
    ann = invited("ann")
    id = add_building(ann, "Depot")
    tab = ann.open_tab("/buildings/{id}")
    expect gaps_listed(tab) == ["From Mon Mar 1, 09:00 327 h · Outside everyone's hours."]
    expect tab.texts(css(".stats dd"))
      == ["Nobody", "for these two weeks", "Now", "for 327 h or more", "327 h", "in 1 gap"]

    _ = ann.send(Server.keyholders.add(id, details_of("Zoe", hours: [any_time()])))
    wait(5s)
    expect tab.count(css(".bar.gap")) == 0 and gaps_listed(tab).is_empty()
    expect tab.texts(css(".stats dd"))
      == ["Zoe", "for these two weeks", "None", "in these two weeks", "0 min", "in 0 gaps"]
  })
}

test "a chart that's left open moves on at midnight" with test_tabs {
  play(() => {
    ann = invited("ann")
    mill = add_mill(ann)
    wait(14h + 59m)
    tab = ann.open_tab("/buildings/{mill.id}")
    expect tab.texts(css(".date")).last() == "Sun Mar 14"
    wait(80s)
    expect tab.texts(css(".date")).last() == "Mon Mar 15"
    expect tab.texts(css(".stats dd"))[..2] == ["Al", "until 06:00"]
  })
}

test "the first call lasts until someone else is first, and the sheet's until they're off"
    with test_tabs {
  play(() => {
    town = open_town()
    tab = town.ann.open_tab("/buildings/{town.mill}")
    expect tab.texts(css(".stats dd"))[..2] == ["Al", "until 08:00 tomorrow"]
    contacts = town.dee.send(Server.dispatch.call_sheet(town.mill)).contacts
    expect contacts.map(it => (it.name, it.until)) == [("Al", none)]

    go_to(12, "09:00")
    tab.reload()
    expect tab.texts(css(".stats dd"))[..2] == ["Max", "until 18:00"]
    max_id = listed(town.ann, town.mill, "Max").id
    town.ann.send(Server.keyholders.move(town.mill, contacts[0].id, max_id))
    wait(3s)
    expect tab.texts(css(".stats dd"))[..2] == ["Al", "for these two weeks"]
  })
}

test "a manager's first screen sums up each of their buildings" with test_tabs {
  play(() => {
    (ann, bo) = (invited("ann"), invited("bo"))
    mill = add_mill(ann)
    _ = ann.send(Server.keyholders.add(add_building(ann, "annex"), details_of("Bea")))
    _ = add_building(bo, "Depot")
    tab = ann.open_tab("/")
    expect tab.texts(css(".card h2")) == ["annex", "Old Mill"]
    expect tab.texts(css(".verdict")) == [
      "Covered around the clock No gaps in two weeks",
      "Next gap: Sun Mar 7, 06:00 24 h without cover in two weeks",
    ]
    sunday = css(".weeks > :nth-child(7) .gap")
    expect (tab.attribute(sunday, "y"), tab.attribute(sunday, "height")) == ("360", "720")

    invited("dee", :dispatcher).send(flag_zoe(mill))
    wait(2s)
    expect tab.texts(css(".verdict"))[1]
      == "Nobody could open up now 141 h without cover in two weeks"
    expect tab.texts(css(".badge")) == ["1 keyholder", "1 wrong number", "3 keyholders"]
  })
}
