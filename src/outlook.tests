import test_tabs { css }
import server/scenarios { wait }
import ../share/shift { any_time, hours }
import ../share/wall_clock { Weekday }
import ./helpers/accounts { invited }
import ./helpers/clock { go_to }
import ./helpers/reading { gaps_listed }
import ./helpers/requests { add_building }
import ./helpers/samples { details_of, trip }
import ./helpers/set_ups { mill_with_sunday_gaps, town_of_four }
import ./keyholders
import ./main { play }

with scenarios

fn on_day(day: Str, selector: Str) -> Text { css(".day[aria-label='{day}'] {selector}") }

test "the chart and its list show each gap, and why" with test_tabs {
  play(() => {
    mill = mill_with_sunday_gaps()
    mill.mark_away("Al", trip(7, 8))
    tab = mill.ann.open_tab("/buildings/{mill.id}")
    expect gaps_listed(tab) == [
      "Sun Mar 7, 00:00 to Mon Mar 8, 06:00 30 h · Al is away. The rest is outside everyone's hours.",
      "Mon Mar 8, 20:00–24:00 4 h · Al is away.",
      "Sun Mar 14, 06:00–18:00 12 h · Outside everyone's hours.",
    ]
    expect tab.texts(css(".stats dd"))
      == ["Zoe", "until 20:00", "Sun Mar 7, 00:00", "for 30 h", "46 h", "in 3 gaps"]

    expect tab.count(css(".day")) == 14 and tab.count(css(".bar.gap")) == 4
    expect tab.texts(on_day("Mon Mar 1", ".bar")) == ["Zoe", "Zoe +1", "Al"]
    expect tab.texts(on_day("Sun Mar 7", ".bar")) == ["00:00–24:00"]
    expect tab.texts(on_day("Mon Mar 8", ".gap")) == ["00:00–06:00", "20:00–24:00"]
    expect tab.name_of(on_day("Tue Mar 2", ".several")) == "Tue Mar 2, 18:00–20:00: Zoe, Al"
  })
}

test "the keyboard can find out who is behind each bar, and when" with test_tabs {
  play(() => {
    mill = mill_with_sunday_gaps()
    tab = mill.ann.open_tab("/buildings/{mill.id}")
    tab.focus("More about this building")
    for (key, tip) in [
      ("tab", "Mon Mar 1, 09:00–18:00: Zoe"),
      ("right", "Mon Mar 1, 18:00–20:00: Zoe, Al"),
      ("down", "Tue Mar 2, 18:00–20:00: Zoe, Al"),
      ("left", "Tue Mar 2, 06:00–18:00: Zoe"),
      ("left", "Mon Mar 1, 20:00 to Tue Mar 2, 06:00: Al"),
      ("up", "Mon Mar 1, 09:00–18:00: Zoe"),
    ] {
      tab.press(key)
      wait(1s)
      expect tab.texts(css("[role=tooltip]")) == [tip]
    }

    for key in ["left", "up"] { tab.press(key) }
    expect tab.is_focused("Mon Mar 1, 09:00–18:00: Zoe")
    for _ in 0..6 { tab.press("down") }
    wait(1s)
    expect tab.has_text(css("[role=tooltip]"), "Sun Mar 7, 06:00–18:00: nobody.")
    tab.press("tab")
    expect tab.is_focused("Fill this gap, Sun Mar 7, 06:00–18:00")
  })
}

test "a long list of gaps is folded until it's asked for" with test_tabs {
  play(() => {
    ann = invited("ann")
    id = add_building(ann, "Depot")
    days = details_of("Zoe", hours: [hours(Weekday.all, "08:00", "20:00")])
    _ = ann.send(Server.keyholders.add(id, days))
    tab = ann.open_tab("/buildings/{id}")
    expect gaps_listed(tab).size == 6
    tab.click("Show all 14 gaps")
    expect gaps_listed(tab)[13] == "From Sun Mar 14, 20:00 4 h · Outside everyone's hours."
  })
}

test "a gap is drawn at its hours" with test_tabs {
  play(() => {
    mill = mill_with_sunday_gaps()
    tab = mill.ann.open_tab("/buildings/{mill.id}")
    day = tab.bounding_box(on_day("Sun Mar 7", ".track"))
    gap = tab.bounding_box(on_day("Sun Mar 7", ".gap"))
    expect (gap.x - (day.x + day.width / 4.0)).abs() < 1.0
      and (gap.width - day.width / 2.0).abs() < 1.0
  })
}

test "an empty list is all gap, until someone is added on another device" with test_tabs {
  play(() => {
    ann = invited("ann")
    id = add_building(ann, "Depot")
    tab = ann.open_tab("/buildings/{id}")
    expect gaps_listed(tab) == ["From Mon Mar 1, 09:00 327 h · Outside everyone's hours."]
    expect tab.texts(css(".stats dd"))
      == ["Nobody", "for these two weeks", "Now", "for 327 h or more", "327 h", "in 1 gap"]

    _ = ann.send(Server.keyholders.add(id, details_of("Zoe", hours: [any_time()])))
    wait(5s)
    expect tab.count(css(".bar.gap")) == 0 and gaps_listed(tab).is_empty()
    expect tab.texts(css(".stats dd"))
      == ["Zoe", "for these two weeks", "None", "in these two weeks", "0 min", "in 0 gaps"]
  })
}

test "a chart that's left open moves on at midnight" with test_tabs {
  play(() => {
    mill = mill_with_sunday_gaps()
    wait(14h + 59m)
    tab = mill.ann.open_tab("/buildings/{mill.id}")
    expect tab.texts(css(".date")).last() == "Sun Mar 14"
    wait(80s)
    expect tab.texts(css(".date")).last() == "Mon Mar 15"
    expect tab.texts(css(".stats dd"))[..2] == ["Al", "until 06:00"]
  })
}

test "the first call lasts until someone else is first, and the sheet's until they're off"
    with test_tabs {
  play(() => {
    town = town_of_four()
    tab = town.ann.open_tab("/buildings/{town.mill.id}")
    expect tab.texts(css(".stats dd"))[..2] == ["Al", "until 08:00 tomorrow"]
    contacts = town.mill.sheet().contacts
    expect contacts.map(it => (it.name, it.until)) == [("Al", none)]

    go_to(12, "09:00")
    tab.reload()
    expect tab.texts(css(".stats dd"))[..2] == ["Max", "until 18:00"]
    max_id = town.mill.id_of("Max")
    town.ann.send(Server.keyholders.move(town.mill.id, contacts[0].id, max_id))
    wait(3s)
    expect tab.texts(css(".stats dd"))[..2] == ["Al", "for these two weeks"]
  })
}

test "a manager's first screen sums up each of their buildings" with test_tabs {
  play(() => {
    (mill, bo) = (mill_with_sunday_gaps(), invited("bo"))
    _ = mill.ann.send(Server.keyholders.add(add_building(mill.ann, "annex"), details_of("Bea")))
    _ = add_building(bo, "Depot")
    tab = mill.ann.open_tab("/")
    expect tab.texts(css(".card h2")) == ["annex", "Old Mill"]
    expect tab.texts(css(".verdict")) == [
      "Covered around the clock No gaps in two weeks",
      "Next gap: Sun Mar 7, 06:00 24 h without cover in two weeks",
    ]
    sunday = css(".weeks > :nth-child(7) .gap")
    expect (tab.attribute(sunday, "y"), tab.attribute(sunday, "height")) == ("360", "720")

    mill.flag("Zoe", :not_in_service)
    wait(2s)
    expect tab.texts(css(".verdict"))[1]
      == "Nobody could open up now 141 h without cover in two weeks"
    expect tab.texts(css(".badge")) == ["1 keyholder", "1 wrong number", "3 keyholders"]
  })
}
