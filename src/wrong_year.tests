// Time away and extra hours whose start has a slip in its year.
import calls { Edit }
import test_tabs { css }
import time { Date }
import server/scenarios { move_clock }
import ../share/bookings { Booking }
import ../share/trips { Trip }
import ../share/wall_clock { at }
import ./absences
import ./center
import ./extra_hours
import ./helpers/accounts { signed_in }
import ./helpers/reading { own_rows }
import ./helpers/set_ups { town_of_four }
import ./keyholders
import ./main { play }

with scenarios

const too_early = "That starts more than 365 days ago. Check the year."

fn date(text: Str) -> Date { Date.parse(text) else panic("not a date") }

test "extra hours from the year 27 are refused, and nothing is saved" with test_tabs {
  play(() => {
    town = town_of_four()
    (tab, saved) = (town.ann.open_tab("/buildings/{town.mill.id}"), own_rows())
    tab.click("Add extra hours for Rae")
    tab.type("Starts on", "0027-01-13")
    tab.type("Starts at", "18:00")
    tab.type("Ends on", "2027-01-14")
    tab.type("Ends at", "06:00")
    tab.click("Save")
    expect tab.is_visible(too_early) and own_rows() == saved
    tab.type("Starts on", "2027-01-13")
    tab.click("Save")
    expect tab.texts(css(".extra")) == ["Extra hours Wed Jan 13, 18:00 to Thu Jan 14, 06:00"]
  })
}

test "time away can start 365 days before today, and no earlier" with test_tabs {
  play(() => {
    town = town_of_four()
    (tab, saved) = (town.ann.open_tab("/buildings/{town.mill.id}"), own_rows())
    tab.click("Add time away for Al")
    tab.type("Last day away", "2027-01-15")
    for first_day in ["0027-01-13", "2026-01-10"] {
      tab.type("First day away", first_day)
      tab.click("Save")
      expect tab.is_visible(too_early) and own_rows() == saved
    }

    tab.type("First day away", "2026-01-11")
    tab.click("Save")
    expect town.mill.sheet().contacts.is_empty()
  })
}

test "a start is refused just when it's over 365 days before the center's today" {
  (zone, today) = each(("Pacific/Honolulu", "2027-01-11"), ("Pacific/Auckland", "2027-01-12"))
  play(() => {
    town = town_of_four()
    _ = signed_in("admin").send(Server.center.set_zone(Edit.of(none, Text(zone))))
    al = town.mill.id_of("Al")
    for days_back in [0, 364, 365, 366, 3650, 730_000] {
      first_day = Date.from_day_number(date(today).day_number() - days_back)
      for clock in [at("00:00"), at("23:59")] {
        last_day = date("2027-01-15")
        trip = Trip { first_day, leaves_at: clock, last_day }
        booking = Booking {
          keyholder_id: al,
          start_day: first_day,
          starts_at: clock,
          end_day: last_day,
          ends_at: clock,
        }

        for adding in [
          Server.absences.add(town.mill.id, al, trip),
          Server.extra_hours.add(town.mill.id, booking),
        ] {
          reply = town.ann.post_call(adding)
          expect if days_back > 365 { reply.contains(too_early) } else { reply.status() < 300 }
        }
      }
    }
  })
}

test "the year is what's pointed out, even if the end has the same slip" {
  play(() => {
    town = town_of_four()
    trip = Trip { first_day: date("0027-01-13"), last_day: date("0027-01-15") }
    adding = Server.absences.add(town.mill.id, town.mill.id_of("Al"), trip)
    expect town.ann.send(adding) fails e and e.message == too_early and e.field == "first_day"
  })
}

test "what's saved stays once its start is older than that, and can still get a stand-in" {
  play(() => {
    town = town_of_four()
    (al, rae) = (town.mill.id_of("Al"), town.mill.id_of("Rae"))
    long_trip = Trip { first_day: date("2026-01-11"), last_day: date("2027-01-15") }
    town.ann.send(Server.absences.add(town.mill.id, al, long_trip))
    move_clock(48h)
    town.ann.send(Server.absences.add(town.mill.id, al, Trip {
      ..long_trip,
      first_day: date("2027-01-15"),
    }))

    id = copy town.ann.send(Server.keyholders.list(town.mill.id))[1].absences[0].id
    _ = town.ann.send(Server.absences.set_stand_in(town.mill.id, al, id, Edit.of(none, some(rae))))
    expect town.mill.called() == ["Rae"]
  })
}
