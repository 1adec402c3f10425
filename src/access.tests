import calls { Edit, Seen }
import server/access_test { Customer }
import server/scenarios { TestClient, anonymous }
import server/two_worlds
import ../share/bookings { Booking }
import ../share/shift { hours }
import ../share/trips { Trip }
import ../share/wall_clock { Weekday, at, march_date }
import ./absences
import ./building { Premises }
import ./buildings
import ./center
import ./extra_hours
import ./flags
import ./helpers/accounts { invited, invited_with_id, signed_in }
import ./helpers/requests { add_building, flagging, listed }
import ./helpers/samples { details_of, trip }
import ./keyholders { Listed }
import ./main { play }
import ./people

// This fails if a user can see or change what's another's, or use what's only for staff. It finds
// each export by itself.
test "each route keeps users apart" with scenarios {
  set_time_limit(5m)
  access_test.run(play, set_up_users, [
    :shared("/_calls/account/join"),
    :shared("/_calls/reset/*"),
  ])
}

// The next three play a scene twice, changing only a secret, and fail if any route then sends an
// outsider something different.
test "a manager can't tell that another's building exists" with scenarios {
  set_time_limit(5m)
  two_worlds.run(play, worlds => {
    (ann, bo) = (invited("ann"), invited("bo"))
    added = worlds.secretly(owner: ann, outsiders: [bo, anonymous()], () => {
      reply =
        ann.post_call(Server.buildings.add(Premises { name: "Old Mill", address: "1 Race Street" }))
      _ = ann.send(Server.keyholders.add(reply.text_at(""), details_of("Zoe")))
      reply
    })

    try_to_write(bo, added.text_at(""), "any-id")
  })
}

test "a dispatcher can't tell the number of someone who is away" with scenarios {
  set_time_limit(5m)
  two_worlds.run(play, worlds => {
    (ann, dee) = (invited("ann"), invited("dee", :dispatcher))
    id = add_building(ann, "Old Mill")
    zoe = ann.send(Server.keyholders.add(id, details_of("Zoe")))
    ann.send(Server.absences.add(id, zoe, trip(1, 5)))
    _ = worlds.secretly_either(
      owner: ann,
      outsiders: [dee],
      () => ann.post_call(Server.flags.correct(id, zoe, Edit.of("555-0100", "555-0111"))),
      () => ann.post_call(Server.flags.correct(id, zoe, Edit.of("555-0100", "555-0122"))),
    )

    try_to_write(dee, id, zoe)
  })
}

test "only a supervisor can tell what someone's email address is" with scenarios {
  set_time_limit(5m)
  two_worlds.run(play, worlds => {
    (admin, bo) = (signed_in("admin"), invited("bo"))
    _ = worlds.secretly_either(
      owner: admin,
      outsiders: [bo, anonymous()],
      () => admin.post_call(Server.people.invite("Ann", "ann@example.com", :manager)),
      () => admin.post_call(Server.people.invite("Ann", "amy@example.com", :manager)),
    )

    try_to_write(bo, "any-id", "any-id")
  })
}

// two_worlds can't make up these calls' arguments.
fn try_to_write(outsider: TestClient, id: Str, keyholder_id: Str) {
  guess = details_of("Zoe", "555-0111")
  _ = outsider.post_call(Server.keyholders.add(id, guess))
  _ = outsider.post_call(Server.keyholders.update(id, keyholder_id, Edit.of(guess, guess)))
  _ = outsider.post_call(Server.keyholders.move(id, keyholder_id, none))
  _ = outsider.post_call(Server.keyholders.remove(id, Seen.of(Listed {
    id: keyholder_id,
    details: guess,
  })))

  _ = outsider.post_call(Server.absences.add(id, keyholder_id, trip(3, 5)))
  naming: Edit<Text?> = Edit.of(none, Text(keyholder_id))
  _ = outsider.post_call(Server.absences.set_stand_in(id, keyholder_id, "any-id", naming))
  _ = outsider.post_call(Server.extra_hours.add(id, one_night(keyholder_id)))
  _ = outsider.post_call(Server.center.set_zone(Edit.of(none, "UTC")))
}

fn one_night(keyholder_id: Str) -> Booking {
  (start_day, end_day) = (march_date(10), march_date(11))
  Booking { keyholder_id, start_day, starts_at: at("18:00"), end_day, ends_at: at("06:00") }
}

const not_for_managers = """
  /_calls/people/* /_calls/dispatch/* /_calls/flags/raise /_calls/flags/take_back
  /_calls/watch_list/* /_calls/notices/* /_calls/handover/*
  /_calls/center/* except /_calls/center/clock
  """

// What a dispatcher may use comes after `except`, so that a route that's added later is refused
// too.
const not_for_dispatchers = """
  /_calls/* except /_calls/account/* /_calls/reset/* /_calls/sign_out /_calls/session
  /_calls/center/clock /_calls/dispatch/* /_calls/flags/raise /_calls/flags/take_back
  /_calls/watch_list/* /_calls/notices/tell_manager
  """

// This is called for each of two users, on one server. If the test can't make an export work, it
// prints a line to add here, and a release waits for that.
fn set_up_users(name: Str) -> Customer {
  (user, signed_out, admin) = (invited(name), invited("old-{name}"), signed_in("admin"))
  expect signed_out.post("/_calls/sign_out", "").status() == 204
  (dispatcher, (leaver, leaver_id)) =
    (invited("desk-{name}", :dispatcher), invited_with_id("left-{name}", :dispatcher))
  set_up_building(user, dispatcher, name)
  Customer {
    people: [user],
    staff: [copy admin, copy dispatcher],  // They may see every user's data.
    staff_only: [not_for_managers],
    refused: [(signed_out, "/_calls/account/me"), (dispatcher, not_for_dispatchers)],
    leavers: [(leaver, admin.new_call(Server.people.set_disabled(leaver_id, true)))],
  }
}

// These calls show the test how to use the exports whose arguments it can't make up.
fn set_up_building(manager: TestClient, dispatcher: TestClient, name: Str) {
  id = add_building(manager, "{name} house", "1 {name} street")
  (first, second) = (details_of("{name} first"), details_of("{name} second"))
  first_id = manager.send(Server.keyholders.add(id, first))
  second_id = manager.send(Server.keyholders.add(id, second))
  _ = manager.send(Server.keyholders.add(id, details_of("{name} third")))

  // An edit only works if it begins from what's saved, so the test can't vary its days by itself.
  for day in Weekday.all {
    one_day = details_of("{name} {day.name}", hours: [hours([day], "08:00", "16:00")])
    one_day_id = manager.send(Server.keyholders.add(id, one_day))
    _ = manager.send(Server.keyholders.update(id, one_day_id, Edit.of(one_day, one_day)))
  }

  _ = manager.send(Server.keyholders.update(id, first_id, Edit.of(first, first)))
  with_times = Trip {
    ..trip(8, 9),
    leaves_at: at("18:00"),
    back_at: at("07:00"),
    stand_in_id: second_id,
  }

  for days in [trip(3, 5), with_times] { manager.send(Server.absences.add(id, first_id, days)) }
  absence_id = copy manager.send(Server.keyholders.list(id))[0].absences[0].id
  manager.send(Server.absences.cancel(id, first_id, absence_id))
  kept_id = copy manager.send(Server.keyholders.list(id))[0].absences[0].id
  _ = manager.send(
    Server.absences.set_stand_in(id, first_id, kept_id, Edit.of(second_id, second_id))
  )
  for _ in 0..2 {
    manager.send(Server.extra_hours.add(id, one_night(first_id)))
  }

  extra_id = copy manager.send(Server.keyholders.list(id))[0].extra_hours[0].id
  manager.send(Server.extra_hours.cancel(id, first_id, extra_id))
  manager.send(Server.keyholders.move(id, second_id, first_id))

  raising = flagging(id, first_id, first.phone, :other, "{name} note")
  dispatcher.send(raising)
  dispatcher.send(Server.flags.take_back(id, manager.send(Server.flags.for_manager(id))[0].flag_id))
  dispatcher.send(raising)
  _ = manager.send(Server.flags.correct(id, second_id, Edit.of(second.phone, "555-0199")))
  third = Seen.of(listed(manager, id, "{name} third"))
  manager.send(Server.keyholders.remove(id, third, [absence_id, kept_id]))
}
