import calls { Edit, Seen }
import server/access_test { Customer }
import server/request_search
import server/scenarios { Reply, TestClient, anonymous, wait }
import server/two_worlds
import ./helpers/accounts { driver, invited, joined, secretary }
import ./helpers/setup { Ids, open_port }
import ./helpers/trips {
  case_for, correct_trip, current, evidence_for, get_in, newest, report_long, report_trip,
  say_still_here, typed,
}
import ./lines
import ./main { play }
import ./my_trips
import ./people
import ./report
import ./reporting
import ./review

// Reports a trip as the page does when neither press gets through.
fn save_two_minutes(member: TestClient, ids: Ids) {
  wait(1m)
  now = member.send(Server.my_trips.present()).now
  member.send(Server.reporting.join_at(ids.east, ids.reefer, now))
  member.send(Server.reporting.finish_at(current(member).id, true, now))
  wait(1m)
}

// This finds each export by itself, and fails if a driver can see or change what's another's, or
// use what's only for the secretary.
test "each route keeps users apart" with scenarios {
  set_time_limit(5m)
  access_test.run(play_at_open_port, set_up_users, [
    :shared("/_calls/account/join"),
    :shared("/_calls/reset/*"),
    :shared_reply("/_calls/port/setup"),

    // These count or draw every driver's trucks.
    :shared_reply("/_calls/my_trips/present"),
    :shared_reply("/_calls/evidence/report"),
    :shared_reply("/_calls/lines/on_day"),
  ])
}

// This plays a scene twice, changing only a secret, and fails if any route then sends an outsider
// something different.
test "only the secretary can tell what a driver's email address is" with scenarios {
  set_time_limit(5m)
  two_worlds.run(play, worlds => {
    (ids, office, kofi) = (open_port(), secretary(), driver("kofi"))
    _ = worlds.secretly_either(
      owner: office,
      outsiders: [kofi, anonymous()],
      () => office.post_call(Server.people.invite("Ama", "ama@example.com", :driver)),
      () => office.post_call(Server.people.invite("Ama", "esi@example.com", :driver)),
    )
    kofi.send(Server.reporting.join(ids.east, ids.cocoa))
    say_still_here(kofi)
    get_in(kofi)
    save_two_minutes(kofi, ids)
    correct_trip(kofi, newest(kofi).id, typed(ids.west, ids.cocoa, "03-01 09:01", "03-01 09:02"))
    report_trip(kofi, typed(ids.east, ids.cocoa, "02-28 06:00", ended: "02-28 09:00"))
  })
}

// In one world the trip is Ama's, and in the other it's Kofi's. Yaw passes it, so it's in his
// drawing and his figures.
test "no other driver can tell who made a trip" with scenarios {
  set_time_limit(5m)
  end: Str? = each(none, some("03-01 08:00"))
  two_worlds.run(play, worlds => {
    (ids, ama, kofi, yaw) = (open_port(), driver("ama"), driver("kofi"), driver("yaw"))
    (office, newcomer) = (secretary(), joined("mal"))
    reporting = Server.reporting.add(typed(ids.east, ids.cocoa, "03-01 02:00", ended: end))
    _ = worlds.secretly_either(
      owner: office,
      outsiders: [copy yaw, newcomer, anonymous()],
      () => ama.post_call(reporting),
      () => kofi.post_call(reporting),
    )

    report_trip(yaw, typed(ids.east, ids.reefer, "03-01 03:00", ended: "03-01 04:00"))
    yaw.send(Server.reporting.join(ids.east, ids.reefer))
    expect yaw.send(Server.lines.on_day(ids.east, none))?.trucks.size == 3
    say_still_here(yaw)
    get_in(yaw)
    save_two_minutes(yaw, ids)
  })
}

// Ama made the first trip, and the second is hers in one world and Kofi's in the other. Yaw passes
// both, so either number of drivers would tell him which.
test "no other driver can tell whether two trips had one driver" with scenarios {
  set_time_limit(5m)
  two_worlds.run(play, worlds => {
    (ids, ama, kofi, yaw) = (open_port(), driver("ama"), driver("kofi"), driver("yaw"))
    report_trip(ama, typed(ids.east, ids.cocoa, "03-01 00:00", ended: "03-01 03:00"))
    second = Server.reporting.add(typed(ids.east, ids.cocoa, "03-01 04:00", ended: "03-01 07:00"))
    _ = worlds.secretly_either(
      owner: secretary(),
      outsiders: [copy yaw],
      () => ama.post_call(second),
      () => kofi.post_call(second),
    )

    for hour in ["01", "05"] {
      report_trip(yaw, typed(ids.east, ids.reefer, "03-01 {hour}:00", ended: "03-01 {hour}:30"))
    }

    found = evidence_for(yaw)
    expect found.totals.trips_passed == 2 and found.drivers is none
    yaw.send(Server.reporting.join(ids.east, ids.reefer))
    say_still_here(yaw)
    get_in(yaw)
    save_two_minutes(yaw, ids)
  })
}

// Ama's truck has passed nobody and nobody has passed it, so no firm count gives this away.
test "no other driver is told which times were pressed, or when a driver was still there"
    with scenarios {
  set_time_limit(5m)
  two_worlds.run(play, worlds => {
    (ids, ama, yaw) = (open_port(), driver("ama"), driver("yaw"))
    _ = worlds.secretly_either(
      owner: ama,
      outsiders: [copy yaw],
      () => {
        reply = ama.post_call(Server.reporting.join(ids.east, ids.cocoa))
        say_still_here(ama)
        reply
      },
      () => ama.post_call(Server.reporting.add(typed(ids.east, ids.cocoa, "03-01 09:00"))),
    )

    yaw.send(Server.reporting.join(ids.east, ids.reefer))
    expect yaw.send(Server.lines.on_day(ids.east, none))?.trucks.size == 2
    say_still_here(yaw)
    get_in(yaw)
    save_two_minutes(yaw, ids)
    report_trip(yaw, typed(ids.east, ids.reefer, "03-01 03:00", ended: "03-01 04:00"))
  })
}

// Gets in once, gives up once, and is left waiting.
fn press_buttons(maker: TestClient, ids: Ids) -> Reply {
  for got_in in [true, false] {
    maker.send(Server.reporting.join(ids.east, ids.cocoa))
    wait(1m)
    say_still_here(maker)
    maker.send(Server.reporting.finish(Seen.of(current(maker)), got_in))
  }

  maker.post_call(Server.reporting.join(ids.east, ids.cocoa))
}

// Corrects one trip, deletes another, and corrects a third after it has been set aside.
fn amend_trips(maker: TestClient, ids: Ids) -> Reply {
  report_trip(maker, typed(ids.east, ids.cocoa, "03-01 02:00", ended: "03-01 03:00"))
  correct_trip(
    maker,
    newest(maker).id,
    typed(ids.east, ids.empty, "03-01 02:00", ended: "03-01 04:00"),
  )
  report_trip(maker, typed(ids.east, ids.cocoa, "03-01 05:00", ended: "03-01 06:00"))
  maker.send(Server.reporting.delete(Seen.of(newest(maker))))
  report_trip(maker, typed(ids.east, ids.cocoa, "03-01 07:00", ended: "03-01 08:00"))
  id = newest(maker).id
  reply = secretary().post_call(Server.review.set_aside(case_for(id), "Seen at home"))
  correct_trip(maker, id, typed(ids.east, ids.cocoa, "03-01 07:30", ended: "03-01 08:00"))
  reply
}

// Yaw waits through it all. He then tries to change each trip that he can see, with its true
// details, which the calls that two_worlds makes up wouldn't have.
fn swap_the_maker(make_trips: concurrent fn(TestClient, Ids) -> Reply fails calls.CallError) {
  two_worlds.run(play, worlds => {
    (ids, ama, kofi, yaw) = (open_port(), driver("ama"), driver("kofi"), driver("yaw"))
    (office, newcomer, waiting) =
      (secretary(), joined("mal"), typed(ids.east, ids.reefer, "03-01 01:00"))
    report_trip(yaw, waiting)
    _ = worlds.secretly_either(
      owner: office,
      outsiders: [copy yaw, newcomer, anonymous()],
      () => make_trips(ama, ids),
      () => make_trips(kofi, ids),
    )

    line = yaw.send(Server.lines.on_day(ids.east, none)) else panic("there's a gate")
    expect line.trucks.any(drawn => drawn.is_mine and drawn.standing.passed_by == 1)
    for drawn in line.trucks.filter(it => not it.is_mine) {
      (seen, change) = (Seen.of(drawn.truck), Edit.of(report.report_of(drawn.truck, :gmt), waiting))
      expect yaw.send(Server.reporting.finish(seen, true)) fails e and e.kind is :not_found
      expect yaw.send(Server.reporting.correct(drawn.truck.id, change)) fails e
        and e.kind is :not_found
      expect yaw.send(
        Server.reporting.finish_at(drawn.truck.id, true, drawn.truck.stay.joined)
      ) fails e and e.kind is :not_found
      expect yaw.send(Server.reporting.still_here(drawn.truck.id)) fails e and e.kind is :not_found
      expect yaw.send(Server.reporting.delete(seen)) fails e and e.kind is :not_found
    }

    say_still_here(yaw)
    get_in(yaw)
    save_two_minutes(yaw, ids)
    yaw.send(Server.reporting.join(ids.east, ids.reefer))
  })
}

test "no other driver can tell who joined, got in or gave up with one press" with scenarios {
  set_time_limit(5m)
  swap_the_maker(press_buttons)
}

test "no other driver can tell who corrected or deleted a trip, or had one set aside"
    with scenarios {
  set_time_limit(5m)
  swap_the_maker(amend_trips)
}

// The ids that another driver is sent with the east gate's line, in the order that trucks joined.
fn drawn_ids(viewer: TestClient, ids: Ids) -> List<Text> {
  line = viewer.send(Server.lines.on_day(ids.east, none)) else panic("there's a gate")
  line.trucks.map(drawn => drawn.truck.id)
}

test "no other driver can pick out the trips that one driver typed at a sitting" with scenarios {
  play(() => {
    (ids, yaw) = (open_port(), driver("yaw"))
    for (name, minutes) in [("ama", [10, 12, 14, 16, 18, 20]), ("kofi", [11, 13, 15, 17, 19, 21])] {
      maker = driver(name)
      for at in minutes {
        report_trip(maker, typed(ids.east, ids.cocoa, "03-01 02:{at}", ended: "03-01 02:{at}"))
      }

      wait(3h)
    }

    sent = drawn_ids(yaw, ids)
    amas = [0, 2, 4, 6, 8, 10].map(place => sent[place])
    expect sent.sorted()[..6] != amas
  })
}

// A clock or a counter would put the ids in order, or repeat a part of them.
test "a trip's id says nothing of when it was saved" with scenarios {
  (is_typed, pause) = (each(true, false), each(1m, 40m))
  play(() => {
    (ids, ama, yaw) = (open_port(), driver("ama"), driver("yaw"))
    for at in 10..24 {
      if is_typed {
        report_trip(ama, typed(ids.east, ids.cocoa, "03-01 02:{at}", ended: "03-01 02:{at}"))
      } else {
        ama.send(Server.reporting.join(ids.east, ids.cocoa))
        get_in(ama)
      }

      wait(pause)
    }

    sent = drawn_ids(yaw, ids)
    expect sent.size == 14 and sent != sent.sorted() and sent != sent.sorted().reversed()
    parts = sent.flat_map(id => List.filled_by(id.size - 9, at => Text(id[at..at + 10])))
    expect Set.of(parts).size == parts.size
  })
}

test "no request breaks a rule, or gets a 500" (seed: request_search.Seed) with scenarios {
  set_time_limit(5m)
  request_search.run(play_at_open_port, seed, set_up_with_rare_trips)
}

// What a newcomer may use comes after `except`, so that a route that's added later is refused too.
const only_for_members = """
  /_calls/* except /_calls/account/* /_calls/reset/* /_calls/session /_calls/sign_out
  """

fn play_at_open_port(scene: fn()) {
  play(() => {
    _ = open_port()
    scene()
  })
}

// This is called for each of two drivers, on one server.
fn set_up_users(name: Str) -> Customer {
  (user, newcomer, office) = (driver(name), joined("new-{name}"), secretary())
  signed_out = driver("old-{name}")
  expect signed_out.post("/_calls/sign_out", "").status() == 204
  (leaver, leaver_id) = invited("left-{name}", :secretary)
  ids = open_port()
  user.send(Server.reporting.join(ids.east, ids.cocoa))
  get_in(user)
  report_trip(user, typed(ids.east, ids.cocoa, "02-28 06:00", ended: "02-28 09:00"))
  save_two_minutes(user, ids)
  user.send(Server.reporting.join(ids.east, ids.cocoa))
  Customer {
    people: [user],
    staff: [copy office],
    staff_only: [
      "/_calls/people/*",
      "/_calls/review/*",
      "/_calls/port/* except /_calls/port/setup /_calls/port/today /_calls/port/time_now",
    ],
    refused: [(signed_out, "/_calls/account/me"), (newcomer, only_for_members)],
    leavers: [(leaver, office.new_call(Server.people.set_disabled(leaver_id, true)))],
  }
}

// This also gives the search a trip that's set aside and a long wait, which it seldom reaches.
fn set_up_with_rare_trips(name: Str) -> Customer {
  (customer, ids) = (set_up_users(name), open_port())
  user = customer.people[0]
  report_trip(user, typed(ids.east, ids.cocoa, "02-27 06:00", ended: "02-27 09:00"))
  id = copy user.send(Server.my_trips.history(1)).trips[3].truck.id
  customer.staff[0].send(Server.review.set_aside(case_for(id), "Wrong day"))
  report_long(user, typed(ids.east, ids.cocoa, "02-20 06:00", ended: "02-22 09:00"))
  customer
}
