import server/access_test { Customer }
import server/request_search
import server/scenarios { anonymous, wait }
import server/two_worlds
import ./account { joined }
import ./main { play }
import ./people { driver, invited, secretary }
import ./port { open_port }
import ./report { report_trip, typed }
import ./reporting { get_in }
import ./lines

// This finds each export by itself, and fails if a driver can see or change what's another's, or
// use what's only for the secretary.
test "each route keeps users apart" with scenarios {
  set_time_limit(5m)
  access_test.run(play_at_open_port, set_up_users, [
    :shared("/_calls/account/join"),
    :shared("/_calls/reset/*"),
    :shared_reply("/_calls/port/setup"),

    // These count or draw every driver's trucks.
    :shared_reply("/_calls/my_trips/present"),
    :shared_reply("/_calls/evidence/report"),
    :shared_reply("/_calls/lines/on_day"),
  ])
}

// This plays a scene twice, changing only a secret, and fails if any route then sends an outsider
// something different.
test "only the secretary can tell what a driver's email address is" with scenarios {
  set_time_limit(5m)
  two_worlds.run(play, worlds => {
    (ids, office, kofi) = (open_port(), secretary(), driver("kofi"))
    _ = worlds.secretly_either(
      owner: office,
      outsiders: [kofi, anonymous()],
      () => office.post_call(Server.people.invite("Ama", "ama@example.com", :driver)),
      () => office.post_call(Server.people.invite("Ama", "esi@example.com", :driver)),
    )
    kofi.send(Server.reporting.join(ids.east, ids.cocoa))
    get_in(kofi)
    report_trip(kofi, typed(ids.east, ids.cocoa, "02-28 06:00", ended: "02-28 09:00"))
  })
}

// In one world the trip is Ama's, and in the other it's Kofi's. Yaw passes it, so it's in his
// drawing and his figures.
test "no other driver can tell who made a trip" with scenarios {
  set_time_limit(5m)
  end: Str? = each(none, some("03-01 08:00"))
  two_worlds.run(play, worlds => {
    (ids, ama, kofi, yaw) = (open_port(), driver("ama"), driver("kofi"), driver("yaw"))
    (office, newcomer) = (secretary(), joined("mal"))
    reporting = Server.reporting.add(typed(ids.east, ids.cocoa, "03-01 02:00", ended: end))
    _ = worlds.secretly_either(
      owner: office,
      outsiders: [copy yaw, newcomer, anonymous()],
      () => ama.post_call(reporting),
      () => kofi.post_call(reporting),
    )

    report_trip(yaw, typed(ids.east, ids.reefer, "03-01 03:00", ended: "03-01 04:00"))
    yaw.send(Server.reporting.join(ids.east, ids.reefer))
    expect yaw.send(Server.lines.on_day(ids.east, none))?.trucks.size == 3
    get_in(yaw)
  })
}

test "no request breaks a rule, or gets a 500" (seed: request_search.Seed) with scenarios {
  set_time_limit(5m)
  request_search.run(play_at_open_port, seed, set_up_users)
}

// What a newcomer may use comes after `except`, so that a route that's added later is refused too.
const only_for_members = """
  /_calls/* except /_calls/account/* /_calls/reset/* /_calls/session /_calls/sign_out
  """

fn play_at_open_port(scene: fn()) {
  play(() => {
    _ = open_port()
    scene()
  })
}

// This is called for each of two drivers, on one server.
fn set_up_users(name: Str) -> Customer {
  (user, newcomer, office) = (driver(name), joined("new-{name}"), secretary())
  signed_out = driver("old-{name}")
  expect signed_out.post("/_calls/sign_out", "").status() == 204
  (leaver, leaver_id) = invited("left-{name}", :secretary)
  ids = open_port()
  user.send(Server.reporting.join(ids.east, ids.cocoa))
  get_in(user)
  report_trip(user, typed(ids.east, ids.cocoa, "02-28 06:00", ended: "02-28 09:00"))
  wait(1m)
  user.send(Server.reporting.join(ids.east, ids.cocoa))
  Customer {
    people: [user],
    staff: [copy office],
    staff_only: [
      "/_calls/people/*",
      "/_calls/review/*",
      "/_calls/port/* except /_calls/port/setup /_calls/port/today",
    ],
    refused: [(signed_out, "/_calls/account/me"), (newcomer, only_for_members)],
    leavers: [(leaver, office.new_call(Server.people.set_disabled(leaver_id, true)))],
  }
}
