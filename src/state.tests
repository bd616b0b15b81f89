// These tests break each rule in `State.rules` on purpose. The mutations never do, so nothing else
// would notice if a rule were weakened or removed.
import ../share/firm { with_leeway }
import ../share/overtaking { FewMinutes, Sketch, trucks_of }

// Returns the rule that stops `user_id` from making this edit, or none if it's allowed.
fn broken_rule(user_id: Str, role: Role, make_edit: fn(edit State)) -> Text? {
  broken_rule_in(sample_state(), user_id, role, make_edit)
}

fn broken_rule_in(before: State, user_id: Str, role: Role, make_edit: fn(edit State)) -> Text? {
  var after = copy before, tx = saved_state.fake_tx(user_id, Moment.epoch() + 1_000m, role.rank())
  make_edit(edit after)
  saved_state.run_rules(before, after, edit tx)
  tx.broken_rule.map(rule => "{rule.text()}")
}

// It's minute 1,000. Ama has made one trip, Yaw one that's set aside, and Esi one that's marked.
fn sample_state() -> State {
  var sample = State {}
  sample.gates.insert("east", Listing { name: "East Gate" })
  sample.gates.insert("twin", Listing { name: "East  Gate" })  // An earlier release allowed this.
  sample.loads.insert("cocoa", Listing { name: "Cocoa" })
  force_trip(edit sample, "first", "ama", trip(100, :entered(200)))
  force_trip(edit sample, "aside", "yaw", set_aside_trip())
  force_trip(edit sample, "marked", "esi", marked(trip(100, :entered(200))))
  sample
}

fn marked(plain: Trip) -> Trip { Trip { ..plain, looks_right: true } }

// It said that it was in line from minute 400 to 450, and has been corrected since.
fn set_aside_trip() -> Trip {
  Trip { ..trip(500, :entered(600)), set_aside: aside_at(400, 450) }
}

fn aside_at(first: Minute, last: Minute, gate_id: Str = "east") -> SetAside {
  SetAside { reason: "Wrong day", gate_id, in_line: Period { first, last } }
}

fn trip(joined: Minute, ending: overtaking.Ending) -> Trip {
  Trip { gate_id: "east", load_id: "cocoa", stay: Stay { joined, ending } }
}

fn force_trip(edit db: State, id: Str, driver_id: Str, forced: Trip) {
  db.trips.put(id, forced)
  db.drivers.put(id, driver_id)
}

test "only the secretary can set someone else's name" {
  expect broken_rule("ama", :driver, db => db.names.put("ama", "Ama")) is none
  expect broken_rule("sec", :secretary, db => db.names.put("ama", "Ama")) is none
  expect broken_rule("kofi", :driver, db => db.names.put("ama", "Ama"))
    == "only the secretary can set someone else's name"
}

test "only the secretary sets up the port" {
  (rule, other) = ("only the secretary sets up the port", Listing { name: "Other" })
  expect broken_rule("sec", :secretary, db => db.gates.put("west", other)) is none
  expect broken_rule("ama", :driver, db => db.gates.put("west", other)) == rule
  expect broken_rule("ama", :driver, db => db.loads.put("cocoa", other)) == rule
  expect broken_rule("ama", :driver, db => { db.port.clock = :wat }) == rule
  expect broken_rule("ama", :driver, db => { db.port.allowance = 0 }) == rule
}

test "a gate or a kind of load is never removed" {
  rule = "a gate or a kind of load is never removed"
  expect broken_rule("sec", :secretary, db => db.gates.remove("east")) == rule
  expect broken_rule("sec", :secretary, db => db.loads.remove("cocoa")) == rule
}

test "a new name for a gate or a kind of load isn't another's" {
  rule = "a new name for a gate or a kind of load isn't another's"
  expect broken_rule("sec", :secretary, db => db.gates.put("3", Listing { name: "east   gate" }))
    == rule
  expect broken_rule("sec", :secretary, db => db.loads.put("2", Listing { name: "COCOA" })) == rule
  retired = Listing { name: "East  Gate", is_retired: true }
  expect broken_rule("sec", :secretary, db => db.gates.put("twin", retired)) is none
}

test "only a member reports a trip, and only in their own name" {
  (rule, next) = ("only a member reports a trip, and only in their own name", trip(300, :waiting))
  expect broken_rule("kofi", :driver, db => force_trip(edit db, "2", "kofi", next)) is none
  expect broken_rule("mal", :newcomer, db => force_trip(edit db, "2", "mal", next)) == rule
  expect broken_rule("sec", :secretary, db => force_trip(edit db, "2", "ama", next)) == rule
  expect broken_rule("kofi", :driver, db => db.drivers.put("first", "kofi")) == rule
}

test "only its driver can correct or delete a trip" {
  (rule, longer) = ("only its driver can correct or delete a trip", trip(100, :entered(900)))
  role = each(Role.driver, Role.secretary)
  expect broken_rule("ama", role, db => db.trips.put("first", longer)) is none
  expect broken_rule("kofi", role, db => db.trips.put("first", longer)) == rule
  expect broken_rule("kofi", role, db => db.trips.remove("first")) == rule
}

test "only the secretary sets a trip aside" {
  aside = Trip { ..trip(100, :entered(200)), set_aside: aside_at(100, 200) }
  expect broken_rule("sec", :secretary, db => db.trips.put("first", aside)) is none
  expect broken_rule(each("ama", "kofi"), :driver, db => db.trips.put("first", aside))
    == "only the secretary sets a trip aside, or counts it again"
}

test "only the secretary counts a trip again" {
  counted = trip(500, :entered(600))
  expect broken_rule("sec", :secretary, db => db.trips.put("aside", counted)) is none
  expect broken_rule("yaw", :driver, db => db.trips.put("aside", counted))
    == "only the secretary sets a trip aside, or counts it again"
}

test "a trip that's set aside stays on record as it was" {
  (rule, role) =
    ("a trip that's set aside stays on record as it was", each(Role.driver, Role.secretary))
  corrected = Trip { ..set_aside_trip(), stay: trip(550, :waiting).stay }
  expect broken_rule("yaw", role, db => db.trips.put("aside", corrected)) is none
  for moved in [aside_at(401, 450), aside_at(400, 449), aside_at(400, 450, gate_id: "west")] {
    forged = Trip { ..corrected, set_aside: moved }
    expect broken_rule("yaw", :secretary, db => db.trips.put("aside", forged)) == rule
    expect broken_rule("yaw", :driver, db => db.trips.put("aside", forged))
      == "only the secretary sets a trip aside, or counts it again"
  }

  expect broken_rule("yaw", role, db => {
    db.trips.remove("aside")
    db.drivers.remove("aside")
  }) == rule
}

test "only the secretary marks a trip" {
  (rule, checked) = ("only the secretary marks a trip", marked(trip(100, :entered(200))))
  expect broken_rule("sec", :secretary, db => db.trips.put("first", checked)) is none
  expect broken_rule(each("ama", "kofi"), :driver, db => db.trips.put("first", checked)) == rule
  expect broken_rule("kofi", :driver, db => force_trip(edit db, "2", "kofi", checked)) == rule
}

test "a mark stands until the trip's times, outcome or gate change" {
  (rule, usual) =
    ("a mark stands until the trip's times, outcome or gate change", trip(100, :entered(200)))
  changed = each(trip(101, :entered(200)), trip(100, :entered(201)), trip(100, :gave_up(200)))
  expect broken_rule("esi", :driver, db => db.trips.put("marked", changed)) is none
  for kept in [changed, Trip { ..usual, gate_id: "west" }] {
    expect broken_rule("esi", :secretary, db => db.trips.put("marked", marked(kept))) == rule
  }

  expect broken_rule("kofi", :driver, db => db.trips.put("marked", usual)) == rule
}

test "no driver reports again a trip that's set aside" {
  again = trip(400, :entered(450))
  expect broken_rule("kofi", :driver, db => force_trip(edit db, "2", "kofi", again)) is none
  expect broken_rule("yaw", :driver, db => force_trip(edit db, "2", "yaw", again))
    == "no driver reports again a trip that's set aside"
}

test "no reported time is in the future" {
  early = each(trip(1_001, :waiting), trip(100, :entered(1_001)), trip(100, :gave_up(1_001)))
  expect broken_rule("ama", :driver, db => db.trips.put("first", trip(1_000, :waiting))) is none
  expect broken_rule("ama", :driver, db => db.trips.put("first", early))
    == "no reported time is in the future"
}

fn pressed(plain: Trip, joined: Bool = false, ended: Bool = false) -> Trip {
  Trip { ..plain, presses: Presses { joined, ended } }
}

// The rule that stops Kofi's trip from going from one to the other.
fn rule_against(was: Trip?, now: Trip) -> Text? {
  var before = sample_state()
  if was is some(saved) { force_trip(edit before, "2", "kofi", saved) }
  broken_rule_in(before, "kofi", :driver, db => force_trip(edit db, "2", "kofi", now))
}

test "only the server's clock gives a pressed time" {
  (waiting, done) = (trip(100, :waiting), pressed(trip(100, :entered(200)), true, true))
  expect rule_against(none, pressed(trip(1_000, :waiting), joined: true)) is none
  expect rule_against(waiting, pressed(trip(100, :gave_up(1_000)), ended: true)) is none
  expect rule_against(done, pressed(trip(99, :entered(200)), ended: true)) is none
  forgeries: List<(Trip?, Trip)> = [
    (none, pressed(trip(999, :waiting), joined: true)),
    (none, pressed(trip(100, :entered(200)), ended: true)),
    (waiting, pressed(waiting, joined: true)),
    (waiting, pressed(trip(100, :entered(999)), ended: true)),
    (trip(-441, :waiting), pressed(trip(-441, :entered(1_000)), ended: true)),
    (trip(100, :entered(200)), pressed(trip(100, :entered(200)), ended: true)),
    (done, pressed(trip(99, :entered(200)), joined: true)),
    (done, pressed(trip(100, :entered(1_000)), ended: true)),
    (done, pressed(trip(100, :gave_up(200)), ended: true)),
    (done, pressed(trip(-1_241, :entered(200)), ended: true)),
  ]
  for (was, now) in forgeries {
    expect rule_against(was, now) == "only the server's clock gives a pressed time"
  }
}

fn seen_at(minute: Minute, plain: Trip) -> Trip {
  Trip { ..plain, presses: Presses { still_here: minute } }
}

test "only a waiting truck is still here, and by the server's clock" {
  (rule, waiting) =
    ("only a waiting truck is still here, and by the server's clock", trip(100, :waiting))
  expect rule_against(waiting, seen_at(1_000, waiting)) is none
  expect rule_against(seen_at(500, waiting), seen_at(500, trip(90, :waiting))) is none
  expect rule_against(seen_at(500, waiting), seen_at(each(999, 1_001), waiting)) == rule
  expect rule_against(seen_at(500, waiting), seen_at(500, trip(100, :entered(600)))) == rule

  var before = sample_state()
  force_trip(edit before, "2", "kofi", waiting)
  expect broken_rule_in(before, "sec", :secretary, db => db.trips.put("2", seen_at(1_000, waiting)))
    == "only its driver can correct or delete a trip"
}

test "no driver is in two lines at once" {
  during = trip(150, :waiting)
  expect broken_rule("kofi", :driver, db => force_trip(edit db, "2", "kofi", during)) is none
  expect broken_rule("ama", :driver, db => force_trip(edit db, "2", "ama", during))
    == "no driver is in two lines at once"
}

test "a trip has a listed gate and load, and a driver" {
  usual = trip(100, :waiting)
  unlisted = each(Trip { ..usual, gate_id: "north" }, Trip { ..usual, load_id: "gold" })
  expect broken_rule("ama", :driver, db => db.trips.put("first", unlisted))
    == "a trip's gate and load are listed"
  expect broken_rule("ama", :driver, db => db.drivers.remove("first")) == "each trip has a driver"
}

test "a trip that version 1 had set aside stays so, at the gate and from the time that it had" {
  old_trip = TripV1 { gate_id: "east", load_id: "cocoa", stay: trip(500, :entered(600)).stay }
  aside = TripV1 { ..old_trip, set_aside: "Wrong day" }
  expect Trip.upgrade(old_trip) == trip(500, :entered(600))
  expect Trip.upgrade(aside).set_aside == aside_at(500, 600)
  expect Trip.upgrade(TripV1 { ..aside, stay: trip(500, :waiting).stay }).set_aside
    == aside_at(500, 500)
  expect Trip.upgrade(TripV1 { ..aside, corrected_from: Arrival { gate_id: "west", joined: 400 } })
    == Trip { ..trip(500, :entered(600)), set_aside: aside_at(400, 400, gate_id: "west") }
}

// Saves the trucks, and long afterward sets aside those that `is_aside` picks by their positions.
// A time with no leeway is saved as pressed.
pub fn saved_trucks(trucks: [Truck], is_aside: fn(Int) -> Bool) -> (State, Member) {
  var db = State {}
  for i, it in trucks {
    presses = Presses {
      joined: it.leeway?.joined == 0,
      ended: it.leeway?.ended == 0,
      still_here: if it.stay.ending is :waiting { it.leeway?.still_here } else { none },
    }

    counted = Trip { gate_id: it.gate_id, load_id: it.load_id, stay: it.stay, presses }
    db.trips.put(it.id, counted)
    if is_aside(i) {
      db.trips.put(it.id, Trip {
        ..counted,
        set_aside: set_aside_for(counted, "Seen at home", 100_000),
      })
    }
  }

  (db, Member { id: "ama", is_secretary: false })
}

pub fn office_member() -> Member { Member { id: "office", is_secretary: true } }

pub fn give_trip(edit db: State, id: Str, driver_id: Str) { db.drivers.put(id, driver_id) }

// Each of a sketch's minutes is six hours here, so trips span days and end on their edges. Any of
// them may be set aside, however it ended.
test "the indexes find just the trucks that were in a line, and count those set aside" (
  sketches: List<(Sketch, Bool)>,
  first: FewMinutes,
  length: FewMinutes,
) {
  trucks = trucks_of(sketches.map(it => it.0), step: 360)
  (from, to) = (first * 360, (first + length) * 360)
  (db, me) = saved_trucks(trucks, i => sketches[i].1)
  var expected = List<Truck>(), expected_aside = 0
  for i, it in trucks {
    is_aside = sketches[i].1
    if it.gate_id != "east" or it.stay.joined > to { continue }
    if (it.stay.ended() else to) < from { continue }
    if is_aside { expected_aside += 1 } else { expected.push(with_leeway(it, 15, 15)) }
  }

  period = Period { first: from, last: to }
  expect db.line(me, "east", period).sorted_by(it => it.id[..])
    == expected.sorted_by(it => it.id[..])
  expect db.count_set_aside(me, "east", period) == expected_aside
}
