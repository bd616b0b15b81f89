// Trips that several files' scenes share, whose figures were worked out by hand.
import server/scenarios { TestClient }
import ./accounts { driver, invited, secretary, signed_in }
import ./setup { Ids }
import ./trips { evidence_for, report_trip, typed }

// Reports these trips, and returns Ama. It's now 09:00 on Monday 1 March.
//
//   Gate  Driver  Load    Joined     Ended              Passed by
//   East  Ama     Cocoa   Sun 20:00  in at Mon 06:00    Yaw (Sun 23:30), Esi (Mon 02:15)
//   East  Kofi    Cocoa   Sun 21:00  still waiting      Yaw, Esi, Femi (Mon 06:00)
//   East  Yaw     Reefer  Sun 22:00  in at Sun 23:30
//   East  Abla    Empty   Sun 23:00  gave up Mon 03:00  Esi
//   East  Esi     Reefer  Mon 01:00  in at Mon 02:15
//   East  Femi    Empty   Mon 04:00  in at Mon 06:00    (in with Ama, so that's a tie)
//   West  Yaw     Reefer  Mon 05:00  in at Mon 05:30
pub fn report_the_night(ids: Ids) -> TestClient {
  (ama, yaw) = (driver("ama"), driver("yaw"))
  report_trip(ama, typed(ids.east, ids.cocoa, "02-28 20:00", ended: "03-01 06:00"))
  report_trip(driver("kofi"), typed(ids.east, ids.cocoa, "02-28 21:00"))
  report_trip(yaw, typed(ids.east, ids.reefer, "02-28 22:00", ended: "02-28 23:30"))
  report_trip(
    driver("abla"),
    typed(ids.east, ids.empty, "02-28 23:00", ended: "03-01 03:00", outcome: :gave_up),
  )
  report_trip(driver("esi"), typed(ids.east, ids.reefer, "03-01 01:00", ended: "03-01 02:15"))
  report_trip(driver("femi"), typed(ids.east, ids.empty, "03-01 04:00", ended: "03-01 06:00"))
  report_trip(yaw, typed(ids.west, ids.reefer, "03-01 05:00", ended: "03-01 05:30"))
  ama
}

// Only the second reefer's overtaking is firm. Returns the cocoa truck's driver.
pub fn report_four_trips(ids: Ids) -> TestClient {
  ama = driver("ama")
  report_trip(ama, typed(ids.east, ids.cocoa, "02-28 06:00", ended: "02-28 12:00"))
  report_trip(driver("kofi"), typed(ids.east, ids.reefer, "02-28 06:30", ended: "02-28 09:00"))
  report_trip(driver("esi"), typed(ids.east, ids.reefer, "02-28 06:31", ended: "02-28 11:29"))
  report_trip(driver("yaw"), typed(ids.east, ids.empty, "02-28 07:00", ended: "02-28 11:30"))
  ama
}

pub fn wait_yesterday(member: TestClient, gate_id: Str, load_id: Str, from: Str, to: Str) {
  report_trip(member, typed(gate_id, load_id, "02-28 {from}", ended: "02-28 {to}"))
}

// Kofi passes Ama's empty truck firmly, with a reefer and then with cocoa. Returns Ama.
pub fn pass_with_two_loads(ids: Ids) -> TestClient {
  (ama, kofi) = (driver("ama"), driver("kofi"))
  wait_yesterday(ama, ids.east, ids.empty, "06:00", "12:00")
  wait_yesterday(kofi, ids.east, ids.reefer, "07:00", "08:00")
  wait_yesterday(kofi, ids.east, ids.cocoa, "09:00", "10:00")
  ama
}

// Kofi passes both of Ama's trucks firmly, and Esi's but not firmly. Returns Ama's account's id.
pub fn report_five_trips(ids: Ids) -> Text {
  ((ama, ama_id), kofi) = (invited("ama"), driver("kofi"))
  wait_yesterday(ama, ids.east, ids.cocoa, "06:00", "10:00")
  wait_yesterday(ama, ids.east, ids.cocoa, "12:00", "16:00")
  wait_yesterday(kofi, ids.east, ids.cocoa, "07:00", "08:00")
  wait_yesterday(kofi, ids.east, ids.cocoa, "13:00", "14:00")
  wait_yesterday(driver("esi"), ids.east, ids.cocoa, "06:50", "10:30")
  ama_id
}

// The same, and Yaw passes Ama at the other gate.
pub fn report_seven_trips(ids: Ids) -> Text {
  ama_id = report_five_trips(ids)
  wait_yesterday(signed_in("ama"), ids.west, ids.reefer, "17:00", "19:00")
  wait_yesterday(driver("yaw"), ids.west, ids.cocoa, "17:40", "18:00")
  ama_id
}

// A truck waits at East Gate from 08:00 to 11:00 on each of the last ten days.
pub fn report_ten_trucks(ids: Ids) {
  esi = driver("esi")
  for day in 19..=28 {
    report_trip(esi, typed(ids.east, ids.reefer, "02-{day} 08:00", ended: "02-{day} 11:00"))
  }
}

pub fn overtakings_in_twelve_days() -> Int {
  evidence_for(secretary(), from: "02-18").totals.times_passed
}
