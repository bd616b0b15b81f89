// What the server saves. Rows are held in memory, and each change is synced to a log on disk before
// the reply is sent. rules.stet says how they may change, and access.stet who may see them.
part access
part checking
part finding
part privacy
part rules

import calls
import unicode
import server/backend { Staff, User }
import server/members
import server/saved_state
import server/store
import ../share/clock { Minute, minute_of, minutes_per_day, Period, PortClock }
import ../share/confirming
import ../share/firm { Allowance, firmly_overtakes }
import ../share/overtaking { are_apart, overtakes, Stay, Truck }
import ./presses { Presses }
import ./report { waited_until }
import ./roles { Role }

// A form shows the message that follows each `where`.
pub type UserName = Text
  where not it.is_blank() and it.char_count() <= 100, "Enter a name of up to 100 characters."

pub type Label = Text
  where not it.is_blank() and it.char_count() <= 40, "Enter a name of up to 40 characters."

// A gate or a kind of load. One that's retired takes no new trips, and stays for the old ones.
pub data Listing { name: Label, is_retired: Bool = false }

// Names are the same if they differ only in capitals, or in the spaces around their words.
pub fn name_key(name: Str) -> Text { unicode.name_key(unicode.words(name).join(" ")) }

// This isn't unique, since an earlier release may have saved two names with one key.
pub data ListingIndexes { name: store.Index<Text> }

pub ListingIndexes is store.Indexes<Text, Listing> {
  fn add_keys(edit self, _id: Text, listing: Listing) { @name.add(name_key(listing.name)) }
}

pub type Listings = store.Table<Text, Listing, store.InMemory, ListingIndexes>

pub data Port { name: Label = "the port", clock: PortClock = :gmt, allowance: Allowance = 15 }

pub type Reason = Text
  where not it.is_blank() and it.char_count() <= 200, "Give a reason of up to 200 characters."

// The secretary's decision that a trip doesn't count, with where and when the trip then said that
// its truck was in line. Corrections don't change this, so its driver can't move it out of the
// evidence's count, or make room to report it again.
pub data SetAside { reason: Reason, gate_id: Text, in_line: Period }

// Who made a trip is kept in another table, so code that draws or totals trips never holds it.
pub data Trip {
  gate_id: Text,
  load_id: Text,
  stay: Stay,
  set_aside: SetAside? = none,
  looks_right: Bool = false,  // The secretary's mark, which only keeps it out of "To check".
  presses: Presses = Presses {},
}

pub Trip is store.Row {
  version = 2

  // Version 1 didn't keep when a decision was made, or what a corrected trip's end had been.
  fn upgrade(take old: TripV1) -> Trip {
    (joined, first) = (old.stay.joined, old.corrected_from?.joined else old.stay.joined)
    last = if old.corrected_from is none { old.stay.ended() else joined } else { first }
    gate_id = old.corrected_from?.gate_id else old.gate_id
    aside =
      old.set_aside.map(reason => SetAside { reason, gate_id, in_line: Period { first, last } })
    Trip { gate_id: old.gate_id, load_id: old.load_id, stay: old.stay, set_aside: aside }
  }
}

data TripV1 {
  gate_id: Text,
  load_id: Text,
  stay: Stay,
  set_aside: Reason? = none,
  corrected_from: Arrival? = none,
}

pub TripV1 is store.Row

data Arrival { gate_id: Text, joined: Minute }

pub fn Trip.truck(self, id: Str) -> Truck {
  // The claims about totals and the code that they judge both call this.
  claim (result.id, result.gate_id, result.load_id, result.stay) == (id, @gate_id, @load_id, @stay)

  Truck { id, gate_id: @gate_id, load_id: @load_id, stay: @stay }
}

// The same, with what it takes to tell which overtakings are firm.
pub fn Trip.timed_truck(self, id: Str, allowance: Allowance) -> Truck {
  // The claims about totals and the code that they judge both call this.
  claim Truck { ..result, leeway: none } == @truck(id)
  claim result.leeway is some(leeway)
    and leeway.joined == (if @presses.joined { 0 } else { allowance })
    and leeway.ended == (if @presses.ended { 0 } else { allowance })
    and leeway.still_here == @presses.still_here

  Truck { ..@truck(id), leeway: @presses.leeway(allowance) }
}

// The port can't blame a firm overtaking on the drivers' memories: it's still an overtaking,
// whatever really happened within the allowance.
pub proof fn firm_overtakings_stand(
  passer: Trip,
  passed: Trip,
  allowance: Allowance,
  passer_really: Stay,
  passed_really: Stay,
) {
  require firmly_overtakes(passer.timed_truck("a", allowance), passed.timed_truck("b", allowance))
  require passer.presses.permit(passer.stay, passer_really, allowance)
  require passed.presses.permit(passed.stay, passed_really, allowance)
  claim overtakes(
    Truck { ..passer.truck("a"), stay: passer_really },
    Truck { ..passed.truck("b"), stay: passed_really },
  )
}

pub data TripIndexes {
  joined: store.Index<Minute>,      // every trip
  ended: store.Index<(Text, Int)>,  // one that counts, by its gate and each day in line
  waiting: store.Index<Text>,       // one that counts, by its gate
  set_aside: store.Index<Text>,     // by the gate that it had then
  raises_doubt: store.Index<Bool>,  // under true, each one that `raises_doubt`
}

pub TripIndexes is store.Indexes<Text, Trip> {
  fn add_keys(edit self, _id: Text, trip: Trip) {
    claim every gate_id: Text {
      @waiting.has(gate_id)
        == ((old self).waiting.has(gate_id)
          or trip.counts_at(gate_id) and trip.stay.ending is :waiting)
    }

    claim every key: (Text, Int) {
      @ended.has(key)
        == ((old self).ended.has(key)
          or trip.counts_at(key.0)
            and trip.stay.ended() is some(end)
            and utc_day(trip.stay.joined) <= key.1 <= utc_day(end))
    }

    claim every gate_id: Text {
      @set_aside.has(gate_id)
        == ((old self).set_aside.has(gate_id) or trip.set_aside?.gate_id == gate_id)
    }

    claim @raises_doubt.has(true) == ((old self).raises_doubt.has(true) or trip.raises_doubt())

    if trip.raises_doubt() { @raises_doubt.add(true) }
    @joined.add(trip.stay.joined)
    if trip.set_aside is some(aside) { return @set_aside.add(aside.gate_id) }
    end = trip.stay.ended() else return @waiting.add(trip.gate_id)
    for day in utc_day(trip.stay.joined)..utc_day(end) + 1 {
      invariant every key: (Text, Int) {
        @ended.has(key)
          == ((old self).ended.has(key)
            or key.0 == trip.gate_id and utc_day(trip.stay.joined) <= key.1 < day)
      }

      @ended.add((trip.gate_id, day))
    }
  }
}

// Whether it's doubtful itself for its length, or may make another of its driver's trips so.
fn Trip.raises_doubt(self) -> Bool {
  @set_aside is not none or @stay.is_long() and not @looks_right
}

spec fn Trip.counts_at(self, gate_id: Str) -> Bool { @set_aside is none and @gate_id == gate_id }

fn utc_day(minute: Minute) -> Int { minute.floor_div(minutes_per_day) }

type Trips = store.Table<Text, Trip, store.InMemory, TripIndexes>

pub data DriverIndexes { driver: store.Index<Text> }

pub DriverIndexes is store.Indexes<Text, Text> {
  fn add_keys(edit self, _trip_id: Text, driver_id: Text) { @driver.add(driver_id) }
}

pub type State {
  pub names: store.Table<Text, UserName> = store.Table(),  // by user id
  pub port: Port = Port {},
  pub gates: Listings = store.Table(),
  pub loads: Listings = store.Table(),
  trips: Trips = store.Table(),
  drivers: store.Table<Text, Text, store.InMemory, DriverIndexes> = store.Table(),  // by trip id
}

pub State is store.Tables

pub const database = saved_state.Database<State>.new()

// Users sign in with an email address that they've shown is theirs. Their session is in a cookie.
pub const store_options: saved_state.Options = saved_state.Options {
  members: members.Options {
    token_transport: :cookie,
    names: :confirmed_emails,
    // So that a secretary who leaves can be removed by another.
    top_role: Role.secretary.rank(),
  },
}
