// A trip as its driver types it, by the port's clock.
import calls
import time
import ../share/clock { Minute, PortClock }
import ../share/overtaking { Stay, Truck }

pub type Outcome = entered | waiting | gave_up

// The end is ignored for a truck that's still waiting.
pub data Report {
  gate_id: Text,
  load_id: Text,
  joined_on: time.Date,
  joined_at: time.TimeOfDay,
  outcome: Outcome,
  ended_on: time.Date? = none,
  ended_at: time.TimeOfDay? = none,
}

pub fn report_of(truck: Truck, clock: PortClock) -> Report {
  Report {
    gate_id: truck.gate_id,
    load_id: truck.load_id,
    joined_on: clock.day_of(truck.stay.joined),
    joined_at: clock.time_of(truck.stay.joined),
    outcome: match truck.stay.ending {
      :waiting => :waiting
      :entered(_) => :entered
      :gave_up(_) => :gave_up
    },
    ended_on: truck.stay.ended().map(end => clock.day_of(end)),
    ended_at: truck.stay.ended().map(end => clock.time_of(end)),
  }
}

// These three fail, with a message for the driver, if the times can't be true.
pub fn Report.stay(self, clock: PortClock, now: Minute) -> Stay {
  waiting = waiting_since(clock.minute_at(@joined_on, @joined_at), now)
  if @outcome is :waiting { return waiting }

  (some(day), some(of_day)) = (@ended_on, @ended_at)
    else fail calls.invalid("Enter the day and the time that your wait ended.")
  waited_until(waiting.joined, clock.minute_at(day, of_day), got_in: @outcome is :entered, now)
}

pub fn waiting_since(joined: Minute, now: Minute) -> Stay {
  if joined > now {
    fail calls.invalid("The time that you joined hasn't come yet. Check the day.")
  }

  Stay { joined, ending: :waiting }
}

pub fn waited_until(joined: Minute, end: Minute, got_in: Bool, now: Minute) -> Stay {
  if end > now {
    fail calls.invalid("The time that your wait ended hasn't come yet. Check the day.")
  }

  if end < joined {
    fail calls.invalid("Your wait can't end before you joined. Was it the next day?")
  }

  Stay { joined, ending: if got_in { :entered(end) } else { :gave_up(end) } }
}
