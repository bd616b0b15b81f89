// A trip as its driver types it, by the port's clock.
import calls
import time
import ../share/clock { Minute, PortClock }
import ../share/overtaking { Stay, Truck }

pub type Outcome = entered | waiting | gave_up

// The end is ignored for a truck that's still waiting.
pub data Report {
  gate_id: Text,
  load_id: Text,
  joined_on: time.Date,
  joined_at: time.TimeOfDay,
  outcome: Outcome,
  ended_on: time.Date? = none,
  ended_at: time.TimeOfDay? = none,
}

pub fn report_of(truck: Truck, clock: PortClock) -> Report {
  Report {
    gate_id: truck.gate_id,
    load_id: truck.load_id,
    joined_on: clock.day_of(truck.stay.joined),
    joined_at: clock.time_of(truck.stay.joined),
    outcome: match truck.stay.ending {
      :waiting => :waiting
      :entered(_) => :entered
      :gave_up(_) => :gave_up
    },
    ended_on: truck.stay.ended().map(end => clock.day_of(end)),
    ended_at: truck.stay.ended().map(end => clock.time_of(end)),
  }
}

// Fails, with a message for the driver, if the times can't be true.
pub fn Report.stay(self, clock: PortClock, now: Minute) -> Stay {
  joined = clock.minute_at(@joined_on, @joined_at)
  if joined > now {
    fail calls.invalid("The time that you joined hasn't come yet. Check the day.")
  }

  if @outcome is :waiting { return Stay { joined, ending: :waiting } }

  (some(day), some(of_day)) = (@ended_on, @ended_at)
    else fail calls.invalid("Enter the day and the time that your wait ended.")
  end = clock.minute_at(day, of_day)
  if end > now {
    fail calls.invalid("The time that your wait ended hasn't come yet. Check the day.")
  }

  if end < joined {
    fail calls.invalid("Your wait can't end before you joined. Was it the next day?")
  }

  Stay { joined, ending: if @outcome is :entered { :entered(end) } else { :gave_up(end) } }
}
