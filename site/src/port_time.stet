// Tells the time with no signal, however wrong the phone's own clock is. That only measures how
// long ago the server was last asked, since it's the one clock that runs while the phone sleeps.
import ../../share/clock { Minute, minute_of }
import ../../src/port

// How far the server's clock is ahead of the phone's.
var lead: Duration? = none

pub fn now() -> Minute { minute_of(Clock.now() + (@lead else 0s)) }

// An answer that takes longer, as when the phone slept meanwhile, is already out of date.
const prompt_answer = 10s

// `shown` is the minute that came with the screen, which has to do until the server answers.
pub view Timekeeper(shown: Minute) {
  task ask_the_time {
    restart on shown

    if @lead is none { @lead = 1m * (shown - minute_of(Clock.now())) }
    asked = Clock.now()
    told = await Server.port.time_now() catch _ { return }  // It's asked again in a minute.
    if Clock.now() - asked <= prompt_answer { @lead = told - Clock.now() }
  }
}
