# Notes

## Open questions
The brief is silent on these, so each has an answer that the owner may want to change.

- **Who may join?** Anyone can make an account, but sees and reports nothing until the secretary lets them in. Otherwise a stranger could make up trips, or port staff could match the lines to their own gate log.
- **What of a truck that gives up?** It can be overtaken until the minute that it leaves, and it overtakes nobody. So its line is dotted, and where that crosses a truck that was ahead, there's no dot and no count.
- **Which hour does an overtaking belong to?** The one in which the passing truck got in, by the port's clock. The same goes for its day.
- **How much waiting "comes from" being overtaken?** It's an estimate. A truck that was seventh in line should have had the gate's seventh opening, and whatever it waited after that is lost. The time that the passing trucks gained isn't subtracted. Trucks ahead of it keep their places even if they later give up, so the estimate errs low, given the line as the truck found it. **Don't tell the port that it's the least that a fair gate would have saved.** If a truck was passed and gave up before this one joined, a gate that had been fair all day might have had a longer line then, and beside that the estimate can be too high.
- **What if a driver never says that they got in?** Their truck counts as still waiting, as the brief says, until they correct the trip or the secretary sets it aside. The evidence says how many overtakings rest on such trucks.
- **May a driver get rid of a trip that's set aside?** No. They can correct it, but can't delete it or report another that begins in the same minute, or they could undo the secretary's decision and hide that it was made. A report with a different minute is a new trip, and counts until the secretary sets that aside too. **So a driver can move the doubted trip to another day and type the wait again a minute later, and nothing tells the secretary.** Refusing whatever overlaps the doubted time would stop that, but would also refuse an honest driver's trips during one that they had forgotten to end.
- **How long can a wait be?** There's no limit, since real ones last days. But the form starts with today as the last day, so changing only the day of joining makes a wait of weeks, and so does pressing "I've just got in" on a forgotten trip. Every truck in between then counts as passing it, and the secretary isn't alerted, since it has ended. The driver could be asked to confirm a long wait, or the secretary be shown those too.
- **When is a trip final?** Never. Its driver can delete it, or change anything but its time of joining, months later, so evidence that the port already has may not come out the same again. Trips could be locked after 30 days.
- **Should the port see the drawing?** It has no names, but the port could match its times to the gate's log. So the printout and the spreadsheet have only totals, and the drawing's screen says to keep it within the association.
- **Should small totals be hidden?** They aren't. If a kind of load had one trip in the period, the evidence gives its wait to the minute, and its hour if it passed anyone, which may be enough for the port to find the truck. Hiding such rows would stop the tables from adding up.
- **Will there be more than eight kinds of load?** There are eight colors, so the ninth kind, counting retired ones, looks like the first in the drawing and the hours' bars. The tables and the spreadsheet go by name.

## Rules that always hold
Who sees what:
- Only a trip's driver and the secretary can find out who made it.
- A visitor, or a newcomer who hasn't been let in, sees nothing of the port and can report nothing.
- A driver sees every line and every total, with no names.

Who changes what:
- Only the secretary lists the gates and the kinds of load, and sets the port's name and clock.
- A gate or a kind of load is never removed, so old trips keep their meaning.
- Nobody reports a trip in someone else's name.
- Only its driver can correct or delete a trip. The secretary can't alter anyone's times.
- Only the secretary can set a trip aside, or count it again.
- A trip that's set aside can't be deleted, and its driver can't report another that begins in the same minute.

What a trip can say:
- No truck gets in, or gives up, before it has joined.
- No reported time is in the future.
- No driver is in two lines at once.

What counts:
- One truck overtakes another only if it joined strictly later and got in strictly earlier, at the same gate.
- A truck that's still waiting can be overtaken.
- A trip that's set aside is in no drawing and no total.
- A truck that nobody overtook has lost no time, and no truck loses more time than it waited.

## Other rules that a user would notice
- Times are kept to the minute. Trucks that joined in the same minute, or got in in the same minute, don't overtake each other.
- Every time is typed and shown by the port's clock, whatever the phone's is. That's GMT until the secretary chooses GMT+1.
- A trip can be reported up to 30 days after the truck joined the line.
- A gate or a kind of load that's retired takes no new trips, but a truck that's already in that line can finish.
- No two gates, and no two kinds of load, have the same name, whatever their capitals. Names that differ in the spaces between words count as different.
- A driver's next trip may begin in the minute that the last one ended, but two can't begin in the same minute.
- A trip that's set aside stays so when its driver corrects it. The driver sees the secretary's reason, and the evidence says how many were set aside. It counts each one at the gate, and on every day, that the trip said its truck was in line when it was set aside. For a truck that was still waiting, that's up to the day of the decision.
- Two drivers may have the same name, so the office shows each one's email address beside it.
- After a day in line, the driver is asked if they forgot to report, and the trip is pointed out to the secretary.
- A day's drawing has every truck that was in the line that day, as things stood when the day ended.
- A period's totals have only the waiting and the overtakings that fall within it. The evidence covers seven days unless others are chosen, and at most 92.
- The evidence holds still while it's on the screen, and is counted again on coming back to its tab. The printout and the spreadsheet each say when they were counted. The other screens follow new reports.
