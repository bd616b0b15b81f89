# Notes

## Open questions
There are none.

## Decisions
The owner has settled these.

- **Who may join.** Anyone can make an account, but sees and reports nothing until the secretary lets them in. Otherwise a stranger could make up trips, or port staff could match the lines to their own gate log.
- **A truck that gives up.** It can be overtaken until the minute that it leaves, and it overtakes nobody. So its line is dotted, and where that crosses a truck that was ahead, there's no dot and no count.
- **An overtaking's hour.** It's the one in which the passing truck got in, by the port's clock. The same goes for its day.
- **The waiting that "comes from" being overtaken.** It's an estimate. A truck that was seventh in line should have had the gate's seventh opening, and whatever it waited after that is lost. The time that the passing trucks gained isn't subtracted. Trucks ahead of it keep their places even if they later give up, so if every truck reports, the estimate errs low, given the line as the truck found it. If those ahead don't report, it can be hours too high. **Don't tell the port that it's the least that a fair gate would have saved.** If a truck was passed and gave up before this one joined, a gate that had been fair all day might have had a longer line then, and beside that the estimate can be too high.
- **A driver who never says that they got in.** Their truck counts as still waiting, as the brief says, until they correct the trip or the secretary sets it aside. The evidence says how many overtakings rest on such trucks, and warns of those that have waited for over a day. Its figures stay as they are, since the trucks may really be there.
- **No trip is ever final.** Its driver can delete it, or change anything but its time of joining, months later, so evidence that the port already has may not come out the same again.
- **The port gets only totals.** The drawing has no names, but the port could match its times to the gate's log. So the printout and the spreadsheet have only totals, and the drawing's screen says to keep it within the association.
- **Small totals are shown.** If a kind of load had one trip in the period, the evidence gives its wait to the minute, and its hour if it passed anyone, which may be enough for the port to find the truck. Hiding such rows would stop the tables from adding up.
- **Only the secretary's evidence has the numbers of drivers.** A driver sees every line, and can choose the gate and days. So "2 trips by 1 driver" would tell one who had recognized either truck who made the other trip, and so would a number that stays put as a trip is added.
- **Those numbers are shown however few the trips.** Whoever is handed "2 trips by 1 driver" learns that the two had one driver, so the secretary should think before passing on the evidence for a quiet gate or day.
- **The bars need a color printer.** The tables and the spreadsheet go by name.
- **"Looks right" can't be taken back.** The trip can still be found in its week, and set aside.
- **A pressed end that became part of a long wait stays typed,** even if the correction that made the wait long is undone. This errs toward fewer firm overtakings.
- **A driver may press the end of a trip that they corrected back to still waiting.** It's pressed, since it's a new time from the server's clock. Like any late press, it can't be told from a prompt one.
- **Other drivers don't see which times are pressed,** nor a truck's last "I'm still here". They do see which dots are firm, from which some of that can be worked out.
- **People sign in by email, and the app is in English only.**

## Rules that always hold
Who sees what:
- Only a trip's driver and the secretary can find out who made it.
- A visitor, or a newcomer who hasn't been let in, sees nothing of the port and can report nothing.
- A driver sees every line, and every total of trips, overtakings and time, with no names.
- Only the secretary is told how many different drivers there were.
- Only the secretary sees "To check".

Who changes what:
- Only the secretary lists the gates and the kinds of load, and sets the port's name, its clock and the allowance.
- A gate or a kind of load is never removed, so old trips keep their meaning.
- Nobody reports a trip in someone else's name.
- Only its driver can correct or delete a trip. The secretary can't alter anyone's times.
- Only its driver can say "I'm still here" of a trip, and only while it's waiting.
- Only the secretary can set a trip aside, count it again, or mark it "Looks right".
- A trip that's set aside can't be deleted, and its driver can't report another that begins in the same minute.

What a trip can say:
- No truck gets in, or gives up, before it has joined.
- No reported time is in the future.
- No driver is in two lines at once.
- The app never changes a day or a time in a driver's report unseen.
- No driver, whatever they send, can make a time of their own choosing count as pressed.

What counts:
- One truck overtakes another only if it joined strictly later and got in strictly earlier, at the same gate.
- A truck that's still waiting can be overtaken.
- A trip that's set aside is in no drawing and no total.
- A truck that nobody overtook has lost no time, and no truck loses more time than it waited.
- Every counted trip that's a long wait, or overlaps its driver's set-aside time, is in "To check", unless the secretary's mark on it still stands.
- Being listed or marked changes no drawing and no total.
- A firm overtaking is still an overtaking however the typed times are moved within the allowance, and whenever a waiting truck really left, from its last "I'm still here" on.
- No figure for all overtakings depends on the allowance, on which times are pressed, or on "I'm still here".
- No firm count or time lost exceeds its counterpart, and each firm table adds up to the firm headline.
- In the numbers of drivers, no driver is counted twice, and none is left out.
- There are never more drivers than trips, nor more drivers overtaken than drivers or than trucks overtaken.

## Other rules that a user would notice
- Times are kept to the minute. Trucks that joined in the same minute, or got in in the same minute, don't overtake each other.
- Every time is typed and shown by the port's clock, whatever the phone's is. That's GMT until the secretary chooses GMT+1.
- A trip can be reported up to 30 days after the truck joined the line.
- In the form for an earlier trip, the last day follows the day of joining until the driver changes it. In a correction it doesn't. In a form that has been put back, it follows if the two days are the same.
- That form starts on today. Once it's begun, it comes back with all that it had, both days included, until it's saved, canceled or discarded, or its driver signs out. If it can't go straight back, as while another tab has it, it's listed above a fresh form, with "Continue here". An unsaved correction comes back with the days that the driver typed, or else the saved trip's.
- A long wait is one that ended, by getting in or giving up, more than 24 hours after joining. There's no limit on a wait.
- Before a long wait is saved, however that's done, its driver is told its length and asked to confirm. Declining saves nothing, and keeps what was typed. A correction that changes neither time doesn't ask. One that's ended by a button ends when the driver was asked, however late they answer.
- A gate or a kind of load that's retired takes no new trips, but a truck that's already in that line can finish.
- A new name for a gate or a kind of load is refused if it differs from another on its list only in capitals or in the spaces between words. A pair that's already listed stays, and either can be retired, brought back or given a free name.
- A driver's next trip may begin in the minute that the last one ended, but two can't begin in the same minute.
- A trip that's set aside stays so when its driver corrects it. The driver sees the secretary's reason, and the evidence says how many were set aside. It counts each one at the gate, and on every day, that the trip said its truck was in line when it was set aside. For a truck that was still waiting, that's up to the day of the decision.
- A trip overlaps its driver's set-aside time if, at any gate, it overlaps the time that one of their set-aside trips had when it was set aside. For a truck that was still waiting, that ends at the decision. Beginning in the minute that the other ended, or ending in the minute that it began, isn't overlapping. Such a trip is accepted, and counts.
- "To check" has each trip once, however old, with its driver, their address and all its reasons. The latest to join comes first, twenty to a page.
- "Looks right" lapses if the driver changes the trip's times, outcome or gate, even if they then change it back. It outlasts a change of load, and being set aside and counted again.
- Two drivers may have the same name, so the office shows each one's email address beside it.
- After a day in line, the driver is asked if they forgot to report, and the trip is pointed out to the secretary.
- A day's drawing has every truck that was in the line that day, as things stood when the day ended.
- A period's totals have only the waiting and the overtakings that fall within it. The evidence covers seven days unless others are chosen, and at most 92.
- If two or three hours tie for the most overtakings, the evidence names each, earliest first. If more do, it says how many, and names none.
- The evidence holds still while it's on the screen, and is counted again on coming back to its tab. The printout and the spreadsheet each say when they were counted. The other screens follow new reports.
- A time is pressed if it came from "I've just joined the line", "I've just got in" or "I gave up". Every other is typed, as are those saved before this was kept, a kept minute, and the end of any long wait. A correction makes each time that it changes typed for good, and changing the outcome makes the end typed. Changing the gate or load does neither. A trip's driver sees which are pressed, and so does the secretary, on the trip's page.
- If one of those three presses has no answer in 30 seconds, or finds the server failing or the session over, "My trips" keeps its minute, by the port's clock. For "I gave up" that's the minute of "Yes, I've left". All three buttons are off from the press until the driver saves that minute or drops it. It's kept through a save that fails or is refused. A press that's itself refused isn't kept.
- Saving a kept minute meets the same refusals and the same question as a typed time. If the press turns out to have reached the server, in that minute or the next, it stays pressed, and there's nothing left to choose.
- The allowance is how far a typed time may be off, either way: 0 to 60 whole minutes, at first 15. It applies to all days. A pressed time is taken as exact.
- "I'm still here" takes the server's time. It changes no trip's times or mark, outlasts a correction that leaves the truck waiting, and is forgotten once the trip ends. Its driver sees the last press, and so does the secretary, under "Waiting for over a day".
- A truck was surely in line until the earliest that its wait could have ended. If it's still waiting, that's until its last "I'm still here", and without one, never.
- An overtaking is firm if the earliest that the passing truck could have joined is strictly after the latest that the other could have, and the latest that it could have got in is strictly before the minute until which the other was surely in line. This goes by what's known now, for earlier days too. Its day and hour stay as reported.
- A truck's firm time lost is the part of its time lost between the reported minute that it was first firmly overtaken and the minute until which it was surely in line. So a day may have firm time lost and no firm overtaking.
- The evidence counts "All overtakings" unless "Firm only" is chosen, which its address keeps and its title names. Trips, minutes waited and typical waits are the same in both. Either way the screen, the printout and the spreadsheet say how many of all the overtakings are firm, and what that means, with the allowance. A load's share of the firm overtakings may be larger than its share of them all.
- The secretary's evidence says how many different drivers made the trips that it counts, and how many had a truck overtaken, or firmly overtaken under "Firm only". Each goes by the same trips as the number beside it. A driver is an account, so namesakes are two, and a disabled account or a secretary's counts. The tables have no such numbers.
- The evidence says how many of its trips are still waiting more than 24 hours after joining, as of when it's counted, whatever "I'm still here" says. It adds that they may be forgotten, and can make time lost too high or too low. That's under the headline figures, on the screen and the printout, under either choice, and is left out if there are none. Only the secretary's screen links to "Waiting for over a day".
- The spreadsheet begins with the trips and the trucks overtaken, and in the secretary's each is followed by its drivers. That warning comes next. With no trips, it has none of those rows.
- The drawing tells firm dots from the others, and gives the day's firm count. Wherever a truck's "passed by" count is shown, so is how many were firm.
