# Notes

## Rules that always hold
Who sees what:
- Only a trip's driver and the secretary can find out who made it. Nobody else is told which of its times are pressed, or its last "I'm still here".
- Anyone can make an account, but sees nothing of the port and can report nothing until the secretary lets them in. Otherwise a stranger could make up trips, or port staff could match the lines to their gate's log.
- A driver sees every line, and every total of trips, overtakings and time, with no names. The printout and the spreadsheet, which go to the port, have only totals.
- Only the secretary sees "To check", or is told how many different drivers there were. Told "2 trips by 1 driver", a driver who had recognized one truck would know who made the other trip.

Who changes what:
- Only the secretary lists the gates and the kinds of load, and sets the port's name, its clock and the allowance. A gate or a kind of load is never removed.
- Only a trip's own driver can report it, correct it, delete it, or say "I'm still here" while it's waiting.
- Only the secretary can set a trip aside, count it again, or mark it "Looks right".
- A trip that's set aside can't be deleted, and its driver can't report another that begins in the same minute.

What a trip can say:
- No truck gets in, or gives up, before it has joined, and no reported time is in the future.
- No driver is in two lines at once. Their next trip may begin in the minute that the last one ended, but two can't begin in the same minute.
- The app never changes a day or a time in a driver's report unseen.
- No driver, whatever they send, can make a time of their own choosing count as pressed.

What counts:
- One truck overtakes another only if it joined strictly later and got in strictly earlier, at the same gate. A truck can be overtaken while it's still waiting, or until the minute that it gives up. One that gives up overtakes nobody.
- A trip that's set aside is in no drawing and no total. Being in "To check", or marked, changes neither.
- A truck that nobody overtook has lost no time, and no truck loses more time than it waited.
- Every counted trip that's a long wait, or overlaps its driver's set-aside time, is in "To check", unless the secretary's mark on it still stands.
- A firm overtaking is still an overtaking however the typed times are moved within the allowance, and whenever a waiting truck really left, from its last "I'm still here" on.
- No figure for all overtakings depends on the allowance, on which times are pressed, or on "I'm still here".
- No firm count or time lost exceeds its counterpart, and each firm table adds up to the firm headline.
- The numbers of drivers count each driver exactly once. There are never more drivers than trips, nor more drivers overtaken than drivers or than trucks overtaken.

## Other rules that a user would notice
The port and its people:
- Times are kept to the minute, and are typed and shown by the port's clock, whatever the phone's is. That's GMT until the secretary chooses GMT+1.
- A gate or a kind of load that's retired takes no new trips, but a truck that's already in that line can finish.
- A new name for a gate or a kind of load is refused if it differs from another on its list only in capitals or in the spaces between words. Either of such a pair that's already listed can be retired, brought back or given a free name.
- Two drivers may have the same name, so the office shows each one's email address beside it.

Typing a trip:
- A trip can be reported up to 30 days after the truck joined the line. After that its driver can still delete it, or change anything but its time of joining.
- The form for an earlier trip starts on today, and its last day follows the day of joining until the driver changes it. In a form that has been put back, it follows if the two days are the same. In a correction it doesn't.
- Once that form is begun, it comes back with all that it had, both days included, until it's saved, canceled or discarded, or its driver signs out. If it can't go straight back, as while another tab has it, it's listed above a fresh form, with "Continue here". An unsaved correction comes back with the days that the driver typed, or else the saved trip's.
- A long wait is one that ended, by getting in or giving up, more than 24 hours after joining. There's no limit on a wait. Before a long one is saved, however that's done, its driver is told its length and asked to confirm. Declining saves nothing, and keeps what was typed. A correction that changes neither time doesn't ask. One that's ended by a button ends when the driver was asked, however late they answer.

Pressing a button:
- A time is pressed if it came from "I've just joined the line", "I've just got in" or "I gave up", even on a trip that was corrected back to still waiting. Every other is typed, as are those saved before this was kept, a kept minute, and the end of any long wait.
- A correction makes each time that it changes typed for good. It does the same to the end if it changes the outcome, or makes the wait long. Changing the gate or load does neither. A trip's driver sees which times are pressed, and so does the secretary, on the trip's page.
- If one of those three presses has no answer in 30 seconds, or finds the server failing or the session over, "My trips" keeps its minute, by the port's clock. For "I gave up" that's the minute of "Yes, I've left". All three buttons are off from the press until the driver saves that minute or drops it. It's kept through a save that fails or is refused. A press that's itself refused isn't kept.
- Saving a kept minute meets the same refusals and the same question as a typed time. If the press turns out to have reached the server, in that minute or the next, it stays pressed, and there's nothing left to choose.
- "I'm still here" takes the server's time. It changes no trip's times or mark, outlasts a correction that leaves the truck waiting, and is forgotten once the trip ends. Its driver sees the last press, and so does the secretary, under "Waiting for over a day".

The office:
- A trip that's set aside stays so when its driver corrects it. The driver sees the secretary's reason, and the evidence says how many were set aside. It counts each one at the gate, and on every day, that the trip said its truck was in line when it was set aside. For a truck that was still waiting, that's up to the decision.
- Another of that driver's trips overlaps their set-aside time if it overlaps that same time, at any gate. Beginning in the minute that the other ended, or ending in the minute that it began, isn't overlapping. Such a trip is accepted, and counts.
- "To check" has each trip once, however old, with its driver, their address and all its reasons. The latest to join comes first, twenty to a page.
- "Looks right" can't be taken back, though the trip can still be set aside. It lapses if the driver changes the trip's times, outcome or gate, even if they then change it back. It outlasts a change of load, and being set aside and counted again.

Time lost, and what's firm:
- Time lost is an estimate. A truck that was seventh in line should have had the gate's seventh opening, and whatever it waited after that is lost. What the passing trucks gained isn't subtracted. Trucks ahead of it keep their places even if they later give up, so if every truck reports, the estimate errs low, given the line as the truck found it.
- The allowance is how far a typed time may be off, either way: 0 to 60 whole minutes. It applies to all days.
- A truck was surely in line until the earliest that its wait could have ended. If it's still waiting, that's until its last "I'm still here", and without one, never.
- An overtaking is firm if the earliest that the passing truck could have joined is strictly after the latest that the other could have, and the latest that it could have got in is strictly before the minute until which the other was surely in line. This goes by what's known now, for earlier days too.
- A truck's firm time lost is the part of its time lost between the reported minute that it was first firmly overtaken and the minute until which it was surely in line. So a day may have firm time lost and no firm overtaking.

The drawing and the evidence:
- An overtaking, firm or not, belongs to the hour and the day in which the passing truck is reported to have got in.
- A day's drawing has every truck that was in the line that day, as things stood when the day ended. The line of one that gave up is dotted, and makes no dot where it crosses a truck that was ahead. The screen says to keep the drawing within the association.
- The drawing tells firm dots from the others, and gives the day's firm count. Wherever a truck's "passed by" count is shown, so is how many were firm.
- A period's totals have only the waiting and the overtakings that fall within it. The evidence covers seven days unless others are chosen, and at most 92.
- The evidence counts "All overtakings" unless "Firm only" is chosen, which its address keeps and its title names. Trips, minutes waited and typical waits are the same in both. Either way the screen, the printout and the spreadsheet say how many of all the overtakings are firm, and what that means, with the allowance. A load's share of the firm overtakings may be larger than its share of them all.
- If two or three hours tie for the most overtakings, the evidence names each, earliest first. If more do, it says how many, and names none. Of loads that tie, it names the one that's listed first.
- The secretary's evidence says, however few the trips, how many different drivers made them, and how many had a truck overtaken, or firmly overtaken under "Firm only". Each goes by the same trips as the number beside it. A driver is an account, so namesakes are two, and a disabled account or a secretary's counts.
- A trip that's never ended counts as still waiting until it's corrected or set aside, and the evidence says how many overtakings rest on such trucks. From more than 24 hours after joining, whatever "I'm still here" says, it may be forgotten. Its driver is then asked, and the office lists it under "Waiting for over a day". The evidence says how many of its trips are such when it's counted, if any are, and that they can make time lost too high or too low. That's under the headline figures, on the screen and the printout, under either choice, and only the secretary's screen links to the office's list.
- The spreadsheet begins with the trips and the trucks overtaken, and in the secretary's each is followed by its drivers. That warning comes next. With no trips, it has none of those rows.
- The evidence holds still while it's on the screen, and is counted again on coming back to its tab. The printout and the spreadsheet each say when they were counted. The other screens follow new reports.
