# Reviews

## 9 January 2027, at edcfc22

I found one bug, in the form for an earlier trip, and none in the counting or in who sees what.

### Bug: a filled-in form comes back with another day, and the trip is saved on that day

**Input,** in a scene (`open_tab`, `wait`, `reload`):
1. Kofi waited at East on 1 March from 07:00 to 08:00.
2. At 18:00 on 1 March, Ama opens "Report an earlier trip". Both days say 1 March, which is right. She chooses East and Cocoa, and types 06:00 and 10:00.
3. She presses "Save trip" with no signal, and is told to try again. She puts the phone away.
4. On 2 March, Esi waits at East from 05:00 to 10:30.
5. At 11:00 on 2 March Ama's tab reloads, as one does that a phone has discarded. Her gate, load and times are there, and she presses "Save trip".

**The right answer** is a trip on 1 March, which Kofi overtook, or else a warning that the days weren't put back. That's the day that her form had, and it's what is saved if the tab isn't reloaded. README.md says that a true report is "saved as it was typed".

**What it did.** Both days had become 2 March, with no notice. It saved "Joined Tue 2 Mar, 06:00 … Nobody passed you". The evidence lacks Kofi's overtaking, and has one that never happened, of Esi by Ama.

- It's the same without step 3, and if she set 1 March herself.
- If she closed the tab and opens the form again, the days change too, under the notice "What you had typed here has been put back."
- If she had typed 28 February, that also becomes 2 March while the times are put back. Only then does a notice quote the day that was lost.

### Gaps for the owner to decide

These aren't counted as bugs. I saw each on the built server, and the first isn't in NOTES.md.

1. **A driver's time lost can be far too high when others don't report.** A gate takes a truck every 30 minutes. Ama joins behind 20 trucks, and Kofi passes them all. If everyone reports, she has lost 30 minutes, and the evidence's time lost is 7% of the waiting. If only she and Kofi do, she has lost 10 h 30 min, and it's 89%. The total is 630 minutes either way. NOTES.md says that the estimate "errs low, given the line as the truck found it", which needs every truck to report. The printout says that the others aren't counted, but not that this can raise a figure.
2. **One forgotten trip can be nearly all of the time lost.** A truck that joined six days ago and was never ended, and one truck that passed it, give 138 hours lost, 98% of the waiting. The evidence says that one overtaking rests on a waiting truck, but not how much of the time does. "Firm only" gives 0, and the office has a list of such trips.
3. **A finished trip can be turned into firm overtakings, and the secretary isn't told.** A driver's typed wait of 06:00 to 07:00 had none. They corrected it to "I'm still waiting", and pressed "I've just got in" about 20 hours after joining. That gave 3 firm overtakings and 17 hours lost, and "To check" stayed empty. The owner has allowed such a press. The printout calls it exact, and doesn't say that it may be late.
4. **Evidence changes without a trace.** That driver then deleted the trip. The same days had no overtakings, and said nothing of a deletion.
5. **The secretary's evidence links trips at a quiet gate.** With two trips by one driver, it gives 2 trips and 1 driver. This is already an open question.
6. **Choosing GMT+1 late moves the times that were typed.** A wait typed as 06:00 to 10:00 became 07:00 to 11:00, so it's an hour out beside any that's typed afterward. The setup screen warns of this, but drivers can report before a clock has been chosen.

One quibble: the opening sentence doesn't mention ties. With four overtakings at 08:00 and four at 09:00, it calls 08:00 "the worst hour".

### What else I tried

- **Callers:** a visitor, a newcomer, a driver with another's trip id, and a secretary who is demoted with the office open. Joining with an invited or a taken address. Eight joins at once, and eight endings at once. A kill and a restart.
- **Edges:** reports just inside and outside 30 days, waits of 24 hours and of a minute more, a wait of no minutes, one that ends at midnight, and the years 0 and 9999. Loads named like a formula or like HTML, or with quotes and commas, on the screen and in the spreadsheet. A set-aside wait that's typed again a minute later counts, and is listed.
- **The page,** in Chromium and in scenes: Back, reloads and closed tabs, a shared phone, a press with no signal, a trip or the clock changing under an open form or question, the evidence's filters while offline, and the print styles, though not on paper.
- **Size:** a month of 12,680 trips, 360 of them never ended, takes 0.6 s for the evidence. With a year of 160,000 trips and one forgotten since its start, 92 days take 0.8 s, and so does a day's line. Twenty callers asking for that line waited up to about 3 s, and didn't hold up presses. The year was entered through a copy with no 30-day limit, and read by the committed program.
