# Reviews

## 9 January 2027, at edcfc22

I found one bug, in the form for an earlier trip, and none in the counting or in who sees what.

### Bug: a filled-in form comes back with another day, and the trip is saved on that day

**Input,** in a scene (`open_tab`, `wait`, `reload`):
1. Kofi waited at East on 1 March from 07:00 to 08:00.
2. At 18:00 on 1 March, Ama opens "Report an earlier trip". Both days say 1 March, which is right. She chooses East and Cocoa, and types 06:00 and 10:00.
3. She presses "Save trip" with no signal, and is told to try again. She puts the phone away.
4. On 2 March, Esi waits at East from 05:00 to 10:30.
5. At 11:00 on 2 March Ama's tab reloads, as one does that a phone has discarded. Her gate, load and times are there, and she presses "Save trip".

**The right answer** is a trip on 1 March, which Kofi overtook, or else a warning that the days weren't put back. That's the day that her form had, and it's what is saved if the tab isn't reloaded. README.md says that a true report is "saved as it was typed".

**What it did.** Both days had become 2 March, with no notice. It saved "Joined Tue 2 Mar, 06:00 … Nobody passed you". The evidence lacks Kofi's overtaking, and has one that never happened, of Esi by Ama.

- It's the same without step 3, and if she set 1 March herself.
- If she closed the tab and opens the form again, the days change too, under the notice "What you had typed here has been put back."
- If she had typed 28 February, that also becomes 2 March while the times are put back. Only then does a notice quote the day that was lost.

### Gaps for the owner to decide

These aren't counted as bugs. I saw each on the built server, and the first isn't in NOTES.md.

1. **A driver's time lost can be far too high when others don't report.** A gate takes a truck every 30 minutes. Ama joins behind 20 trucks, and Kofi passes them all. If everyone reports, she has lost 30 minutes, and the evidence's time lost is 7% of the waiting. If only she and Kofi do, she has lost 10 h 30 min, and it's 89%. The total is 630 minutes either way. NOTES.md says that the estimate "errs low, given the line as the truck found it", which needs every truck to report. The printout says that the others aren't counted, but not that this can raise a figure.
2. **One forgotten trip can be nearly all of the time lost.** A truck that joined six days ago and was never ended, and one truck that passed it, give 138 hours lost, 98% of the waiting. The evidence says that one overtaking rests on a waiting truck, but not how much of the time does. "Firm only" gives 0, and the office has a list of such trips.
3. **A finished trip can be turned into firm overtakings, and the secretary isn't told.** A driver's typed wait of 06:00 to 07:00 had none. They corrected it to "I'm still waiting", and pressed "I've just got in" about 20 hours after joining. That gave 3 firm overtakings and 17 hours lost, and "To check" stayed empty. The owner has allowed such a press. The printout calls it exact, and doesn't say that it may be late.
4. **Evidence changes without a trace.** That driver then deleted the trip. The same days had no overtakings, and said nothing of a deletion.
5. **The secretary's evidence links trips at a quiet gate.** With two trips by one driver, it gives 2 trips and 1 driver. This is already an open question.
6. **Choosing GMT+1 late moves the times that were typed.** A wait typed as 06:00 to 10:00 became 07:00 to 11:00, so it's an hour out beside any that's typed afterward. The setup screen warns of this, but drivers can report before a clock has been chosen.

One quibble: the opening sentence doesn't mention ties. With four overtakings at 08:00 and four at 09:00, it calls 08:00 "the worst hour".

### What else I tried

- **Callers:** a visitor, a newcomer, a driver with another's trip id, and a secretary who is demoted with the office open. Joining with an invited or a taken address. Eight joins at once, and eight endings at once. A kill and a restart.
- **Edges:** reports just inside and outside 30 days, waits of 24 hours and of a minute more, a wait of no minutes, one that ends at midnight, and the years 0 and 9999. Loads named like a formula or like HTML, or with quotes and commas, on the screen and in the spreadsheet. A set-aside wait that's typed again a minute later counts, and is listed.
- **The page,** in Chromium and in scenes: Back, reloads and closed tabs, a shared phone, a press with no signal, a trip or the clock changing under an open form or question, the evidence's filters while offline, and the print styles, though not on paper.
- **Size:** a month of 12,680 trips, 360 of them never ended, takes 0.6 s for the evidence. With a year of 160,000 trips and one forgotten since its start, 92 days take 0.8 s, and so does a day's line. Twenty callers asking for that line waited up to about 3 s, and didn't hold up presses. The year was entered through a copy with no 30-day limit, and read by the committed program.

## 9 January 2027, a second review, at 22e7413

I looked where the review above didn't, and found one more bug. It loses no data, and I found no wrong count. The program hasn't changed since that review, so its bug is still open.

### Bug: a driver who confirms a long wait in a form is told that it may not have been saved

**Input,** in Chromium against the built server, on 9 January with a good connection:
1. A driver opens "Report an earlier trip", and chooses East and Cocoa.
2. They type that they joined on 6 January at 06:00 and got in on 7 January at 08:00, and press "Save trip".
3. Asked "Did you really wait 26 hours (1 day and 2 hours)?", they press "Yes, save it".

**The right answer** is "Your trip is saved." and no warning, as for a shorter wait. The trip was saved, just as it was typed.

**What it did.** Beside that message it showed "This page has changed, and your text may not have been saved. You had typed: “2027-01-06 06:00 2027-01-07 08:00”". The true message fades, and the false one follows the driver from screen to screen until it's dismissed or the page is reloaded. On a phone it lies over the navigation bar.

- It happened every time, in scenes too. It's the same when a correction makes a wait long, or changes a long wait's time.
- A driver who believes it and types the trip again is told "You were in line at East Gate then, on another trip. Correct or delete that one first." That other trip is their true one.
- There's no such warning after "No, go back" and a shorter wait, or after a long wait that's ended by "I gave up".

### Gaps for the owner to decide

These aren't counted as bugs. I saw each one, the third in a scene and the rest on the built server.

1. **Forgotten trips wipe out other drivers' time lost, even under "Firm only".** Ama waited from 06:00 to 14:00, and was firmly passed at 08:00 and 10:00, for 5 h 45 min of firm time lost. One trip from six days before that was never ended makes that 3 h 45 min, and two make it 0. Her own list goes from 6 hours to none. The two trucks count as ahead of her, though neither ever said "I'm still here". The firm evidence gives no hint, since it has 0 firm overtakings of waiting trucks. This is the other side of gap 2 above, and means that "Firm only" doesn't cure it.
2. **The secretary isn't told when a set-aside trip is mended.** A forgotten trip was set aside with the reason "Enter when you got in", and its driver corrected it to four hours. It was in neither "To check" nor "Waiting for over a day", so it stays out of the totals unless the secretary looks it up. The evidence for six days later still says that it was set aside, as NOTES.md has it.
3. **A press with no signal isn't kept, and the next is taken as exact.** Ama got in at 09:30 with no signal, and was told to try again. Kofi, who was behind her, got in at 09:40, and her second press went through at 09:50. That gave a firm overtaking that never happened. The owner has allowed for late presses, but here the app asks for one, and doesn't suggest typing the real time.
4. **Disabling a secretary leaves their invitations open.** One invited another address as a secretary, and was then disabled. The link still worked, and that address could sign in.
5. **A quiet gate's evidence points to one truck.** With two trips, it says that the one Cement truck waited 1 h 6 min and got in between 08:00 and 08:59. The owner has allowed small totals, but the evidence's screen has no warning like the drawing's.
6. **Forgotten trips that are spread over a season slow the evidence.** For 92 days, with a fifth of the drivers each leaving one unfinished, it took 1.3 s for 41,000 trips, 5 s for 82,000 and 13 s for 123,000. The last week of those took under a second. They were entered through a copy with no 30-day limit, and read by the committed program.

### What else I tried

- **The drawing in Chromium,** for five days of random trips at GMT+1, with ties, waits of no minutes, waits of days, and trucks that gave up or never ended. Its lines, crossings, 5,193 dots and firm dots matched a count of my own, and each dot lay on two lines.
- **A busy page.** A day of 623 trucks and 34,000 dots opens in 5 s with the processor slowed four times. Sixty callers asking for such a line every 2 s held up neither presses nor the evidence.
- **Paper:** A4 PDFs of the evidence and the drawing, from a phone's width in dark mode, and the evidence with 18 loads and long names. Notices aren't printed. Rows with very long names can be split between pages.
- **Forms and tables:** dates typed key by key, a form left open past midnight, a gate retired under a form, a trip ended or deleted under a form, odd allowances, sorting, and searching by address.
- **Accounts:** a session that ends under a filled-in form, and is followed by the same driver or another. A reload while waiting for the code to join. Inviting someone twice, disabling an invited person, and a restart after the first secretary was demoted. A newcomer's open page isn't woken by drivers' presses.
- **The data folder:** each file cut in half, a second server on it, and reaching it by a link. The server either refused to start or had every trip.

I didn't try a server whose clock is put back, or restoring a backup.
