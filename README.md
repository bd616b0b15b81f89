# Who Passed Us in Line

Truck drivers outside a West African container port say when they joined a gate's line and when they got in. Each trip is drawn as a line between two time scales, so a crossing is one truck passing another. The app totals those crossings by kind of load and by hour, and estimates the waiting that they caused, as evidence for the drivers' association to take to the port.

- **A driver** presses one button on joining and another on getting in, or types the times later. While waiting they can press "I'm still here". They see who's ahead, how many have passed them, and the drawing for any gate and day.
- **The secretary** lists the gates and the kinds of load, sets the allowance, lets new drivers in, and sets doubtful trips aside. "To check" points out waits of over 24 hours, and trips that overlap one of their driver's that was set aside. Only the secretary and a trip's own driver see who made it.
- **The evidence** can be printed or downloaded. It has only totals, of all overtakings or of the firm ones alone. The secretary's also says how many different drivers made the trips, and how many had a truck overtaken. A driver's doesn't, since that could show who made a trip.

**A firm overtaking** stands even if every typed time is off by the allowance, which is 15 minutes at first, and even if a waiting truck left just after its last "I'm still here". A time that came from a button is taken as exact. **A late press can't be detected:** a driver who presses an hour after getting in has a pressed time that's an hour late. Nor can the app tell whether a driver who presses is really at the gate.

**A press with no signal keeps its minute,** which the driver then saves as a typed time, or drops. **That minute doesn't outlast a reload or a closed page.** They then have to type it in the form, since another press would count as exact. It's counted on from the server's last answer, so it's wrong if the phone's clock was changed since then.

The first sixteen kinds of load, counting retired ones, each have a look of their own, on a screen or printed in color. The seventeenth looks like the first.

NOTES.md has the rules, the owner's decisions, and the questions that are still open.

## Starting it

    ADMIN_EMAIL=you@example.com ADMIN_PASSWORD=… stet run --watch

Open http://127.0.0.1:8081 and sign in with those, which makes you the secretary. Under Office, choose the port's clock, and list a gate and a kind of load. `stet run` prints the mail that it would send, such as a new driver's code. It needs Node 22.15 or later.

`stet prove` checks the proofs. `stet test --scripts` runs the tests, which need Chromium, and Python 3 for two scripts.

## What's proved, and what's only tested

The proofs take Stet's store at its word. They say nothing of a call that panics, or that the server stops for using too much time or memory. Some also suppose that the server's clock is never put back.

**Who changes what.** Proved of every mutation, in src/rules.stet:
- Only the secretary changes the port's name, clock, allowance, gates and kinds of load, and no gate or kind is ever removed.
- Only someone who has been let in reports a trip, and only in their own name. Its gate and load are listed ones.
- Only its driver changes a trip's times, gate or load, or deletes it. Only the secretary sets it aside or counts it again.
- A trip that's set aside can't be deleted, and the evidence still counts it as set aside however it's corrected. Its driver can report the same wait as a new trip, with another minute of joining. That one counts, and goes under "To check" if it overlaps the time that was set aside.
- Only the secretary marks a trip "Looks right". The mark stands until the trip's times, outcome or gate change, and no longer.
- No reported time is in the future.
- A time becomes pressed only if it's the server's present minute, and stays so only while it's unchanged. No change leaves a long wait with a pressed end.
- Only its driver says "I'm still here" of a trip. It takes the server's present minute, and is gone once the trip ends. The function that saves it changes nothing else.

**Who sees what.** Proved of each query and mutation that a driver has for the port and its trips:
- No reply or refusal depends on who made someone else's trip, apart from the numbers of drivers in the secretary's evidence (src/privacy.stet).
- The evidence has the numbers of drivers exactly when the secretary asks for it.
- A newcomer is refused each of those queries, and a member is never refused the evidence or the drawing for a listed gate.

These proofs don't cover the office, signing in, how long a reply takes, or an export that's added without a proof of its own. Someone who watched the gate may still recognize a truck by its times, and someone who watches the drawing sees when a trip is added.

**What counts.** One truck overtakes another exactly when it joined strictly later at the same gate, and got in strictly before the other got in or gave up, or while the other is still waiting. No two trucks overtake each other. The server's replies are proved to agree with trying that rule on every pair of saved trips that aren't set aside:
- The evidence counts each overtaking in its period exactly once, or each firm one if that's chosen: under its gate, the passing truck's load and hour, and the pair of loads. The totals by gate, by load, by hour and by pair each add up to the headline number.
- The headline's numbers of trips and of trucks overtaken are right, and so is how many of all the overtakings are firm. The number of trips for each load and each gate is only tested.
- So is the number of those trips that are still waiting more than 24 hours after joining. That it's shown is only tested.
- The secretary's evidence counts each account that made one of those trips exactly once, and no other. The same goes for those that had a truck overtaken, or firmly overtaken if that's chosen. There are never more drivers than trips, nor more drivers overtaken than drivers or than trucks overtaken.
- A trip that's set aside is counted as such at its gate, on each day that it was in line up to the secretary's decision, and nowhere else. One that an earlier release set aside may be counted only on its day of joining.
- A day's line has each truck that was in it once, and none that's set aside. It has that day's number of overtakings, how many are firm, and which.
- Each trip in the drawing, or in its driver's own list, says rightly how many trucks passed it, how many did so firmly, and how many it passed. That the list has all of a driver's trips is only tested.

**What's firm.** An overtaking is firm exactly when the rule in NOTES.md says so. It's also proved that:
- A firm overtaking is still an overtaking however the two trips' typed times are moved within the allowance, and whenever a waiting truck really left, from its last "I'm still here" on.
- No firm count of overtakings exceeds its counterpart, for any gate, load, hour or pair of loads.
- Adding up the same waits under "Firm only" gives the same trips, minutes waited and typical wait, and no more trucks overtaken or time lost.
- A truck that nobody firmly overtook has no firm time lost.

**Doubtful waits.** Proved of the functions that the exports call, in src/access.stet and src/checking.stet:
- A long wait is added, or has a time corrected, only if its exact length is confirmed.
- The trips that are found for "To check" are just those that count, aren't marked, and are long waits or overlap their driver's set-aside time. For a trip that the earliest release set aside, that time may be only its minute of joining.
- Marking a trip changes no trip's gate, load or times, nor whether it counts, and nothing else that's saved.

**The drawing.** Proved for whatever trucks the page is given:
- There's one dot for each of the day's overtakings, including those of trucks that later gave up, and no other. Where the dot is put is only tested.
- A line is placed to climb across another exactly when its truck overtook that one that day. That leaves out the dotted line of a truck that gave up.

**Time lost.** Proved for whatever trucks the estimate is given:
- A truck that nobody overtook has lost no time, and none loses more than it waited.
- A truck misses its turn only once the gate has let in more trucks than it found in line, counting those that later gave up. It misses it no later than that, unless others joined in the same minute. That its time lost is the rest of its wait from then on is only tested.

**Time lost isn't a minimum.** The estimate knows only the trucks whose drivers report. If those ahead of a truck don't, it seems to be near the front, and its time lost can be hours too high (REVIEWS.md). Even if all report, it can be more than a gate that had been fair all day would have saved (NOTES.md).

**Forgotten trips can make time lost too high or too low,** even under "Firm only". A trip that's never ended goes on losing time itself, and stands ahead of every later truck, which then seems to lose less. The figures include such trips until they're ended or set aside. The evidence warns of those that have waited for over 24 hours, but can't tell whether they're forgotten, or by how much they change a figure. It doesn't warn of one that's more recent.

**Checked on every save,** and not proved: no driver is in two lines at once, or reports another trip that begins in the same minute as one of theirs that's set aside. No trip ends before it begins, each trip has a driver, no gate or kind of load is given another's name, and only the secretary sets someone else's name.

**Only tested:**
- **The other figures:** the minutes waited, lost and firmly lost, that those add up across the tables, the typical wait, and how many overtakings are of trucks still waiting. They're compared with a plain count of generated trips, and the estimate with replays of a fair gate, in which trucks also give up. The same test shows that the figures for all overtakings don't depend on the allowance or on any press. The number ahead of a driver is tested by example.
- **Dates:** which days a request covers, and which minutes a day has.
- **That a visitor is refused, and that only the secretary can use the office's exports.** A test finds every export by itself. Others play a scene twice with different drivers, who type, press, correct, delete and are set aside, and fail if any reply to an outsider differs.
- **That a button's time is pressed and the form's is typed,** that a correction leaves the other time pressed, and that another driver isn't sent which are pressed. The firm dots may still let them work some of that out.
- **That a press that doesn't get through keeps its minute,** and is saved once and as typed. Buttons, outages and errors in the phone's clock are drawn. A phone that's locked just after a press was only tried by hand.
- **That a trip's id doesn't say when it was saved,** which would show which trips were typed together. Those of 32 digits, from an earlier release, still do.
- **The rest of "To check":** its order, its pages, its reasons, and that no trip is in it twice. The screen is compared with a plain model after drawn reports, corrections and decisions.
- **That a driver is asked about a long wait,** and about no other, that it's then only said to be saved, and that the form's last day follows the day of joining.
- **That the sixteen loads' colors are far apart.** The stripes on the second eight were only looked at.
- **That a true report is accepted,** and saved as it was typed, and that a form comes back with its days and times after drawn reloads, links, closed tabs and failed saves.
- **The screens and the spreadsheet,** including which dots are drawn as firm, which hours are called the worst, how places become pixels and totals become tables, that the printout fits on A4, and what happens on a lost reply, a stale screen, two presses at once or a crash.
- **A month of 12,000 trips** on the built server, against an independent count of all and of firm overtakings, and of their drivers. The evidence needs no memory for each overtaking, and a day's line only a bit for each pair of its trucks.
- **That data from before presses were kept opens,** with every time typed and an allowance of 15.

## Finding your way
- share/ has the rule of overtaking, which ones are firm, the estimate of time lost, the port's clock and the buttons.
- src/ is the server. state.stet has the saved data, rules.stet how it may change, and access.stet who may see it. counting.stet says plainly what each total has to come to.
- site/ is the page. Each screen is a file that site/src/app.stet imports.

The page uses Stet's look, data table, pagination, dialog, toasts, drafts, icons and avatar. It leaves three parts that might have fitted. extra/zoomable would zoom the hour labels out of the frame, so the drawing grows taller with the number of trucks instead. The tabs widget would hide that each gate and each office screen has an address, so those are links. And a truck is picked with the phone's own select, where a combobox would need typing. "To check" is a list and not a data table, since its order is fixed and its reasons are sentences.

## Putting it online
Stet's pages are experimental, and `stet doc KNOWN.pages` lists their known bugs.

For a hosting service, run `stet release --verify --target x86_64-linux-gnu` and then `stet deploy docker`, which adds a Dockerfile and out/backup. Ship everything in out/, and give it these settings. `stet doc DEPLOY BACKUPS` has the rest.
- HOST=0.0.0.0 serves other machines, and PORT is 8080 by default. HOSTS lists the names that people call it by, separated by commas, such as notes.example.com or a router's nas.lan or nas.fritz.box. The server refuses any other, apart from an address or a local name such as localhost.
- STET_BEHIND_PROXY=https says that a proxy in front of it handles TLS. With no proxy, as on a local network, set it to `none`. Passwords and cookies then travel unencrypted.
- DATA is the folder that it saves in, which has to be on a disk that lasts. After the first start, set DATA_THERE=1, so that it won't start empty if that disk is missing. Back it up with `out/backup --from FOLDER --to NEW_FOLDER`, and never with cp.
- ADMIN_EMAIL and ADMIN_PASSWORD add the first secretary. Use an address that's yours, since its mail can reset the password. If no secretary can sign in, a new address adds another. A secretary can appoint others, and they can demote or disable each other.
- SMTP is the mail relay's HOST:PORT, and SMTP_LOGIN is user:password@HOST if it needs a login. MAIL_FROM is the sender's address, and SITE_URL is where a mail's links lead. Without these, nobody can join or be invited. To try a built server on your own machine, SMTP=log prints the mail.
