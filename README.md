# Who Passed Us in Line

Truck drivers can wait many hours outside a West African container port, and some of that comes from being overtaken. With this web app they report when they joined a gate's line and when they got in. It draws each trip as a line between two time scales, so that a crossing is one truck passing another. It totals the crossings and estimates the time lost, as evidence for the drivers' association to take to the port.

Drivers press a button as they join and as they get in, or type the times later. The association's secretary lists the gates and the kinds of load, lets drivers in, and can set a trip aside so that it doesn't count. Only the secretary and a trip's own driver see who made it.

The evidence can count all overtakings, or only the *firm* ones. Those stand even if every typed time is off by the *allowance*, which is 15 minutes at first, and even if a waiting truck left just after its driver last pressed "I'm still here". A pressed time is taken as exact.

## Try it

You need Stet, and Node 22.15 or later. Start an empty server from this folder, and wait for it to print `ready 8080`:

    ADMIN_EMAIL=you@example.com ADMIN_PASSWORD=change-this-password stet run

1. Open http://127.0.0.1:8080, and sign in with that address and password. You are now the secretary.
2. Go to "Office", and then "Gates and loads". Add a gate called East, and a kind of load called Cocoa.
3. Go to "My trips", and press "Report an earlier trip". Choose East and Cocoa, set the day you joined to yesterday, and say that you joined at 06:00 and got in at 10:00. Press "Save trip".
4. Open the same address in a private window, and press "Create an account". Join as Kofi, with kofi@example.com and a password of at least 8 characters. The server prints his mail instead of sending it, so copy the code that follows "Your code to join" in the terminal, and press "Join" again.
5. In the first window, go to "Office", and then "People", and let Kofi in.
6. In Kofi's window, report a trip in the same way, from 07:00 to 08:00 yesterday.
7. Go to "Evidence". It shows 1 overtaking in 2 trips, and 2 hours lost, because Kofi joined after you and got in first. "The line" draws that crossing, under "Day before".

Ctrl-C stops the server. It saves in the folder data/, so delete that to start again.

## What's proved, and what's only tested

`stet prove` checks the proofs. They take Stet's store at its word, and say nothing of a call that panics or is stopped for using too much time or memory. Some suppose that the server's clock is never put back. These things are proved:

- **Who changes what.** Only the secretary sets up the port, sets a trip aside, counts it again or marks it "Looks right". Only someone who has been let in reports a trip, in their own name, and only its driver can correct or delete it. A trip that's set aside can't be deleted. No reported time is in the future, and a time becomes pressed only if it's the server's present minute. The functions that add, end and correct a trip refuse new times for a wait of over 24 hours unless its length is confirmed.
- **Who sees what.** No reply or refusal that a driver gets about the port and its trips depends on who made someone else's trip. Only the secretary's evidence says how many different drivers there were.
- **The counts.** The evidence counts each overtaking in its period exactly once, under the right gate, loads and hour, and those tables add up to the headline. The headline's numbers of trips, of trucks overtaken and of drivers are right, and so are the numbers of trips that are set aside or may be forgotten. Each trip that's drawn or listed says rightly how many trucks passed it.
- **What's firm.** A firm overtaking is still an overtaking however the typed times are moved within the allowance, and no firm count exceeds its counterpart.
- **The drawing.** A day's line has each truck that counts and was in it, once. Given those trucks, the page makes one dot for each of the day's overtakings, and no other.
- **Time lost.** A truck that nobody overtook has lost no time, and none loses more than it waited.
- **"To check".** The trips that are found for this list are just those that count, aren't marked, and either lasted over 24 hours or overlap a time that was set aside for their driver.

A few rules in src/rules.stet, such as that no driver is in two lines at once, aren't proved, but are checked on every save.

`stet test --scripts` runs the tests, which need Chromium and Python 3. These things are only tested:

- The minutes waited and lost, the typical wait, and the trips for each load and gate are compared with plain counts of generated trips. Which days a request covers is tested by example.
- Tests try every route to see that a visitor is refused, that only the secretary can use the office, and that no other driver is told which times were pressed.
- Tests read back the screens, the printout and the spreadsheet, including where a dot is put, and the order and pages of each list.
- Tests check that a true report is accepted and saved as it was typed, that a form comes back with its days, and that a press with no signal keeps its minute. They also lose replies, race presses and crash the server.
- Scripts run the built server on a month of 12,000 trips, against an independent count, and on data from an earlier release.

## Limits

**What the figures can't show**
- Time lost isn't a minimum, so don't tell the port that it is. If the trucks ahead of one don't report, its time lost can be hours too high. Even if all report, it can be more than a gate that had been fair all day would have saved.
- A forgotten trip, which is never ended, can make time lost too high or too low, even under "Firm only". The evidence warns of it after 24 hours, but can't say how much it changes a figure.
- The app can't tell a late press from a prompt one, or whether the driver is really at the gate.
- No trip is ever final, so evidence that the port already has may not come out the same again.

**What the office should know**
- The secretary isn't told when a set-aside trip is mended, or when a finished trip is reopened and its end pressed.
- A disabled secretary's invitations stay open.
- Choosing GMT+1 late moves the times that were typed by an hour, so choose the port's clock before drivers report.
- Forgotten trips slow a long period's evidence. A reviewer measured 13 seconds for 123,000 trips in 92 days.

**What may give a driver away**
- Someone who watched the gate, or has its log, may recognize a truck in the drawing by its times. Someone who watches the drawing sees when a trip is added, and its firm dots hint at which times were pressed.
- The evidence for a quiet gate or day can point to one truck, or show that two trips had one driver, so think before passing it on.
- The privacy proofs don't cover the office, signing in, or how long a reply takes.

**The page, and older data**
- The minute of a press that had no signal doesn't outlast a reload or a closed page, and then has to be typed. It's wrong if the phone's clock was changed since the server last answered.
- The bars need a color printer, and the seventeenth kind of load looks like the first.
- People sign in by email, and the app is in English only. Stet's pages are experimental, and have been tried mostly in Chromium.
- A trip that an early release set aside may be counted as such only at its time of joining. An early trip's id, of 32 digits, shows when it was saved.

## Finding your way

The server is in src/, the page is in site/, and the rules that both use are in share/. NOTES.md has the app's rules in full, and AGENTS.md says how to change the code.

The page uses Stet's look, data table, pagination, dialog, toasts, drafts, icons and avatar. It leaves extra/zoomable, which would zoom the hour labels out of the frame, and the tabs widget, which would hide that each gate and office screen has an address. A truck is picked with the phone's own select, since a combobox would need typing. "To check" isn't a data table, since its order is fixed and its reasons are sentences.

## Putting it online

For a hosting service, run `stet release --verify --target x86_64-linux-gnu` and then `stet deploy docker`, which adds a Dockerfile and out/backup. Ship everything in out/, and give it these settings. `stet doc DEPLOY BACKUPS` has the rest.
- HOST=0.0.0.0 serves other machines, and PORT is 8080 by default. HOSTS lists the names that people call it by, separated by commas, such as notes.example.com or a router's nas.lan or nas.fritz.box. The server refuses any other, apart from an address or a local name such as localhost.
- STET_BEHIND_PROXY=https says that a proxy in front of it handles TLS. With no proxy, as on a local network, set it to `none`. Passwords and cookies then travel unencrypted.
- DATA is the folder that it saves in, which has to be on a disk that lasts. After the first start, set DATA_THERE=1, so that it won't start empty if that disk is missing. Back it up with `out/backup --from FOLDER --to NEW_FOLDER`, and never with cp.
- ADMIN_EMAIL and ADMIN_PASSWORD add the first secretary. Use an address that's yours, since its mail can reset the password. If no secretary can sign in, a new address adds another. A secretary can appoint others, and they can demote or disable each other.
- SMTP is the mail relay's HOST:PORT, and SMTP_LOGIN is user:password@HOST if it needs a login. MAIL_FROM is the sender's address, and SITE_URL is where a mail's links lead. Without these, nobody can join or be invited. To try a built server on your own machine, SMTP=log prints the mail.
