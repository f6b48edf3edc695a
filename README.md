# The Relay Course Notebook

An ekiden team's handed-down course notes. Runners and alumni write about climbs, wind and landmarks at the distances of the leg that they ran, and the coach enters each year's handovers and detours. Every runner then gets a briefing that's measured from their own start, with times at their target pace, ready to print. It shows the stretches that nobody has described, and offers them to the people who have run them.

    ADMIN_EMAIL=coach@example.com ADMIN_PASSWORD=a-password stet run --watch

Open http://127.0.0.1:8081 and sign in as that coach. Enter a course, invite the team under People, and pick the lineup. `stet run` prints the invitations in place of mailing them. It needs Node 22.15 or later.

## How it works
Each save of a year's handovers and detours adds a version of its course, which never changes. The form for notes names the version that it was opened with, and a note is saved with that version and its leg. Those fix its place, which is some pieces of main road and of detours. A briefing measures that place along its own leg's route.

So correcting a mistyped handover or detour doesn't move the notes that were written from it. Each note's screen then offers its writer "Measure it again", which saves the same distances with the year's current version. The note has to fit the corrected leg, and its writer has to be down for that leg or be a coach.

**A note can't be measured again along a leg that doesn't overlap its old one in road km,** as when a forgotten handover gives its leg's number to other road. It stays where it is. If the whole leg really was entered in the wrong place, its notes have to be written again.

A year can have up to 100 detours, and each lies within one leg. So **a handover can't be on a detour,** though one can begin or end at a handover. Two detours are the same road only if they leave and rejoin at the same road km, and have the same length.

There are two more limits:
- **A disabled person's invitations work until they're withdrawn.** After disabling a manager or a coach, look through those marked "Invited" under People.
- **Typing that's done before the page has loaded may only be quoted back,** and not kept in its form or as a draft.

Where the code is:
- share/ has the arithmetic. Start at share/briefing.stet, and then share/route.stet.
- src/ is the server. src/state.stet has the data and its rules, and src/access.stet says who may do what.
- site/ is the page.
- NOTES.md has the rules in plain words.

## What's proved
`stet prove` shows these of the server, for every input. None of them covers the page.

**Writing notes**
- A new note is accepted exactly when it fits its leg and its writer may write there, however old their screen is. A coach may write on any leg. Anyone else has to have been down for it, and not been taken off it.
- It's saved under its writer's account, at the distances that they gave, on the version of the course that their form named.
- A note always lies within the leg that it was written from. An edit is measured from that leg's start, and is only saved if its form names that version of the course.
- Only its writer rewords or moves a note. Only they or a coach can retire it, bring it back or delete it. Retiring it or bringing it back leaves its words and its place alone.
- Adding, changing or deleting one note touches no other.

**Measuring a note again**
- A note is never measured again along a leg that doesn't overlap its old one in road km.
- The offer goes to the note's writer alone, and just when that year's leg of the same number overlaps the old one, and now has other ends or detours. They alone are told when it doesn't overlap.
- A form for adding notes is told to mention it just when a note from that form would have the offer, and its writer may write on the corrected leg.
- It's accepted exactly when the writer takes that offer, the note and the leg are as they saw them, the note fits, and they may write on that leg.
- The note keeps its words, distances, kind, writer and date, and stays retired if it was. It then counts as written from the corrected leg. No course or lineup changes.
- There's no other way for a note to change the leg that it counts as written from.

**The course**
- Only a coach changes the course. That never touches a note, and no version of a course is ever altered or dropped.
- Adding a year never replaces one. A change to one year's course or lineup leaves the other years alone.
- When handovers or detours move, each runner keeps their leg's number. A runner only leaves the lineup if that number has gone. Either way, the coach saw them on that leg.
- A move changes nobody's right to write from an old screen.

**Lineups and names**
- Only a coach or a manager names someone else, or changes which leg they run. A member only takes a leg that's empty, and only gives up their own.
- A runner can't write on any version of a leg once a lineup is saved without them on it, they take their name off it, or its year is removed. That lasts until they're down for it again.
- Nobody is renamed by someone else, apart from letter case and spaces. So an invitation never changes who an invited person is. It only gives a role to someone who has no name in the notebook yet.
- Nobody takes or is given a name that someone else has, apart from a coach who is added from the server's settings. People who already share a name can keep it.

**Saving from an old screen**
- A note, a lineup, or a year's handovers and detours are only saved over what their sender saw.
- A lineup is only saved if the year's points and detours are as its sender saw them.
- A year is only removed if its course and its lineup are as the coach saw them.
- Withdrawing an invitation only empties the legs that its person was seen to have.

**Briefings**
- Every leg has a briefing, which goes by its year's current handovers and detours. A form for writing or editing a note gets the briefing for its own version of the course.
- A briefing has every note that's on its leg's route and isn't retired. It has each once, with its own words, and has no others.
- A note is briefed on just the road that its writer's distances covered, on the route that they were looking at. It's given in unbroken parts, measured from the runner's own start.
- Each metre of a leg is in a note or in a gap, and never in both.
- However the course is divided, its legs add up to its length, and each metre keeps its notes. So no distance is lost or counted twice.
- Nobody is briefed on road that their leg bypasses, or on a detour that it doesn't take.
- Notes are put in the order that they begin, and each one's parts in the order that they're run.
- The overview of a course is for the year that was asked for, or else the newest. Each leg has the gaps and the count of notes that a briefing would. Each note that isn't retired is listed once, at its place, as on the course or off it.

### Where the proofs stop
- They begin at a request and end at its reply. So "as they saw it" means as their request says. That the page sends what it showed, and shows what it's sent, is only tested.
- "May write there" goes by the lineups, and earlier years' are on trust. A member can take an empty leg of an earlier year, even one that they were just taken off, and then write on it.
- They take each course as the coach entered it. They can't tell whether it was mistyped, or whether a corrected leg is the road that a note's writer really ran.
- A note's place is proved as far as the briefings and the overview. Its own screen and the Notebook use the same proved code, but their replies are only tested. So are the writer, year and detour names that are shown with a note, and cutting it to its first words.
- They trust Stet's store and sign-in, and leave out a call that panics or a disk that fails. Checking a new note's writer and distances is proved not to panic.
- Some rest on each year having its course, and each runner a leg that exists. That's proved of every change, and checked on the saved rows when a new release starts.
- That names are compared without letter case or spaces is only tested. Look-alike letters aren't caught, so "Aiko" with a Cyrillic or a full-width "A", or with an invisible character other than a space, counts as another name.

The claims' words, such as "ran" and "is on", are defined in src/meaning.stet, src/overview.stet and share/position.stet. The rules in src/state.stet are also checked at each save.

## What's only checked at run time
- Nobody has two legs in one lineup.
- A course's detours are in order, don't overlap, and each lie within one leg. The proofs rest on that.

## What's only tested
`stet test --thorough --scripts` covers the rest. Its scripts need Python 3 and Chromium.
- That the page names the version that its writer saw, including after a reload, a late request or a lost reply, and sends what was seen with a move, a removal or a withdrawal.
- That the offer to measure a note again shows where it is and would be, says why if it can't be taken, and is sent as it was shown.
- What an open form says once its leg has changed, and that its link leads to a blank form for the corrected leg.
- That an edit names the version that was shown at its first change, and keeps its typing when it's stopped.
- That a lineup is sent with the legs that were shown at its first choice, keeps its choices when it's stopped, and names the runner whom someone else has saved.
- That just the detours which don't fit are refused, with the reason at that detour, and that the forms offer other years' detours and show each leg's real length.
- That a junction doesn't divide a gap, what's said of a note that goes beyond a leg or is partly on another route, and the names of detours.
- That a notebook from before there were detours, or before notes could be measured again, opens as it was.
- That the coach's forms name each runner whom a move leaves with none of their road, and say when a new year will become this year.
- That an invitation to an address that's already invited is refused just when its name or role differs, and that a refusal sends no mail and leaves the first link working. One that's sent again keeps its role because Stet's sign-in does, and that's tested too.
- That every note's screen opens, whatever has become of the course.
- That a notebook with shared names still works, and that the settings can always add a coach.
- That the slider and the links from gaps fill in the right distances, and that unsaved work is kept and can be found again.
- That the screens show the right figures and drawings, and the right names of places, runners and writers.
- That valid changes are accepted, other than adding a note or measuring one again. That members pick their own leg only in earlier years, who is asked about a gap, who else knows a road, and which gaps a past runner is offered.
- That visitors see nothing, members see no email addresses, and only the right people invite, disable or give out roles. No table is private, since the whole team may read every one.
- People acting at once, crashes, and who can write after a long history of moves and lineups.
- That the server and the page cope with 30 years of 100 legs and 3,000 of the longest notes. With Chromium slowed by hand to a phone on a 1.6 Mbit/s line, the first screen then takes 5 seconds and a briefing one. The Notebook screen takes 27, since it loads every note to search them.
- That they cope with 100 different detours in each of those years, and with all 100 in one leg. A briefing for such a leg that has every note has 6,000 rows, and takes a desktop 10 to 20 seconds to draw.

That's the largest notebook that's known to work. Nothing limits the number of notes, and when 40,000 of the longest were tried, the first screen failed for everyone.

## Stet's parts
The page uses the starter's look, data_table, icons, avatar, dialog, toasts, menus, tooltips, combobox and range_slider. It leaves out zoomable, since each leg of the chart links to a larger chart of its own, and tabs, since each year and leg needs an address to share. Other years' detours are a plain list and not a combobox, so that the coach sees them without searching.

## Putting it online
Stet's pages are experimental, and `stet doc KNOWN.pages` lists their known bugs.

For a hosting service, run `stet release --verify --target x86_64-linux-gnu` and then `stet deploy docker`, which adds a Dockerfile and out/backup. Ship everything in out/, and give it these settings. `stet doc DEPLOY BACKUPS` has the rest.
- HOST=0.0.0.0 serves other machines, and PORT is 8080 by default. HOSTS lists the names that people call it by, separated by commas, such as notes.example.com or a router's nas.lan or nas.fritz.box. The server refuses any other, apart from an address or a local name such as localhost.
- STET_BEHIND_PROXY=https says that a proxy in front of it handles TLS. With no proxy, as on a local network, set it to `none`. Passwords and cookies then travel unencrypted.
- DATA is the folder that it saves in, which has to be on a disk that lasts. After the first start, set DATA_THERE=1, so that it won't start empty if that disk is missing. Back it up with `out/backup --from FOLDER --to NEW_FOLDER`, and never with cp.
- ADMIN_EMAIL and ADMIN_PASSWORD add the first coach. Use an address that's yours, since its mail can reset the password. If no coach can sign in, a new address adds another. Coaches can demote or disable each other.
- SMTP is the mail relay's HOST:PORT, and SMTP_LOGIN is user:password@HOST if it needs a login. MAIL_FROM is the sender's address, and SITE_URL is where a mail's links lead.
