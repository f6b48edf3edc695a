# The Relay Course Notebook

An ekiden team's handed-down course notes. Runners and alumni write about climbs, wind and landmarks at the distances of the leg that they ran, and the coach enters each year's handovers and detours. Every runner then gets a briefing that's measured from their own start, with times at their target pace, ready to print. It shows the stretches that nobody has described, and offers them to the people who have run them.

    ADMIN_EMAIL=coach@example.com ADMIN_PASSWORD=a-password stet run --watch

Open http://127.0.0.1:8081 and sign in as that coach. Enter a course, invite the team under People, and pick the lineup. `stet run` prints the invitations in place of mailing them. It needs Node 22.15 or later.

## How it works
Each save of a year's handovers and detours adds a version of its course, which never changes. The form for notes names the version that it was opened with, and a note is saved with that version and its leg. Those fix its place, which is some pieces of main road and of detours. A briefing measures that place along its own leg's route.

So correcting a mistyped handover or detour doesn't move the notes that were written from it. Each note's screen then offers its writer "Measure it again", which saves the same distances with the year's current version. The note has to fit the corrected leg, and its writer has to be down for that leg or be a coach.

A year can have up to 100 detours, and each lies within one leg. So **a handover can't be on a detour,** though one can begin or end at a handover. Two detours are the same road only if they leave and rejoin at the same road km, and have the same length.

- share/ has the arithmetic. Start at share/briefing.stet, and then share/route.stet.
- src/ is the server. src/state.stet has the data and its rules, and src/access.stet says who may do what.
- site/ is the page.
- NOTES.md has the rules in plain words.

## What's proved
`stet prove` shows these for every change that the server can make. They're checked again at each save.
- Changing the course or its detours never touches a note, and no version of a course is ever altered or dropped.
- Only a coach changes the course. Only a coach or a manager changes someone else's name, or which leg they run.
- Nobody takes or is given a name that someone else has, apart from a coach who is added from the server's settings. People who already share a name can keep it.
- A new note is saved under its writer's account, on a leg that they were down for and haven't been taken off. A coach can write on any leg.
- A note stays within the leg that it was written from, as its writer's route measured that, and only its writer rewords or moves it.
- A note only comes to count as written from another leg by being measured again. That's along the leg of the same number in its year's current course, with the same words, distances, kind, writer and date, and it stays retired or in use. Only its writer can do it, and they have to be down for that leg or be a coach.
- Retiring a note or bringing it back leaves its place and its words alone, whoever does it.

It shows these of the calls that save:
- A new note is accepted exactly when it fits its leg's route and its writer may write there, however old their screen is. It's saved at the distances given, from the leg's start in the version that was named.
- A note is measured again exactly when its writer asks, its leg has other ends or detours than it was written from, it and that leg are as they saw them, it fits, and they may write there. No course or lineup changes.
- An edit is measured from the start of the leg that the note counts as written from, and is only saved if it names that version.
- Adding, editing, retiring, deleting or measuring a note again touches no other.
- Moving handovers changes nobody's right to write from an old screen. Once a lineup is saved, a runner can write on no version of a leg that it doesn't give them. The same goes for a leg that they took their name off, and for a year that's removed. Nothing stops them from then taking an empty leg of an earlier year.
- A year is only removed if its handovers, its detours and its lineup are as the coach saw them. A note, a lineup or a year's handovers and detours are only saved over what was seen, and a member only takes a leg that's empty and only gives up their own.
- A lineup is only saved if the legs that come with it have the year's current places, distances and detours.
- After a move, everyone in that year's lineup has the leg's number that they had, and that the coach saw.
- A move only takes a runner out of the lineup if their leg is cut, and the coach saw them on it. Withdrawing an invitation only empties the legs that its person was seen to have.
- Adding a year never replaces one. Adding, moving or removing a year, or saving its lineup, leaves every other year's course and lineup alone.
- No rename or invitation makes two people share a name who didn't already.

It shows these of what the server sends:
- Every leg has a briefing, which goes by its year's current handovers and detours. The form for notes gets the one for the version that it names, or that the note being edited counts as written from.
- A note comes with its corrected leg just when the reader wrote it, and that leg still exists with other ends or detours.
- A note's place is just the road that its writer's distances cover, on the route that they were looking at.
- A briefing has each saved note that's on its leg's route and isn't retired, once, with its own words. It has no others. Each is given in just the parts that the leg runs, measured along the route from its start, and no two of a note's parts meet.
- Each metre of the leg's route is in a note or in a gap, and never in both.
- The whole course is for the year that was asked for, or else the newest. It has the gaps and the count of notes of such a briefing for each leg, and lists each note in use once, at its place, as on the course or off it. Cutting a note to its first words is only tested.

And of the arithmetic:
- A briefing's notes are put in the order that they begin, and each one's parts in the order that they're run.
- However the course is divided, its legs' lengths add up to its own, and each metre of a leg has the notes that it has on the undivided course. So no distance is lost or counted twice.
- No distance on a leg is taken to be on road that the leg bypasses, or on a detour that it doesn't take.

### Where the proofs stop
- They begin at a call's arguments and end at its reply, so they say nothing of the page.
- They trust Stet's store and sign-in, and leave out a call that panics or a disk that fails. Checking a new note's writer and distances is proved not to panic.
- Some rest on each year having its course, and each runner a leg that exists. That's proved of every change, and checked on the saved rows when a new release starts.
- A claim's words, such as "ran" and "is on", are defined in src/meaning.stet, src/overview.stet and share/position.stet.
- Two names count as the same if `name_key`, in src/state.stet, says so. That it ignores letter case and spaces is only tested.
- Look-alike letters aren't caught. "Aiko" with a Cyrillic or a full-width "A", or with an invisible character other than a space, counts as another name.

## What's only checked at run time
- Nobody has two legs in one lineup.
- A course's detours are in order, don't overlap, and each lie within one leg. The proofs rest on that.

## What's only tested
`stet test --thorough --scripts` covers the rest. Its scripts need Python 3 and Chromium.
- That the page names the version that its writer saw, including after a reload, a late request or a lost reply, and sends what was seen with a move, a removal or a withdrawal.
- That the offer to measure a note again shows where it is and would be, says why if it can't be taken, and is sent as it was shown.
- That an edit names the version that was shown at its first change, and keeps its typing when it's stopped.
- That a lineup is sent with the legs that were shown at its first choice, and keeps its choices when it's stopped.
- That just the detours which don't fit are refused, with the reason at that detour, and that the forms offer other years' detours and show each leg's real length.
- That a junction doesn't divide a gap, what's said of a note that goes beyond a leg or is partly on another route, and the names of detours.
- That a notebook from before there were detours, or before notes could be measured again, opens as it was.
- That the coach's forms name each runner whom a move leaves with none of their road, and say when a new year will become this year.
- That a notebook with shared names still works, and that the settings can always add a coach.
- That the slider and the links from gaps fill in the right distances, and that unsaved work is kept and can be found again.
- That the screens show the right figures and drawings, and the right names of places, runners and writers.
- That valid changes are accepted, other than adding a note or measuring one again. That members pick their own leg only in earlier years, who is asked about a gap, who else knows a road, and which gaps a past runner is offered.
- That visitors see nothing, members see no email addresses, and only the right people invite, disable or give out roles. No table is private, since the whole team may read every one.
- People acting at once, crashes, and who can write after a long history of moves and lineups.
- That the server and the page cope with 30 years of 100 legs and 3,000 of the longest notes. With Chromium slowed by hand to a phone on a 1.6 Mbit/s line, the first screen then takes 5 seconds and a briefing one. The Notebook screen takes 27, since it loads every note to search them.
- That they cope with 100 different detours in each of those years, and with all 100 in one leg. A briefing for such a leg that has every note has 6,000 rows, and takes a desktop 10 to 20 seconds to draw.

That's the largest notebook that's known to work. Nothing limits the number of notes, and when 40,000 of the longest were tried, the first screen failed for everyone.

## Stet's parts
The page uses the starter's look, data_table, icons, avatar, dialog, toasts, menus, tooltips, combobox and range_slider. It leaves out zoomable, since each leg of the chart links to a larger chart of its own, and tabs, since each year and leg needs an address to share. Other years' detours are a plain list and not a combobox, so that the coach sees them without searching.

## Putting it online
Stet's pages are experimental, and `stet doc KNOWN.pages` lists their known bugs.

For a hosting service, run `stet release --verify --target x86_64-linux-gnu` and then `stet deploy docker`, which adds a Dockerfile and out/backup. Ship everything in out/, and give it these settings. `stet doc DEPLOY BACKUPS` has the rest.
- HOST=0.0.0.0 serves other machines, and PORT is 8080 by default. HOSTS lists the names that people call it by, separated by commas, such as notes.example.com or a router's nas.lan or nas.fritz.box. The server refuses any other, apart from an address or a local name such as localhost.
- STET_BEHIND_PROXY=https says that a proxy in front of it handles TLS. With no proxy, as on a local network, set it to `none`. Passwords and cookies then travel unencrypted.
- DATA is the folder that it saves in, which has to be on a disk that lasts. After the first start, set DATA_THERE=1, so that it won't start empty if that disk is missing. Back it up with `out/backup --from FOLDER --to NEW_FOLDER`, and never with cp.
- ADMIN_EMAIL and ADMIN_PASSWORD add the first coach. Use an address that's yours, since its mail can reset the password. If no coach can sign in, a new address adds another. Coaches can demote or disable each other.
- SMTP is the mail relay's HOST:PORT, and SMTP_LOGIN is user:password@HOST if it needs a login. MAIL_FROM is the sender's address, and SITE_URL is where a mail's links lead.
