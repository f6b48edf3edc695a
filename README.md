# The Relay Course Notebook

This web app keeps an ekiden team's handed-down course notes. Runners and alumni write about climbs, wind and landmarks at the distances of the leg that they ran, and the coach enters each year's handovers and detours. Every runner then gets a briefing that's measured from their own start, with times at their target pace, ready to print. It also shows the stretches that nobody has described, and who could.

## Try it
You need Stet, and Node 22.15 or later. Start the server in this folder:

    ADMIN_EMAIL=coach@example.com ADMIN_PASSWORD=a-password stet run --watch

1. Open http://127.0.0.1:8081 and sign in with that address and password.
2. Press **Enter the first course**, set the year to 2026, and press **Split with a handover**. Enter Castle at 0 km, Bridge at 10 and Lake at 20, and press **Save course**.
3. Open **Leg 1: Castle to Bridge**, and press **Add notes**. Enter 7 for **At km** and 9.5 for **Until km**, choose **Climb**, write "Long hill", and press **Save note**.
4. Under **Years**, press **Add a year**, and set the year to 2027. Change the handover to Temple at 8 km, and press **Save course**.
5. Open **Leg 2: Temple to Lake**. It's 12.0 km long, of which 10.5 km is undescribed, and its briefing reads:

| Distance | What's there |
|-|-|
| 0.0 km | Take the sash at Temple |
| 0.0–1.5 km | Climb: Long hill. Begins 1.0 km before this leg |
| 1.5–12.0 km | Nobody has described these 10.5 km. |
| 12.0 km | Finish at Lake |

The hill stayed where it was on the road, so leg 1 has the rest of it, at 7.0–8.0 km.

With a real team, invite everyone under **People**, and press **Pick the lineup** so that each runner can write on their own leg. `stet run` prints the invitations in place of mailing them.

## How a note keeps its place
Each save of a year's course adds a version, which never changes. A note is saved with the version and the leg that its writer was looking at, and those fix its place on the road.

So correcting a mistyped handover or detour doesn't move any note. Instead, the note's screen offers its writer **Measure it again**, which puts the same distances on the corrected leg. A note that's out of date can be retired, which keeps it in the notebook and out of the briefings. NOTES.md has the other rules, and AGENTS.md shows a programmer around.

## Limits
- A year has at most 100 legs and 100 detours. A handover can't be on a detour, though a detour can begin or end at one. Two detours are the same road only if they leave and rejoin at the same road km, and have the same length.
- A note can't be measured again along a leg that doesn't overlap its old one. If a whole leg was entered in the wrong place, its notes have to be written again.
- Earlier years' lineups are on trust. A member can take an empty leg, even one that they were just taken off, and then write on it.
- A disabled person's invitations work until they're withdrawn. After disabling a manager or a coach, look through those marked "Invited" under People.
- Look-alike letters aren't caught, so "Aiko" with a Cyrillic "A" or an invisible character counts as another name.
- Typing that's done before the page has loaded may only be quoted back, and not kept.
- Nothing limits the number of notes. The largest notebook that's known to work has 30 years of 100 legs and 100 detours, and 3,000 of the longest notes. With 40,000 of those, the first screen failed for everyone.
- At that largest size, a phone on a 1.6 Mbit/s line takes 5 seconds to open the first screen, and 27 to open the Notebook. A leg that has every detour and every note takes a desktop 10 to 20 seconds to draw.

## What's proved
`stet prove` shows these of the server, for every input.

**A briefing is right.** It goes by its year's current course, and has each note that's on its route and isn't retired, once and in order. Each is on just the road that its writer's distances covered. Every metre is in a note or in a gap, and never in both. However the course is divided, no distance is lost or counted twice. The overview of a course agrees with the briefings, and lists each note that isn't retired as on the course or off it.

**A note is saved as it was written.** A new one is accepted exactly when it fits its leg and its writer may write there, however old their screen is. It always lies within that leg. Only its writer rewords or moves it, and only they or a coach can retire or delete it. Changing one note touches no other.

**Measuring again changes only the leg.** The offer goes to the writer alone, just when the leg has other ends or detours and overlaps the old one. It's accepted exactly when the note and the leg are as they saw them, the note fits, and they're down for that leg or are a coach. The note keeps its words, distances, kind, writer and date, and stays retired if it was.

**Only a coach changes the course.** That never touches a note, an earlier version or another year. Each runner keeps their leg's number, or leaves the lineup if it has gone. Nobody gains or loses the right to write from an old screen when handovers move.

**People keep their legs and their names.** Only a coach or a manager changes someone else's leg, and a runner who is taken off one can't write on it until they're down for it again. Nobody is renamed by someone else, or takes a name that's in use, apart from a coach who is added from the server's settings. An invitation only gives a role to someone new.

**An old screen can't undo someone's work.** A note, a lineup or a course is only saved over what its sender saw. The same goes for removing a year, and for the legs that a withdrawn invitation frees.

### Where the proofs stop
They begin at a request and end at its reply, so none covers the page, and "as they saw it" means as their request says. They take each course as the coach entered it. They trust Stet's store and sign-in, and leave out a disk that fails or a call that panics.

Three rules are only checked on every call. Nobody has two legs in one lineup. A course's detours don't overlap, and each lies within one leg. An invitation that's sent again goes to the person whose name was checked.

The claims' words, such as "ran" and "is on", are defined in src/meaning.stet and share/position.stet, or at the end of the file that uses them.

## What's only tested
`stet test --thorough --scripts` covers the rest, and its scripts need Python 3 and Chromium.

Everything on the page is only tested. That includes its figures, charts and warnings, that every note's screen opens, that drafts are kept, and that a form sends the legs that it showed, even after a reload or a lost reply.

On the server, a note's place is proved as far as the briefings and the overview, and only tested on its own screen and in the Notebook. The names of writers and detours, who is asked about a gap, and how people's names are compared are only tested. So is accepting any valid change other than adding a note or measuring one again, and the reason that's given for a refusal.

Tests also show that visitors see nothing, that members see no email addresses and pick their own leg only in earlier years, that only the right people invite, disable or give out roles, and that an invitation keeps its role when it's sent again. Others cover people acting at once, crashes, notebooks from earlier releases, the largest notebook and the example above.

## Stet's parts
The page uses the starter's look, data_table, icons, avatar, dialog, toasts, menus, tooltips, combobox and range_slider. It leaves out zoomable, since each leg of the chart links to a larger chart of its own, and tabs, since each year and leg needs an address to share. Other years' detours are a plain list and not a combobox, so that the coach sees them without searching.

## Putting it online
Stet's pages are experimental, and `stet doc KNOWN.pages` lists their known bugs.

For a hosting service, run `stet release --verify --target x86_64-linux-gnu` and then `stet deploy docker`, which adds a Dockerfile and out/backup. Ship everything in out/, and give it these settings. `stet doc DEPLOY BACKUPS` has the rest.
- HOST=0.0.0.0 serves other machines, and PORT is 8080 by default. HOSTS lists the names that people call it by, separated by commas, such as notes.example.com or a router's nas.lan or nas.fritz.box. The server refuses any other, apart from an address or a local name such as localhost.
- STET_BEHIND_PROXY=https says that a proxy in front of it handles TLS. With no proxy, as on a local network, set it to `none`. Passwords and cookies then travel unencrypted.
- DATA is the folder that it saves in, which has to be on a disk that lasts. After the first start, set DATA_THERE=1, so that it won't start empty if that disk is missing. Back it up with `out/backup --from FOLDER --to NEW_FOLDER`, and never with cp.
- ADMIN_EMAIL and ADMIN_PASSWORD add the first coach. Use an address that's yours, since its mail can reset the password. If no coach can sign in, a new address adds another. Coaches can demote or disable each other.
- SMTP is the mail relay's HOST:PORT, and SMTP_LOGIN is user:password@HOST if it needs a login. MAIL_FROM is the sender's address, and SITE_URL is where a mail's links lead.
