# The Relay Course Notebook

An ekiden team's handed-down course notes. Runners and alumni write about climbs, wind and landmarks at the distances of the leg that they ran, and the coach enters each year's handovers. Every runner then gets a briefing that's measured from their own start, with times at their target pace, ready to print. It shows the stretches that nobody has described, and offers them to the people who have run them.

    ADMIN_EMAIL=coach@example.com ADMIN_PASSWORD=a-password stet run --watch

Open http://127.0.0.1:8081 and sign in as that coach. Enter a course, invite the team under People, and pick the lineup. `stet run` prints the invitations in place of mailing them. It needs Node 22.15 or later.

## How it works
A note is saved at its distance along the road, and never by its distance in a leg. Each save of the handovers adds a version of the course, and the form for notes names the version that it was opened with.

- share/ has the arithmetic. Start at share/briefing.stet.
- src/ is the server. src/state.stet has the data and its rules, and src/access.stet says who may do what.
- site/ is the page.
- NOTES.md has the rules in plain words, and the open questions.

## What's proved
`stet prove` shows these for every change that the server can make:
- Changing the course never touches a note, and no version of a course is ever altered or dropped.
- Only a coach changes the course. Only a coach or a manager changes which leg someone else runs.
- A note is in its writer's name, and lies within a leg that they were down for. A coach can write on any leg.
- Only its writer rewords or moves a note.

It shows these of the functions that do the arithmetic:
- If a new note is accepted, it's saved at exactly the distances given, from the leg's start in the version that was named.
- A briefing has each note on its leg once, in order and measured from the leg's start, and has no retired note.
- However the course is divided, a note's parts add up to all of it that lies between the start and the finish.
- Each metre of a leg is in a note or in a gap, and never in both.

## What's only tested
`stet test --thorough --scripts` covers the rest. Its scripts need Python 3 and Chromium.
- That the page names the version that its writer saw, including after a reload, a late request or a lost reply.
- That the queries give a briefing the right leg and all the notes, and that the screens show the right figures and drawings.
- That valid changes are accepted, where an edited note lands, and who is asked about a gap.
- That visitors see nothing, and members see no email addresses. No table is private, since the whole team may read every one.
- Lineups, saves from out-of-date screens, people acting at once, and crashes.
- That the server copes with 30 years of 100 legs and 3,000 notes. The page loads all the notes at once, and hasn't been tried with that many.

## Stet's parts
The page uses the starter's look, data_table, icons, avatar, dialog, toasts, menus, tooltips, combobox and range_slider. It leaves out zoomable, since each leg of the chart links to a larger chart of its own, and tabs, since each year and leg needs an address to share.

## Putting it online
Stet's pages are experimental, and `stet doc KNOWN.pages` lists their known bugs.

For a hosting service, run `stet release --verify --target x86_64-linux-gnu` and then `stet deploy docker`, which adds a Dockerfile and out/backup. Ship everything in out/, and give it these settings. `stet doc DEPLOY BACKUPS` has the rest.
- HOST=0.0.0.0 serves other machines, and PORT is 8080 by default. HOSTS lists the names that people call it by, separated by commas, such as notes.example.com or a router's nas.lan or nas.fritz.box. The server refuses any other, apart from an address or a local name such as localhost.
- STET_BEHIND_PROXY=https says that a proxy in front of it handles TLS. With no proxy, as on a local network, set it to `none`. Passwords and cookies then travel unencrypted.
- DATA is the folder that it saves in, which has to be on a disk that lasts. After the first start, set DATA_THERE=1, so that it won't start empty if that disk is missing. Back it up with `out/backup --from FOLDER --to NEW_FOLDER`, and never with cp.
- ADMIN_EMAIL and ADMIN_PASSWORD add the first coach. Use an address that's yours, since its mail can reset the password. If no coach can sign in, a new address adds another. Coaches can demote or disable each other.
- SMTP is the mail relay's HOST:PORT, and SMTP_LOGIN is user:password@HOST if it needs a login. MAIL_FROM is the sender's address, and SITE_URL is where a mail's links lead.
