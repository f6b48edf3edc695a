# Reviews

## 2027-01-08, after "Measure it again" was added
I found two small bugs. Neither loses a note or misplaces one.

### What I tried
- Twelve random notebooks in Chromium, with detours, moves and notes measured again. Each briefing's rows, gaps and names to ask, and each note's places and offer, matched a model of my own.
- Edits and drafts around "Measure it again": two tabs, a double click, a reload, going offline, a late request and a lost reply. Also drafts of a course and a lineup while their year was changed or removed.
- A visitor, a manager who tries to replace a coach's invitation, names with odd spaces, and distances such as "1,5", "１．５" and "1.0975".
- Killing the server while six callers wrote notes, measured them again and moved handovers. None of the 1,450 notes that it had acknowledged was lost.
- 1,000 people and 30 years, each with 100 legs, a full lineup and 99 detours, and 3,000 of the longest notes. Each of nine screens opened in under 1.5 seconds.
- An edit that's open across the last release. Its Save asks for a reload, and the typing is then listed to copy.

### Bugs
**1. A note's screen names a detour wrongly for its year, once the coach has corrected the name.**
- Input: 2027 has A at 0, B at 4, C at 14 and D at 20. It has two detours that are each 2 km long, from 5 to 6 and from 8 to 9. The coach calls them "South Road" and "North Road". Chie runs leg 2, and writes a tunnel at 2. The coach sees that the names were the wrong way round, and swaps them. Open the tunnel's screen.
- Right answer: "Leg 2 in 2027, 2.0 km from B, on North Road". NOTES.md says that wherever a note's place is given, its detour is named "by the year's own name for it if the year takes it".
- What it did: the heading says "Leg 2 in 2027, 2.0 km from B, on South Road", which in 2027 is the other detour. The card describes "South Road" as road 5.0–6.0 km. Lower down, the same screen says "In 2027: leg 2 at 2.0 km, on North Road". A plain rename does the same, and the Notebook lists the old name too. A rename brings no offer to measure the note again, so its writer can't mend it. Briefings have the right name.

**2. A spot's screen panics when the notebook has no years.**
- Input: the only year is 2026, with points at 0, 12.3, 42 and 60. Ben runs leg 2, and writes a gate at 3, with "Until km" empty. The coach removes 2026, as when it was entered under the wrong year. Ben opens the gate from the Notebook.
- Right answer: the note's screen, with no error, as for a note that has a length. NOTES.md says that removing a year keeps its notes.
- What it did: the page panics with "Division by zero" and says "Something went wrong." The words and buttons are drawn, but the chart is empty.

### For the owner to decide
Each of these follows the rules as they're written, and could hurt someone.
- **Should adding a forgotten handover bring the offer?** 2026 has points at 0, 20 and 30, and Ben wrote a hill at 3–4 of leg 2. The coach adds the handover at 10. The hill is rightly in leg 3, but Ben is still down for leg 2, and is told "If the course had been entered wrongly, measure this note again". It had been, so he presses, and the hill moves 10 km onto road that he never ran. Nothing says that the two legs share no road. There's no undo, and an edit can't take it out of leg 2, so he has to type it again.
- **Should an open form promise "the right place" after a correction?** Ben has the form for notes open when the coach corrects his start from 12.3 to 21.3. It says "Go on measuring from B, as it's shown here, and your note will land in the right place". His hill at 13–15 is briefed at 4–6. The form stays on the mistyped leg after each save, so his next note is 9 km out too. It doesn't mention "Measure it again".
- **Should sending an invitation again keep its role?** A coach invites Dai as a manager, and later types the same name and address to send it again. The form starts at "member", so Dai becomes a member, with no warning.
- **Should the Notebook's search find a detour's name?** A row shows "1.3 km along Bypass", and searching for "Bypass" finds nothing.

I also tried two gaps that you've already accepted. A member can take a teammate's name by adding an invisible character to it. With 40,000 of the longest notes, the server refuses to list them for the Notebook screen, though it still sent the whole course and a briefing. It listed 20,000.

## 2027-01-08, a second look at the same code
I found one small bug. It can lose a few seconds of typing, and no saved note. The two bugs above haven't been mended yet.

### What I tried
I looked where the review above didn't.
- Ten random notebooks in Chromium. "Begins before", "Goes on past", "Partly on another route", target times, the gaps offered to past runners and their links all matched a model of my own.
- About 900 random steps on the coach's form, with reloads and a second coach saving meanwhile. Each of 97 saves stored what the form showed, and named every runner who was cut or moved to other road. Random steps from ten screens caused no panic.
- Five forms on a slow line, with the page's script still on its way. Drafts for two gaps of one leg, two people at one device, and a session that ends during a note.
- Notes with markup, control characters, leading blank lines and 1,000 emoji, each written and then edited. Odd addresses, four browser languages, a phone's screen, printing, and dragging the slider.
- Picking runners whose names look alike, or who are renamed or withdrawn meanwhile. Saving a course and a lineup from the page with 100 legs, 100 detours, the longest place names and 400 people.
- Two coaches who demote each other at once, and a member's or an invited person's address as ADMIN_EMAIL.
- A data file that's cut short or altered, a missing folder with DATA_THERE set, and two servers on one folder. The server refused to start each time, and said why.

I couldn't try README.md's Dockerfile or backups, since this machine lacks the tools for `stet deploy` and `stet release --verify`.

### Bugs
**1. Editing a note, or describing a gap, wipes what's typed before the page's script has come.**
- Input: Ben has a note, "Hill", at 20–21 km of his leg. He's signed in, but his browser hasn't cached the page's script. He loads the address of that note's edit form, and as soon as it shows, changes the words to "Hill, steeper". The same goes for a gap's link, such as /write/VERSION/2?from=0.000&to=20.000.
- Right answer: his typing stays in the form, as it does in the blank form for notes and in "Add a year". NOTES.md says that an unsaved note "stays on that device until it's saved, canceled or discarded".
- What it did: when the script came, the words went back to "Hill", or to nothing for a gap. A notice said "This page has changed, and your text may not have been saved", and quoted them. There was no draft and no "Finish your note", and after a reload the notice had gone too.
- How likely: the form shows for 1.6 seconds before this happens, with Chromium slowed to a phone on a 1.6 Mbit/s line, and for 4 seconds at 160 kbit/s. I didn't see it once the script was cached.

### For the owner to decide
- **Should inviting a new name at an invited person's address be stopped?** Dai is invited, and is down for leg 2. A manager invites Eri, but enters Dai's address. The page says "Their invitation is on its way". Dai is now called Eri, so the course shows Eri on leg 2. Dai's first link stops working, and Eri gets no mail.
- **Should disabling a coach end the invitations that they sent?** A coach invites an address of their own as a coach, and is then disabled. The link still works, and lets them back in as a coach. The invitation is listed under People, but nothing says who sent it.
- **Should a printed briefing be written for its runner?** When the coach prints Aiko's, a gap that she ran last year says "Ask Aiko or Ben". The sheet also has the target times, but not the pace that they're for.
- **Should an unsaved course survive another change to the same point?** A coach changes B's distance, adds a handover, removes a detour, and leaves the form. Another coach renames B. "Finish the course" then puts none of the three back. It lists the typing to copy, and says "You removed a row", but not which.
