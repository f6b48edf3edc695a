# Reviews

## 2027-01-08, after "Measure it again" was added
I found two small bugs. Neither loses a note or misplaces one.

### What I tried
- Twelve random notebooks in Chromium, with detours, moves and notes measured again. Each briefing's rows, gaps and names to ask, and each note's places and offer, matched a model of my own.
- Edits and drafts around "Measure it again": two tabs, a double click, a reload, going offline, a late request and a lost reply. Also drafts of a course and a lineup while their year was changed or removed.
- A visitor, a manager who tries to replace a coach's invitation, names with odd spaces, and distances such as "1,5", "１．５" and "1.0975".
- Killing the server while six callers wrote notes, measured them again and moved handovers. None of the 1,450 notes that it had acknowledged was lost.
- 1,000 people and 30 years, each with 100 legs, a full lineup and 99 detours, and 3,000 of the longest notes. Each of nine screens opened in under 1.5 seconds.
- An edit that's open across the last release. Its Save asks for a reload, and the typing is then listed to copy.

### Bugs
**1. A note's screen names a detour wrongly for its year, once the coach has corrected the name.**
- Input: 2027 has A at 0, B at 4, C at 14 and D at 20. It has two detours that are each 2 km long, from 5 to 6 and from 8 to 9. The coach calls them "South Road" and "North Road". Chie runs leg 2, and writes a tunnel at 2. The coach sees that the names were the wrong way round, and swaps them. Open the tunnel's screen.
- Right answer: "Leg 2 in 2027, 2.0 km from B, on North Road". NOTES.md says that wherever a note's place is given, its detour is named "by the year's own name for it if the year takes it".
- What it did: the heading says "Leg 2 in 2027, 2.0 km from B, on South Road", which in 2027 is the other detour. The card describes "South Road" as road 5.0–6.0 km. Lower down, the same screen says "In 2027: leg 2 at 2.0 km, on North Road". A plain rename does the same, and the Notebook lists the old name too. A rename brings no offer to measure the note again, so its writer can't mend it. Briefings have the right name.

**2. A spot's screen panics when the notebook has no years.**
- Input: the only year is 2026, with points at 0, 12.3, 42 and 60. Ben runs leg 2, and writes a gate at 3, with "Until km" empty. The coach removes 2026, as when it was entered under the wrong year. Ben opens the gate from the Notebook.
- Right answer: the note's screen, with no error, as for a note that has a length. NOTES.md says that removing a year keeps its notes.
- What it did: the page panics with "Division by zero" and says "Something went wrong." The words and buttons are drawn, but the chart is empty.

### For the owner to decide
Each of these follows the rules as they're written, and could hurt someone.
- **Should adding a forgotten handover bring the offer?** 2026 has points at 0, 20 and 30, and Ben wrote a hill at 3–4 of leg 2. The coach adds the handover at 10. The hill is rightly in leg 3, but Ben is still down for leg 2, and is told "If the course had been entered wrongly, measure this note again". It had been, so he presses, and the hill moves 10 km onto road that he never ran. Nothing says that the two legs share no road. There's no undo, and an edit can't take it out of leg 2, so he has to type it again.
- **Should an open form promise "the right place" after a correction?** Ben has the form for notes open when the coach corrects his start from 12.3 to 21.3. It says "Go on measuring from B, as it's shown here, and your note will land in the right place". His hill at 13–15 is briefed at 4–6. The form stays on the mistyped leg after each save, so his next note is 9 km out too. It doesn't mention "Measure it again".
- **Should sending an invitation again keep its role?** A coach invites Dai as a manager, and later types the same name and address to send it again. The form starts at "member", so Dai becomes a member, with no warning.
- **Should the Notebook's search find a detour's name?** A row shows "1.3 km along Bypass", and searching for "Bypass" finds nothing.

I also tried two gaps that you've already accepted. A member can take a teammate's name by adding an invisible character to it. With 40,000 of the longest notes, the server refuses to list them for the Notebook screen, though it still sent the whole course and a briefing. It listed 20,000.
