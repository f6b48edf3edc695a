# Notes

## Open questions
There are none.

## Rules that must always hold
### Who may do what
One server holds one team's notebook, for one road.

| Who | May |
|-|-|
| A visitor | Only sign in. People join by invitation, so a rival team can't read the notes |
| A member, who is a runner or one of the alumni | Read every course, briefing and note. Write notes on a leg that they ran. Edit, retire or delete their own notes, or measure them again. Put their name on an empty leg of an earlier year, or take it off |
| A manager | Also say who runs each leg, see email addresses, and invite or disable members |
| A coach | Also enter, move and remove a year's handovers and detours, write on any leg, retire or delete any note, and give out roles |

### The course and its notes
1. A note keeps its place on the road when handovers move, when detours change, or when a year is removed.
2. A note that spans a handover appears in both legs, and no distance is lost or counted twice.
3. A note is placed using the legs and detours that its writer was looking at, even from an old screen, a draft or an edit.
4. A note lies within the leg that it was written for, and its writer ran that leg or is a coach.
5. A briefing has every part that its leg runs of each note that isn't retired, measured from that runner's own start. A note is never briefed on road that its writer didn't describe.
6. Each metre that a runner will run is either described by a note or shown as undescribed, and never both.
7. A year's legs follow one another along the road, and each has some length. Each detour lies within one leg, and no two of a year's overlap.
8. Only a coach enters or moves handovers and detours.
9. Nobody writes in someone else's name, or changes someone else's words or distances.
10. A leg has one runner, and nobody runs two legs in one year.
11. Nobody's save silently undoes someone else's.
12. No rename or invitation makes two people share a name who didn't already.
13. A lineup is only saved for the legs that its sender saw.
14. A move never puts a runner on wholly different road unless the coach's form named them first.
15. Measuring a note again changes neither the words nor the distances that its writer gave.
16. A note only moves when its own writer asks.
17. A note is never measured again along a leg that doesn't overlap its old one in road km.
18. An invitation never changes who an invited person is, or their role.
19. Every saved note's screen opens, whatever has become of the course.

## Other rules
### Years and courses
- Every year is measured from the same km 0, exact to the metre, and a start that's further back is negative. Points keep their road km whatever detours come before them, and are refused if they're out of order. Lengths, distances within a leg and target times go by the route that's run.
- "This year" is the newest that's entered, even if an earlier one's race hasn't been run. It can be as far ahead as the next calendar year. The form for a later one says that it will become this year, and that members can then change their own place in the lineup of the one that it replaces.
- A detour has a name, and a length from 1 m to 100 km, so it may be a shortcut. Detours may meet, and can be entered in any order. One that doesn't fit is refused with the reason at that detour, or at the later of two that overlap. A new year starts with the newest year's, and the form offers those of other years.
- Any change to a year's points or detours is a move, even a correction or a new name. The coach's form first names each runner whose leg's number will go, and gives both routes of each who'd share no road with their old leg. Meeting at a handover isn't sharing road. The coach can still save.

### Who can write
- A runner can write on their leg in any version of the course in which they were down for it. Taking them off it closes every version, and putting them back opens them again. If a move cuts their leg, it stays open until that lineup is next saved, even unchanged, or they take another of its legs. Removing a year drops its lineup.
- Someone who is taken off a leg can still edit, retire or delete their notes on it. An edit uses the distances of the leg that the note was written from, and can't move it out of that leg.

### Briefings
- A spot describes no length, but divides a gap in two. One that's exactly at a handover is in both legs. One that's exactly at a detour's junction is on the main road, and on both routes. A stretch that only touches a leg or a route isn't on it.
- A note is shown at each unbroken part and counted once, and a junction doesn't itself break a note or a gap. It says if it's partly on road that the year bypasses, or on a detour that the year doesn't take. "Begins before" and "Goes on past" add up the rest of it that's outside the leg. A note with no part on a year's route is listed under "Off this course".
- A gap says to ask up to three other people who most recently ran some of it in another year, not counting this year. That, "Who else knows this road" and the gaps offered to past runners go by the road that each really ran. A gap's link opens the first part of it that they ran.
- A briefing says where each detour begins and ends, in print too, and the charts mark each by name. A chart in road km draws a detour and its notes over the road that it bypasses. If there are no years, a note's chart covers the leg that it was written from.
- Wherever a note's place is given, its detours are named as the year that's shown names them, or else as the note's own year now does, or else as its writer saw them. A note's heading and card, and the Notebook, count as showing its own year. A form's chart keeps the names that it opened with.

### Correcting a leg
- A leg is corrected when its year's leg of the same number has other ends or detours, and overlaps it in road km. Names make no difference. If the two only meet or are apart, a note's writer is told that the leg is now other road. If the leg or its year has gone, they're told nothing.
- The offer to measure a note again says that it's for a course that was entered wrongly, and shows where the note is and would be. If its writer isn't down for the corrected leg, it says so. Otherwise it says if the note has to be edited to fit. The note keeps its address, and can be measured again after another correction.
- An open form for adding notes says when its leg has changed, and that it still saves to the leg that it shows. If its writer could measure such a note again, it also gives both legs' road km, says to do that afterwards, and links to a blank form for the corrected leg.

### Stopped saves and drafts
- A save is stopped if what it depends on has changed since its sender looked. The screen then shows things as they stand, and keeps what was typed or chosen, so the next press works.

  | This | Also depends on |
  |-|-|
  | Moving or removing a year | Its lineup |
  | A lineup | The year's points and detours, with their names, as shown at the first choice, even after a reload. Choices for legs that have gone are dropped. If a chosen leg's runner has changed, the form names them or says that it's empty, and asks which to keep |
  | Editing a note | Whether it has been measured again since the edit began, even after a reload |
  | Measuring a note again | The corrected leg's ends and detours, with the detours' names |
  | Withdrawing an invitation | That person's legs, which it lists first and then frees |

- An unsaved note, course or lineup stays on that device until it's saved, canceled or discarded, and the other screens link to it.

### People
- Names are compared without letter case or spaces, and those who are disabled or only invited count too. A refusal is at the name, and suggests adding something such as a class year. People who already share a name can keep or respell it, or be invited again under it, but can't go back to it. A coach who is added from the server's settings is called "Coach", even if someone else is.
- An invitation to an address that's already invited needs the same name and role, and then sends a new link and spells the name as it was just typed. Otherwise the message at the address says who is invited there and as what, and no mail is sent.
- Someone who is disabled keeps their notes and their place in the lineups.
