# Notes

## Open questions
There are none.

## Rules that must always hold
### Who may do what
One server holds one team's notebook, for one road.

| Who | May |
|-|-|
| A visitor | Only sign in. People join by invitation, so a rival team can't read the notes |
| A member, who is a runner or one of the alumni | Read every course, briefing and note. Write notes on a leg that they ran. Edit, retire or delete their own notes, or measure them again. Put their name on an empty leg of an earlier year, or take it off |
| A manager | Also say who runs each leg, see email addresses, and invite or disable members |
| A coach | Also enter, move and remove a year's handovers and detours, write on any leg, retire or delete any note, and give out roles |

### The course and its notes
1. A note keeps its place on the road when handovers move, when detours change, or when a year is removed.
2. A note that spans a handover appears in both legs, and no distance is lost or counted twice.
3. A note is placed using the legs and detours that its writer was looking at, even from an old screen, a draft or an edit.
4. A note lies within the leg that it was written for, and its writer ran that leg or is a coach.
5. A briefing has every part that its leg runs of each note that isn't retired, measured from that runner's own start. A note is never briefed on road that its writer didn't describe.
6. Each metre that a runner will run is either described by a note or shown as undescribed, and never both.
7. A year's legs follow one another along the road, and each has some length. Each detour lies within one leg, and no two of a year's overlap.
8. Only a coach enters or moves handovers and detours.
9. Nobody writes in someone else's name, or changes someone else's words or distances.
10. A leg has one runner, and nobody runs two legs in one year.
11. Nobody's save silently undoes someone else's.
12. No rename or invitation makes two people share a name who didn't already.
13. A lineup is only saved for the legs that its sender saw.
14. A move never puts a runner on wholly different road unless the coach's form named them first.
15. Measuring a note again changes neither the words nor the distances that its writer gave.
16. A note only moves when its own writer asks.
17. A note is never measured again along a leg that doesn't overlap its old one in road km.
18. An invitation never changes who an invited person is, or their role.
19. Every saved note's screen opens, whatever has become of the course.

## Other rules
- Distances are in kilometres, exact to the metre.
- "This year" is the newest year that the coach has entered. A year becomes an earlier one as soon as a later one is entered, even if its race hasn't been run.
- Before the coach saves a year that's later than the newest, the form says that it will become this year, and that members can then change their own place in the lineup of the year that it replaces.
- Earlier years' lineups are on trust, even for a leg that staff have just emptied. Staff can disable someone who abuses that.
- A year can be entered as far ahead as the next calendar year, and has at most 100 legs.
- Every year is measured from the same km 0. A start that's further back than that has a negative distance.
- The start and the finish may move along the main road, as the handovers do. Points keep their road km, whatever detours come before them.
- A year has at most 100 detours. Each has a name like a point's, the road km where it leaves, a later one where it rejoins, and its own length, from 1 m to 100 km. It may be a shortcut.
- A detour may begin or end at its leg's points, and may meet another. Any other is refused, with the reason at that detour. Of two that overlap, that's the one further down the form. They can be entered in any order, and are saved in the order that they're run.
- Two detours are the same road exactly when all three distances match, whatever their names. Otherwise they share nothing. The form says so, and offers those that other years take. A new year starts with the newest year's detours.
- Every length, distance within a leg and target time goes by the route that's run. A briefing says where each detour begins and ends, in print too.
- The charts of a leg, a course and the years mark each detour by name. Those in road km draw a detour, and whatever is on it, over the road that it bypasses. If there are no years, a note's chart covers the leg that it was written from.
- Adding, changing, renaming or removing a detour counts as a move.
- Correcting a mistyped handover counts as a move, so each note that was written from it keeps its place on the road until its writer measures it again.
- A note's screen offers "Measure it again" to its writer alone, when that year's leg of the same number starts or ends at a different road km from the one that it was written from, or takes different detours. Names make no difference, and there's no offer if that year or leg has gone.
- Nor is there an offer if the two legs don't overlap in road km. Meeting at a handover isn't overlap, and detours make no difference. The writer is told instead that the leg is now other road, and that the note stays where it is.
- A writer who isn't down for the corrected leg can't take the offer until they are, unless they're a coach. A note that goes past the corrected leg's end has to be edited to fit first. Either way, the offer says why.
- The offer says that the leg has changed and that it's for a course that was entered wrongly. It shows where the note is in that year, and where it would be.
- One press measures the note's distances along the corrected leg, from its start. The note then counts as written from that leg, and can be measured again after another correction. It keeps its address, words, kind, writer and date, and stays retired if it was. Nothing else changes.
- That press is stopped if the note, or its corrected leg's ends or detours, have changed since the offer was shown. The screen then shows the offer as it stands.
- An edit that was begun before its note was measured again is stopped once, even after a reload. The form says so, shows the corrected leg and keeps what was typed, so the next Save works.
- A form for adding notes goes on saving to the leg that it shows once that has changed, and says just that. If its writer could measure such a note again, it also gives both legs' road km, says to press "Measure it again" afterwards if the course had been entered wrongly, and links to a blank form for the corrected leg. That needs them to be down for the corrected leg, or a coach. Anything unsaved stays behind as a draft.
- Points that are out of order are refused, and not sorted.
- A spot that's exactly at a handover is in both legs. A stretch that only ends there is in one.
- A spot that's exactly where a detour leaves or rejoins is on both routes, and counts as being on the main road. A stretch that only touches a route isn't on it.
- A note that's broken up is shown at each unbroken part, and counted once. Passing a junction doesn't itself break a note or a gap.
- A note says that it's partly on another route if any of it is on road that the year bypasses, or on a detour that the year doesn't take. "Begins before" and "Goes on past" add up the rest of it that's outside the leg.
- Wherever a note's place is given, any detour that it's on is named. That's as the year that's being shown names it, if that year takes it. Otherwise it's as the note's own year now names it, and failing that, as its writer saw it. A note's heading and card, and the Notebook, go by the note's own year. A form draws its own leg as it was, but its line about where the note falls this year follows this rule.
- A spot describes no length. It divides an undescribed stretch in two, and takes nothing off it.
- There's no limit on one person's notes, since everyone is invited.
- A note with no part on a year's route is listed under "Off this course".
- A gap says to ask up to three other people who most recently had some of it in another year's leg. A leg in the newest year doesn't count.
- Whom a gap says to ask, "Who else knows this road", and the gaps and links offered to past runners all go by the road that each really ran. If someone ran several parts of a gap, its link opens the first.
- A retired note stays in the notebook, and describes nothing until it's brought back.
- A note is edited in the distances of the leg that it was written from, and can't be moved out of that leg.
- When handovers move, each runner keeps their leg's number. A runner whose number has gone leaves the lineup, and the coach's form names them first. A move is refused if the lineup has changed since the coach looked.
- Before a move is saved, the coach's form names each runner whose new leg would share no road with their old one. It gives both routes with their distances and detours, and says to check the lineup afterwards. Meeting at a handover isn't sharing road. The coach can still save.
- A lineup's save is stopped if the places or distances of the year's points, or its detours, differ from those that were shown at its first choice, even after a reload. The form says that the legs have changed, shows the new ones, and keeps the choices for the legs that remain, so the next Save works. If a chosen leg's saved runner has changed too, the form first asks which to keep.
- When a lineup's form asks which of two choices to keep, it names the saved runner as the list of runners does, or says that the leg is now empty.
- A runner can write on their leg in any version of the course in which they were down for it, so a move never stops a note from being saved. Being taken off the leg closes every version of it, and being put back opens them again.
- A runner whose number has gone can still write on that leg from an old screen. That ends when the year's lineup is next saved, even unchanged, or when they put their name on another of its legs.
- Someone who is taken off a leg can still edit, retire or delete the notes that they wrote on it.
- Removing a year drops its lineup, so only a coach can still write on it, and keeps its notes. It's refused if the handovers, the detours or the lineup have changed since the coach looked.
- An unsaved note, course or lineup stays on that device until it's saved, canceled or discarded, and the other screens link to it.
- Someone who is disabled keeps their notes and their place in the lineups. Withdrawing an invitation frees that person's legs, which it lists first. It's refused if they've changed since.
- A rename or an invitation is refused if someone else has that name, even someone who is disabled or only invited. Letter case and all spaces are ignored. The message is at the name, and suggests adding something such as a class year.
- An invitation to an address that's already invited is refused unless it has the same role and the same name, ignoring letter case and spaces. The message is at the address, and says who is invited there and as what. A refusal changes nothing and sends no mail. One that's accepted sends a new link, and spells the name as it was just typed.
- People can respell their own name, and an invitation can be sent again, even if the name is shared.
- People who already share a name keep it, but can't go back to it once they've changed it. A coach who is added from the server's settings is called "Coach", even if someone else is.
