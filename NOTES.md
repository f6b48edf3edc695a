# Notes

## Open questions
There are none.

## Rules that must always hold
### Who may do what
One server holds one team's notebook, for one road.

| Who | May |
|-|-|
| A visitor | Only sign in. People join by invitation, so a rival team can't read the notes |
| A member, who is a runner or one of the alumni | Read every course, briefing and note. Write notes on a leg that they ran. Edit, retire or delete their own notes. Put their name on an empty leg of an earlier year, or take it off |
| A manager | Also say who runs each leg, see email addresses, and invite or disable members |
| A coach | Also enter, move and remove a year's handovers, write on any leg, retire or delete any note, and give out roles |

### The course and its notes
1. A note keeps its place on the road when handovers move, or when a year is removed.
2. A note that spans a handover appears in both legs, and no distance is lost or counted twice.
3. A note saved from an old screen is placed using the legs that its writer was looking at.
4. A note lies within the leg that it was written for, and its writer ran that leg or is a coach.
5. A briefing has every note on its leg that isn't retired, measured from that runner's own start.
6. Each metre of a leg is either described by a note or shown as undescribed, and never both.
7. A year's legs follow one another along the road, and each has some length.
8. Only a coach enters or moves handovers.
9. Nobody writes in someone else's name, or changes someone else's words or distances.
10. A leg has one runner, and nobody runs two legs in one year.
11. Nobody's save silently undoes someone else's.
12. No rename or invitation makes two people share a name who didn't already.
13. A lineup is only saved for the legs that its sender saw.
14. A move never puts a runner on wholly different road unless the coach's form named them first.

## Other rules
- Distances are in kilometres, exact to the metre.
- "This year" is the newest year that the coach has entered. A year becomes an earlier one as soon as a later one is entered, even if its race hasn't been run.
- Before the coach saves a year that's later than the newest, the form says that it will become this year, and that members can then change their own place in the lineup of the year that it replaces.
- Earlier years' lineups are on trust, even for a leg that staff have just emptied. Staff can disable someone who abuses that.
- A year can be entered as far ahead as the next calendar year, and has at most 100 legs.
- Every year is measured from the same km 0. A start that's further back than that has a negative distance.
- The road itself doesn't change, so there are no detours. The start and the finish may move along it, as the handovers do.
- Correcting a mistyped handover counts as a move, so the notes that were written from it keep their place on the road.
- Points that are out of order are refused, and not sorted.
- A spot that's exactly at a handover is in both legs. A stretch that only ends there is in one.
- A spot describes no length. It divides an undescribed stretch in two, and takes nothing off it.
- There's no limit on one person's notes, since everyone is invited.
- A note that's wholly before a year's start or after its finish is listed under "Off this course".
- A gap says to ask up to three other people who most recently had some of it in another year's leg. A leg in the newest year doesn't count.
- A retired note stays in the notebook, and describes nothing until it's brought back.
- A note is edited in the distances of the leg that it was written from, and can't be moved out of that leg.
- When handovers move, each runner keeps their leg's number. A runner whose number has gone leaves the lineup, and the coach's form names them first. A move is refused if the lineup has changed since the coach looked.
- Before a move is saved, the coach's form names each runner whose new leg would share no road with their old one. It gives both routes with their distances, and says to check the lineup afterwards. Meeting at a handover isn't sharing road. The coach can still save.
 if the places or distances of the year's points differ from those that were shown at its first choice, even after a reload. The form says that the legs have changed, shows the new ones, and keeps the choices for the legs that remain, so the next Save works. If a chosen leg's saved runner has changed too, the form first asks which to keep.
- A runner can write on their leg in any version of the course in which they were down for it, so a move never stops a note from being saved. Being taken off the leg closes every version of it, and being put back opens them again.
- A runner whose number has gone can still write on that leg from an old screen. That ends when the year's lineup is next saved, even unchanged, or when they put their name on another of its legs.
- Someone who is taken off a leg can still edit, retire or delete the notes that they wrote on it.
- Removing a year drops its lineup, so only a coach can still write on it, and keeps its notes. It's refused if the handovers or the lineup have changed since the coach looked.
- An unsaved note, course or lineup stays on that device until it's saved, canceled or discarded, and the other screens link to it.
- Someone who is disabled keeps their notes and their place in the lineups. Withdrawing an invitation frees that person's legs, which it lists first. It's refused if they've changed since.
- A rename or an invitation is refused if someone else has that name, even someone who is disabled or only invited. Letter case and all spaces are ignored. The message is at the name, and suggests adding something such as a class year.
- People can respell their own name, and an invitation can be sent again, even if the name is shared.
- People who already share a name keep it, but can't go back to it once they've changed it. A coach who is added from the server's settings is called "Coach", even if someone else is.
