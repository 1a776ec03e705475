# Notes

## Open questions
None.

## Rules that always hold
The timetable:
1. A task starts when the last thing that it follows has ended.
2. A fixed moment never moves, whatever runs late. Only the planner can give it another time.
3. Links never form a loop, even when two people add the halves at once.
4. A link never points at something that's gone.
5. If I run over by no more than my spare minutes, I make nothing fixed be missed. One minute more, and something is.
6. Trying a delay changes nothing for anyone else.
7. If I try more than my spare minutes, the trial names the moment that my panel names, whatever else is late.
8. If I try no more than my spare minutes, it names none.
9. If anything that starts before the day's end runs past it, the plan never says that it keeps every fixed moment.

Who may see and do what:

10. Only a wedding's team can see it. To anyone else, the site's staff and admins included, it doesn't exist.
11. A supplier adds, edits and removes their own tasks, and nobody else can. The planner can only while nobody holds that supplier's seat.
12. Only the planner changes the fixed moments, the wedding's details and its list of suppliers, or deletes the wedding.
13. Nobody joins a team without a link from its planner. Only the planner sees a link, and it works once.

The history:

14. Each change to a sheet has one true entry in Changes. Nobody can forge, edit or erase one. It goes only with its wedding, or once 50 newer ones have come.
15. A new entry in Changes gives the seat that its author really held.

The wedding:

16. A wedding keeps its planner and its sheet until it's deleted, and then its sheet, history, seats and links all go with it.
17. Nobody gets past 200 weddings that they plan, even by starting two at once.

## Other rules
- Anyone with an account can start a wedding, and is then its planner, who can have tasks too.
- The 200 weddings include samples and past ones, and not those that someone only supplies. The next is refused with "You can plan up to 200 weddings. Delete one to make room." An account that already has more keeps them all.
- Nobody can take over from a planner, even if their account is disabled or lost.
- Everyone on a team sees the whole timetable, notes included, and can try a delay on anyone's task.
- A task follows at least one thing, so the day begins with a fixed moment, such as the venue opening.
- A task has to be over by a fixed moment if its supplier says so, if the planner has that moment wait for it, or if the moment ends the day, as the hall's closing does. Each of those counts as a link, so no task can follow a moment that ends the day.
- A fixed moment has to be over by another if the planner has the other wait for it, or if the other ends the day and starts later. So the day's end doesn't wait for a moment that starts on the same minute or after it. Both count as links, for loops and for every figure and warning.
- An earlier release could save a link between two moments that now closes a loop. That link is dropped when the wedding is read, with no entry in Changes.
- Anything that ends on the very minute that a fixed moment starts is in time.
- A change that makes a fixed moment be missed is saved, and everyone sees which moment is missed and by how much.
- In a trial, a fixed moment that has a length can run over. It still starts at its own time.
- A task that leads to no fixed moment has no deadline, and no count of spare minutes.
- Tasks in a chain share their spare minutes. Each figure assumes that nothing else runs late.
- A task with under 15 spare minutes is marked as tight.
- An item is too late for a fixed moment if its end, plus the longest chain of tasks that must run between the two, is after that moment's start. Other work being later doesn't excuse it. A chain doesn't pass through another fixed moment.
- A trial, and a form's preview, name every moment that their item would be too late for, in order of time, and then show no green message. A moment's form also names the moment itself if it would be missed.
- Changes names those of the preview's moments whose figure the change raised. A new item's figures rise from zero, and a removal names none.
- Where other work misses a named moment by more, the message gives both figures. Otherwise, ties included, it just says how much the moment is missed by.
- A field beside the slider takes any delay of whole minutes from 0 to 1,440. Anything else leaves the trial as it was, and says what's allowed. The field, the slider and the address always agree, so the slider stretches when it has to, and stays that long until another item is chosen.
- The trial follows each key in that field. A wrong entry takes it back to where it was before that entry began, and gives way to that figure at Enter or on leaving the field. A delay in the address that isn't allowed is dropped.
- A delay of 0 minutes isn't a trial, and shows no message, even for an item that's already too late.
- A link that a call lists more than once is accepted, and counts and shows as one.
- Only links are checked. One supplier's tasks may overlap, and so may two fixed moments that aren't linked.
- Times are on the 24-hour clock, with "+1" after midnight. The form takes a time before 05:00 to be on the next day, until the planner ticks or unticks that box themselves. A moment that's saved against that guess keeps its day when its time is changed.
- Times are the venue's wall clock, and every hour has 60 minutes, even if the clocks change during the night.
- What's typed in a dialog stays on the device until it's saved, canceled or discarded, or the person signs out. Escape and a reload keep all of it but the choice of "Whose task".
- Something can't be removed while a task or a moment names it. The refusal says which. The day's end doesn't name what it waits for only by ending the day.
- When a supplier leaves, or the planner takes them off the team, their tasks stay. The planner looks after them until someone else takes the seat.
- A person has one seat in a wedding. A seat can be deleted once it has no holder and no tasks.
- The team can see the latest 50 changes to the sheet, with who made each and what it moved. It's recent news and not a full record, so 50 edits by one person push out everyone else's.
- An entry shows its author's seat apart from their name, so that no name can imitate it. It's the seat that the author held, under the name that it had then, and not the seat whose task was changed. Entries from before seats were recorded show none.
- A link lasts until it's used or the planner cancels it.
- A wedding whose date has passed is listed apart, and can still be read and changed.
- A wedding has up to 200 tasks and moments, and 30 seats. A task or a moment lasts up to 24 hours.
