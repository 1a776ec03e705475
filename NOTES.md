# Notes
There's no open question about the spec.

## Rules that always hold
The timetable:
1. A task that isn't done starts when the last thing that it follows has ended.
2. A fixed moment never moves, whatever runs late or is reported. Only the planner can give it another time.
3. Links never form a loop, even when two people add the halves at once.
4. A link never points at something that's gone.
5. Whatever is reported, if I run over by no more than my spare minutes, I make nothing fixed be missed. One minute more, and something is.
6. Trying a delay changes nothing for anyone else.
7. If I try more than my spare minutes, the trial names the moment that my panel names, whatever else is late. If I try no more than that, it names none.
8. If anything that starts before the day's end runs past it, the plan never says that it keeps every fixed moment.

Who may see and do what:

9. Only a wedding's team can see it. To anyone else, the site's staff and admins included, it doesn't exist.
10. A supplier adds, edits, removes and reports on their own tasks, and nobody else can. The planner can only while nobody holds that supplier's seat.
11. Only the planner changes or reports on the fixed moments, changes the wedding's details and its list of suppliers, or deletes the wedding.
12. Nobody joins a team without an invitation from its planner. Only the planner sees its link, which works once, and lasts until it's used or the planner cancels it.

The history:

13. Each change to a sheet, a report included, has one true entry in Changes, which the whole team can see. Nobody can forge, edit or erase one. It goes only with its wedding, or once 50 newer ones have come, whoever made them.
14. A new entry gives the seat that its author really held, under the name that it had then, and not the seat whose task was changed.

The wedding:

15. A wedding keeps its planner and its sheet until it's deleted, and then its sheet, history, seats and invitations all go with it.
16. Nobody gets past 200 weddings that they plan, even by starting two at once. Samples and past weddings count, and those that they only supply don't. The next is refused with "You can plan up to 200 weddings. Delete one to make room." An account that already has more keeps them all.

Reports:

17. Only its own report changes when a done item ended. No trial, edit or other report does.
18. Reports never alter the plan. With all of them taken back, every time is what it would have been had none been made.

Removals:

19. Removing a task never makes anything start later.
20. If one task had to wait for another, directly or through a chain of tasks, it still does once a third is removed.
21. A removal is saved whole, or not at all.
22. A removal is refused as out of date just if its item, or the relinking, isn't what the confirmation showed when it opened. The item includes its report, and the relinking is which tasks would follow what, in any order. No other change refuses it, even one that alters the times, or one that's made and undone while the confirmation is open.

Forms:

23. A form never drops a link that I typed without telling me.
24. A fixed moment is only ever saved at a time and day that one person entered together.

## Other rules
### The team
- A person has one seat in a wedding, and the planner can have tasks too. A seat can be deleted once it has no holder and no tasks.
- Everyone on a team sees the whole timetable, notes included.
- When a supplier leaves or is taken off the team, their tasks and reports stay with the seat.
- A wedding whose date has passed is listed apart, and can still be read and changed.

### Links
- A task follows at least one thing, so the day begins with a fixed moment, such as the venue opening.
- A task has to be over by a fixed moment if its supplier says so, if the planner has that moment wait for it, or if the moment ends the day, as the hall's closing does. So no task can follow a moment that ends the day.
- A fixed moment has to be over by another if the planner has the other wait for it, or if the other ends the day and starts later. So the day's end doesn't wait for a moment that starts on the same minute or after it.
- Each of those counts as a link, for loops and for every figure and warning.
- A link that a call lists more than once is accepted, and counts and shows as one.
- If an earlier release saved a link between two moments that now closes a loop, it's dropped when the wedding is read, with no entry in Changes.

### Spare minutes and missed moments
- Anything that ends on the very minute that a fixed moment starts is in time.
- Tasks in a chain share their spare minutes. Each figure assumes that nothing else runs late.
- A task with under 15 spare minutes is marked as tight. One that leads to no fixed moment has no deadline, and no count of spare minutes.
- A change that makes a fixed moment be missed is saved, and everyone sees which moment is missed and by how much. Its panel lists everything that it waits for and that ends after it starts.
- An item is too late for a fixed moment if its end, plus the longest chain of tasks that must run between the two, is after that moment's start. Other work being later doesn't excuse it. A chain doesn't pass through another fixed moment, or a done task.

### Trials and previews
- A trial, and a form's preview, name every moment that their item would be too late for, in order of time, and then show no green message. A moment's form also names the moment itself if it would be missed.
- Where other work misses a named moment by more, the message gives both figures. Otherwise, ties included, it just says how much the moment is missed by.
- In a trial, a fixed moment that has a length, or is reported late, can run over. A done item has no trial.
- A delay of 0 minutes isn't a trial, and shows no message, even for an item that's already too late.
- A field beside the slider takes any delay of whole minutes from 0 to 1,440, and the trial follows each key. A wrong entry says what's allowed, takes the trial back to where it was before that entry began, and gives way to that figure at Enter or on leaving the field.
- The field, the slider and the address always agree. So the slider stretches when it has to, and stays that long until another item is chosen, and a delay in the address that isn't allowed is dropped.

### Reports
- A task or a fixed moment has at most one report. A new one replaces it, and "Take back" removes it in a single press. The buttons are in "On the day" and in an item's panel, and a report is previewed as an edit is.
- "Running late" is 1 to 1,440 whole minutes on top of the planned length, and not on top of an earlier report. A trial adds to it, and an edit keeps it. A fixed moment with no length can be reported late too, which holds up what follows it.
- "Done" is a time on the day or the next. The item ends then, even if what it follows isn't done. The field starts at the device's time, and a time that was typed and left in an earlier minute is offered with "Continue here". The clock alone never changes or refuses anything.
- A report, or taking one back, is refused with the reason if the item's report isn't the one that the screen showed, or changed while the form was open. An edit in between doesn't matter, and nor does a report that the screen never saw come and go.
- Every time, figure and warning goes by the reports. The planned times are those with no reports at all. An item's panel and the run sheet give them where they differ, which for a done task means that its end does. Edit forms hold the planned length.
- A fixed moment can't be done before its start. One that's done keeps its start, and can still be missed, so unfinished work before it keeps that deadline.
- A done task shows just its end, as "Done 12:30", and is ordered by that time. It has no spare minutes, and nothing pushes it. It's never listed as moved, even when its report is taken back. It can still be too late for a moment.
- Editing or removing a done item is refused with "Take back its report first." Its links count for loops and removals.
- "On the day" lists the items that I may report on, or everyone's, in order of time and with the done ones below. Each that's unfinished names the unfinished tasks that it waits for, and whose they are.

### Removals
- Removing a task relinks each task that followed it. That one keeps its other links, and after them gains everything that the removed one followed, each once. The rest of it stays as it was, a late report included.
- A fixed moment can't be removed while anything names it. A task can't be removed while a moment names it, or a task that's done or that the person may not edit follows it. The refusal names all of those. The day's end doesn't name what it waits for only by ending the day.
- The confirmation names each task that will be relinked and all that it will start after, and shows the work that will move. It names no missed moment, even if one is still missed. If the removal will be refused, it gives the reason instead.

### Changes
- An entry says who made the change and what it moved. A report's entry says what was reported or taken back, and sending the same report again adds none. A removal's entry names the relinked tasks, whether or not they moved.
- An entry names those of the preview's moments whose figure the change raised. A new item's figures rise from zero, and a removal names none.
- An entry shows its author's seat apart from their name, so that no name can imitate it. Entries from before seats were recorded show none.
- A sample wedding starts with no entries.

### Forms
- Times are on the 24-hour clock, with "+1" after midnight. A form takes a time before 05:00 to be on the next day, until the person ticks or unticks that box themselves. A moment that's saved against that guess keeps its day when its time is changed.
- If two tabs each change a moment's time or its day, the second to save is asked. "Keep mine" keeps its time and its day, and "Use theirs" takes both of the other's.
- What's typed in a dialog stays on the device until it's saved, canceled or discarded, or the person signs out. Escape and a reload keep all of it but the choice of "Whose task", and a link that wasn't picked. The form quotes that link when it's next opened, until that field is typed in or the form is saved or canceled.
- While a link field holds text that wasn't picked from its list, Save saves nothing, and the field says "Choose it from the list, or clear this field." Even a whole title has to be picked. Spaces alone count as empty.

### On the screen and on paper
- Every chosen column of the run sheet fits upright A4. Any text within its limits is whole and stays in its own cell, on paper and on the screen, so a long word or address is broken across lines.
- A name, a title or a place reads in its own direction, which its first letter sets, and leaves the words and figures around it in order, on every screen and on paper. Each line of a note has its own direction.
