# Reviews

## 2027-01-08, of commit 2194024
Two bugs, neither of which loses saved data. No time or figure was wrong.

### What was tried
- **Against a separate model, on the built server:** 2,700 random additions, edits, reports and removals, with loops, ties, repeated links and restarts. Of 322 removals, 47 went through the confirmation in Chromium. The times, spare minutes and a trial were read back from the page on 90 sheets. All agreed.
- **Removals:** by a stranger, an admin, another supplier and an ex-supplier. Forty neighbors at once, each sent twice. Offline, by a double click, and under another tab's open form, kept draft or trial.
- **The rest:** the last release's data, lost replies, a ten-minute outage, bad addresses, odd text and dates, entries in Changes in the same millisecond, a phone's screen, and printing. On a 200-item sheet with every possible link, each step in the page took under a second.

### Bug 1: web addresses in a task spoil the printed run sheet, and can drop its Spare column
**Input.** In a new sample wedding, edit "Couple portraits" as below. Then print the run sheet from Chromium, on upright A4.
- Place: `https://maps.example.com/place/Larkfield+Barn/@51.2884,0.4342,17z`
- Notes: `Shot list: https://docs.example.com/document/d/1BxiMVs0XRA5nFMdKvBdBZjgmUUqptlbs74OgvE2upms/edit`

**Right answer.** All six columns are printed, and can be read. README.md offers the run sheet for printing, and both texts are within their limits.

**What it did.** The paper ends at "After". No row has its spare minutes, and no fixed moment says whether it's on time or missed. Nothing shows that a column is gone.

**A second case.** Give "Family photos" just those notes, with a second line, `Ask the best man to gather everyone.` The address is printed across that row's "14:40–15:25" and "Photographer".

### Bug 2: an edit that leaves the relinking as it was stops a removal
**Input.** In a new sample wedding, add the photographer's task "Confetti", of 5 minutes, after "Family photos". Press Remove on "Family photos". The confirmation says that "Couple portraits" and "Confetti" will each start after "Ceremony". From another tab, change just the notes of "Couple portraits". Then press "Remove it".

**Right answer.** It's removed. The task and the relinking are what the confirmation showed, and NOTES.md says "Other changes in between don't matter, even if they alter the times."

**What it did.** The confirmation's two lines swapped places, and the removal was refused with "That wasn't saved, because this has changed since you opened it." Sent straight to the server, it got "The tasks that follow it have changed since your screen showed them." A second try works.

Another supplier can cause it too. It happened when the caterer changed the notes of their own "Drinks", which one of the two relinked tasks also followed.

### For the owner to decide
Each of these was seen, and may be deliberate. All but 1 and 5 use the day in the ticket on removing from a chain, where Portraits follows Group shot, which follows Family photos.
1. **Should Remove relink another supplier's task?** With all four suppliers signed in to the sample wedding, 8 of its 15 tasks still can't be removed, where the ticket complained of 11. This is NOTES.md's first open question. The second, about a done task, is refused as it says.
2. **Should the confirmation be green while a moment is still missed?** Report Family photos 120 late, and press Remove on Group shot. It says "This hits no fixed moment", just above Portraits at 17:30, which has to be over by Sunset at 17:00. Sunset is then missed by 1 h 10 min.
3. **Should the confirmation say that a deadline goes with the task?** Have Group shot be over by Sunset, and not Portraits, and report Family photos 120 late. Removing Group shot turns "The plan misses “Sunset” by 50 min" into "The plan keeps every fixed moment". The ticket asks for that, but the confirmation doesn't mention Sunset.
4. **Should Done be questioned when it can't be true yet?** At 09:00, three months before the wedding, pressing Done and Save on Group shot moves Portraits to 09:00 for the whole team, five hours before the ceremony. The preview lists the move, under a green message.
5. **Should a kept draft keep "Whose task"?** The planner chooses Band, reloads, and saves the draft that comes back. The task is the planner's, so the band can't report on it, and no form can hand it over.
6. **Should a change that the screen already shows stop a press?** Open Group shot's panel, and report it late from another tab. A minute later, press Remove and "Remove it". That's refused once, though the confirmation was opened after the report. "Take back" is also refused once, if another tab has replaced the report.
