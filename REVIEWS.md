# Reviews
All five bugs below have been fixed, and the owner has settled every question as built. NOTES.md has today's rules.

## 2027-01-08, second review, of commit fa648fd
Three more bugs, all in the page. The first two can hide a missed moment. The code is the same as in the review below, so its bugs and questions are still open.

### What was tried
All of it was on the built server, with real keys and clicks in Chromium for the page.
- **Forms:** times and minutes typed key by key, the link fields, two tabs that edit one item, a seat or a moment that goes while a form is open, a double tap on "Take back", and a held key on the slider.
- **Accounts and teams:** a newcomer's link, leaving, a session that ends under an open form, a disabled account, Back after signing out, nine tabs at once, and a mail relay that's down or refuses some addresses.
- **Showing and printing:** three time zones, right-to-left names, markup in names, the filter with odd seat names, dark mode, and scrolling and printing 200 items.
- **Data:** six stops under eight writers lost no change that had been confirmed. A log with a torn end was trimmed, with a warning. A damaged or empty log, a missing folder with DATA_THERE, and a second server were each refused. An account with 200 weddings of 80 items was listed in 29 ms.
- **Not tried:** `out/backup`, since the tool that `stet deploy` needs wasn't installed.

### Bug 1: a link that's typed in full, but not picked from the list, is dropped without a word
**Input.** In a new sample wedding, press "Add a fixed moment". Enter "Kitchen closes" at 21:00, and type `Evening food` in "Needs these done first". Press Tab, and then Save.

**Right answer.** The link is saved, or the form says that nothing was chosen. Evening food ends at 21:40, so with the link the page says "The plan misses “Kitchen closes” by 40 min."

**What it did.** After Tab the field still read "Evening food", and looked as filled in as any other. The preview said "On time". Save closed the form with no message, and the moment waits for nothing. The page says "The plan keeps every fixed moment."

"Starts after" does the same if the task already has a link. Edit "Couple portraits", type `Drinks and canapés` there, click on Place, and save. It still follows just Family photos.

### Bug 2: "Keep mine" can move a fixed moment by a day, to a time that nobody entered
**Input.** In a new sample wedding, add the moment "Sparklers" at 23:30, which needs "Live set" done first. Open its form in two tabs. In the first, type 22:30. In the second, type 00:15, and save. In the first, press Save, "Keep mine" and Save.

**Right answer.** Sparklers is at 22:30 on the wedding day, which is what that tab entered. It's missed by 10 min, as its preview had said.

**What it did.** It saved 22:30 +1, with the first tab's time and the second's day. Sparklers is "On time", and "The plan keeps every fixed moment." The form only asked about the time. It did tick "After midnight", mark that box as changed, and show "+1" in the preview, but "Keep mine" left the tick and took the mark away.

### Bug 3: a supplier's name in Arabic or Hebrew turns a task's times round
**Input.** In a new sample wedding, rename the seat "Band" to `الفرقة`, and choose "Live set" on the timeline.

**Right answer.** Its panel shows 20:10–22:40, as every other range on that screen runs from left to right.

**What it did.** The panel is drawn as "22:40–20:10". The seat `קייטרינג` does the same to Dinner. With a Hebrew title, a trial's headline is scrambled too: the "30" of "30 min late" is drawn before the title. It takes a screenshot to see these, since the page's text is in the right order.

### For the owner to decide
Each of these was seen, and may be deliberate. NOTES.md gives the rule behind 1, 4 and 5.
1. **Should Done guess the day from the task's own times?** "Clean up" is planned for 03:00 +1 to 04:50 +1, and the day ends at 05:00 +1. Done at 05:20 is taken as the morning before, with a green preview. It ran 20 min past the day's end, and the page says "The plan keeps every fixed moment."
2. **Should Changes say when a moment or the date moves?** The planner brings a moment forward from 16:00 to 13:30, the minute that the florist's task for it ends. The florist is only told that it was "edited", with no time. Moving the whole wedding by a week adds no entry.
3. **Should a printed run sheet say that it's filtered?** Search the sample for "barn", and print. The page has 8 of the 19 rows, with no Ceremony or Hall closes, under the usual heading. Nothing on it mentions the search.
4. **Should there be a warning on the night that the clocks go forward?** In London on 2027-03-27, a 90-minute task starts at 00:30 +1, and the hall closes at 02:30 +1. It's shown with 30 min spare, and would really be 30 min over.
5. **Should a supplier be warned of being in two places at once?** Give the sample's photographer a second 45-minute task after Ceremony, beside Family photos. The headline stays green.

## 2027-01-08, of commit 2194024
Two bugs, neither of which loses saved data. No time or figure was wrong.

### What was tried
- **Against a separate model, on the built server:** 2,700 random additions, edits, reports and removals, with loops, ties, repeated links and restarts. Of 322 removals, 47 went through the confirmation in Chromium. The times, spare minutes and a trial were read back from the page on 90 sheets. All agreed.
- **Removals:** by a stranger, an admin, another supplier and an ex-supplier. Forty neighbors at once, each sent twice. Offline, by a double click, and under another tab's open form, kept draft or trial.
- **The rest:** the last release's data, lost replies, a ten-minute outage, bad addresses, odd text and dates, entries in Changes in the same millisecond, a phone's screen, and printing. On a 200-item sheet with every possible link, each step in the page took under a second.

### Bug 1: web addresses in a task spoil the printed run sheet, and can drop its Spare column
**Input.** In a new sample wedding, edit "Couple portraits" as below. Then print the run sheet from Chromium, on upright A4.
- Place: `https://maps.example.com/place/Larkfield+Barn/@51.2884,0.4342,17z`
- Notes: `Shot list: https://docs.example.com/document/d/1BxiMVs0XRA5nFMdKvBdBZjgmUUqptlbs74OgvE2upms/edit`

**Right answer.** All six columns are printed, and can be read. README.md offers the run sheet for printing, and both texts are within their limits.

**What it did.** The paper ends at "After". No row has its spare minutes, and no fixed moment says whether it's on time or missed. Nothing shows that a column is gone.

**A second case.** Give "Family photos" just those notes, with a second line, `Ask the best man to gather everyone.` The address is printed across that row's "14:40–15:25" and "Photographer".

### Bug 2: an edit that leaves the relinking as it was stops a removal
**Input.** In a new sample wedding, add the photographer's task "Confetti", of 5 minutes, after "Family photos". Press Remove on "Family photos". The confirmation says that "Couple portraits" and "Confetti" will each start after "Ceremony". From another tab, change just the notes of "Couple portraits". Then press "Remove it".

**Right answer.** It's removed. The task and the relinking are what the confirmation showed, and NOTES.md says "Other changes in between don't matter, even if they alter the times."

**What it did.** The confirmation's two lines swapped places, and the removal was refused with "That wasn't saved, because this has changed since you opened it." Sent straight to the server, it got "The tasks that follow it have changed since your screen showed them." A second try works.

Another supplier can cause it too. It happened when the caterer changed the notes of their own "Drinks", which one of the two relinked tasks also followed.

### For the owner to decide
Each of these was seen, and may be deliberate. All but 1 and 5 use the day in the ticket on removing from a chain, where Portraits follows Group shot, which follows Family photos.
1. **Should Remove relink another supplier's task?** With all four suppliers signed in to the sample wedding, 8 of its 15 tasks still can't be removed, where the ticket complained of 11. This is NOTES.md's first open question. The second, about a done task, is refused as it says.
2. **Should the confirmation be green while a moment is still missed?** Report Family photos 120 late, and press Remove on Group shot. It says "This hits no fixed moment", just above Portraits at 17:30, which has to be over by Sunset at 17:00. Sunset is then missed by 1 h 10 min.
3. **Should the confirmation say that a deadline goes with the task?** Have Group shot be over by Sunset, and not Portraits, and report Family photos 120 late. Removing Group shot turns "The plan misses “Sunset” by 50 min" into "The plan keeps every fixed moment". The ticket asks for that, but the confirmation doesn't mention Sunset.
4. **Should Done be questioned when it can't be true yet?** At 09:00, three months before the wedding, pressing Done and Save on Group shot moves Portraits to 09:00 for the whole team, five hours before the ceremony. The preview lists the move, under a green message.
5. **Should a kept draft keep "Whose task"?** The planner chooses Band, reloads, and saves the draft that comes back. The task is the planner's, so the band can't report on it, and no form can hand it over.
6. **Should a change that the screen already shows stop a press?** Open Group shot's panel, and report it late from another tab. A minute later, press Remove and "Remove it". That's refused once, though the confirmation was opened after the report. "Take back" is also refused once, if another tab has replaced the report.
