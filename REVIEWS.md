# Reviews

## 2027-01-08, of f7e8df2

One bug, in saving. I found none in what plays, the counts or the overlaps.

### Bug: after one failed save, a tab erases what another tab saves

**Input.** Open the sample in two tabs, A and B.

1. With the browser's storage full, add "From A" to the ticker in A. It says "Your changes couldn't be saved on this device."
2. Make room, and add "From B" to the ticker in B. That's saved.
3. In A, delete Gift cards.

**Right answer.** "From B" is still in the saved plan, and A says that another tab has changed it. README says "An edit is dropped, with a notice, if another tab has changed the plan unseen."

**What it did.** A never showed "From B", and saved its own plan over it. B then took A's plan and lost its Undo. Neither tab gave a notice, and Undo in A doesn't bring "From B" back.

Undo at step 3 does the same. So does New, Empty plan, whose question counts only A's items. It also happens when the only room is what the tabs make by deleting items. It's rare, since it needs full storage, but all that B saved since step 1 is lost. With no failed save, both items are kept.

A page test shows it too, with `set_storage_full(true)` round A's first edit and `false` after it.

### For the owner to decide

None of these counts as a bug.

- **"Keep playing" can blank the ticker nearly all day.** The ticker has only Ann's News (5m). Bob, who's kept apart from Ann, has a 10s takeover every 5 minutes, 09:00–21:00. With Pause, the ticker is never blank. With "Keep playing", it's blank for 11h 55m 10s. There's a warning, but at 09:02 the preview says "waiting for a rival to finish" with no rival on. The ticket didn't ask for this wait. Should the takeover hide the ticker for those 10s instead?
- **A shop's name that's typed a little differently makes a new advertiser, with no rivals.** Giving Iced latte to "DailyGrind" takes the sample from 70 overlaps to 48. The form does say "New, with no rivals yet", but README says that names which differ only in spacing are the same. "Joe's" and "Joe’s" are two advertisers as well.
- **A large plan is slow for each letter that's typed in the form,** even in the title, and not just for each edit. Over 24 hours, a letter took 1.4 s with 240 items from 80 shops that are all kept apart, and 0.9 s with README's hour-long ticker items. With the 80 shops in 8 trades, over 12 hours, it took 0.1 s.

You've already accepted these, and they're as README says:

- Killing the browser lost the last two of three edits, made 6 s apart, with no notice.
- A saved plan that's cut short gives the sample and a notice, with no way back in the page.
- A file that gives Iced latte to a look-alike of Daily Grind opens with no warning, and lists 22 fewer overlaps.
- A rival who's always on holds an item back all day, with "Held back" at 1.

### What I tried

All of it was on the built page, in Chromium.

- **A separate second-by-second player,** following README's rules, against about 600 random plans and the whole sample day. The plans had trims, split hours, takeovers back to back, all three ticker choices, kept-apart rivals, and both ends of the day. Both CSVs, the warnings, the rivals' total time, the first page of "Shown together" and six moments of each preview all agreed.
- **Forms:** odd numbers, times and names, the trim slider's ends, "Play once" through a reload, double clicks, held keys, and Undo from inside a form.
- **The rest of the page:** dragging between all four lists and undoing it, searching, filtering and paging the tables, titles that look like formulas in a CSV, the longest words on posters, and the form on a phone.
- **Files and storage:** files that were cut short, empty, doubled, nested or opened twice, and storage that was full, cleared or damaged.
- **Two tabs:** renaming and deleting under an open form, and replacing the plan.

## 2027-01-08, a second look, of dda8144

I found no new bug. The code hasn't changed since the review above, so its bug is still open.

### For the owner to decide

None of these counts as a bug.

- **"Keep apart" can stop an item for the rest of the day, with no warning, though its rival is on only half the time.** The screen is on 09:00–21:00. Main panel: Ann's Apples (15s, 10:00–21:00) and Map (15s). Sidebar: Bob's Boots (15s) and Gifts (30s). Ticker: News (15s). Keeping Ann and Bob apart takes Boots from 960 complete plays to 80, which is just its first hour. The summary says "No rival overlaps" and has no warning, and "Held back" is 1. Both zones repeat every 30s, so the sidebar only ever chooses as Apples starts. With Gifts at 29s, Boots has 976.

  That's by your rules for waiting, but README's limit names only "a rival who's always on", and the "never plays" warning goes once an item has played at all. It takes only ordinary clips: in 2 of 51 random plans of 15s and 30s clips, "Keep all rivals apart" left an item with one play or none, from 360 and 576. Should there be a warning when an item waits for a long time?
- **Typing a rival's exact name can declare another shop.** The advertisers are Stride, Gap Kids and Gap, in that order. Under Stride, typing "Gap" and Enter takes the first match, Gap Kids. The row does show that name, but Stride and Gap share the screen all day under "No rival overlaps". Should an exact name come first?
- **A misspelled field in a file is passed over without a word.** The sample's export, with "hours" changed to "hour", opens as usual, with 816 overlaps in place of 70, since the items are then allowed all day. It takes a file that was edited by hand.

### What I tried

All of it was in Chromium, on the released build. I left the rules of play to the review above, and looked at these:

- **Older versions.** I built ac6886b, e8f4a77, 9b827d7 and b419e99, and exported 114 random plans from them. Each opened in today's page, as a file or from storage, with no notice of damage, and with the same overlaps, plays and warnings. The first two versions' plans were kept clear of turns that pile up, whose rule has changed.
- **Long sessions.** About 450 random edits, keyboard drags, renames, Undos and Redos. After about half of them, I compared the preview, the timeline, the summary, the lists and the open report with a fresh page on the same plan. They always agreed, each form's forecast of overlaps came true, and Undo led all the way back to the sample.
- **Moving through the day:** clicking both strips, dragging the close-up, typing times, playing from the last second, and stepping through all 70 of the sample's overlaps.
- **The tables:** sorting by the figures, filtering by 22 awkward names, renaming an advertiser under its filter, shrinking a table on its last page, and 40-letter words at widths from 320 to 1366.
- **The most overlaps that a day can have,** 259,200. Loading, sorting and the whole CSV each took under 2 s.
- **Changes during a job:** Undo or another tab's delete in the middle of a drag, Undo under "Delete?", and another tab's edits while this one was frozen or in the back/forward cache.
- **The rest:** storage that the browser blocks, the rivals' picker by keyboard and double click, retyping a trimmed clip's length, and files that were saved again with a byte-order mark, CRLF or another encoding.
