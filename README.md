# Split Screen

An editor for a shopping center's screen. A main panel, a sidebar and a ticker each loop their own playlist, and takeovers fill the screen now and then. The page plays the whole day in advance, shows you any second of it, and lists every moment when rival advertisers are on together.

It's written in Stet, whose pages are experimental. It has no server, and has only been tried in Chromium.

    stet run --watch    # serves it at http://127.0.0.1:8080, with Node 22.15 or later
    stet test           # runs the tests, some of them in Chromium
    stet prove          # proves the claims
    stet release        # writes the site to site/dist

## Using it

It opens on a sample plan that has three pairs of rivals to get apart.

- **Preview.** Drag either strip of the timeline, type a time, press Play, or jump to the next overlap.
- **Edit.** Drag items within a playlist or between them. The pencil sets an item's trim and hours, and for a takeover, its repeats and which zones it pauses or restarts. The form says what a change would do before you save it.
- **Declare rivals** under "Advertisers and rivals".
- **Read the reports** under the timeline: the rival overlaps, each item's plays, and every pair of messages that shows together. The first two download as CSV.

The plan is kept in the browser, and can be exported and opened as a file. Edits can be undone until you reload, or another tab changes the plan. Press `?` for the keys.

It plans a day, and doesn't play real media: each item is drawn as a poster from its words and a picture.

## The rules that it keeps

These are proved for every plan, about the code in site/src/rules.

- **No item starts outside its allowed hours,** or resumes outside them after a pause. That goes for takeovers too (track.stet).
- **Only uninterrupted showings are complete plays, and the counts match the preview.** An item's complete plays equal the number of times that the preview shows each of its seconds in a row. Its interrupted plays equal the number of times that the preview shows its first second and doesn't go straight on to its last (counts_match.stet).
- **Every overlap between declared rivals is listed with its time.** If the preview has rivals in two zones at some second, the list has those two items at that second. The list is in order of time, and has no false alarms (overlaps.stet).
- Nothing plays under a takeover or while the screen is off. At other times, a zone is never blank while one of its items is allowed (day.stet).
- A rivalry goes both ways, whichever side declares or withdraws it (plan.stet).

In those proofs, "the preview" is the function that says which item is on, and how far into its play. **The rest is only tested:**

- The order of the loops, what pausing and restarting do, and when takeovers play. These are compared with a plain second-by-second player on generated plans, as well as with examples.
- That an overlap is listed just once, the totals of time, the "Shown together" report and the warnings.
- Reading a trim and hours from the form, saving, files and Undo.
- All that the page draws and downloads. Page tests read the preview, the timeline, the summary and the tables back, and compare them with a day that was worked out by hand (site/src/fixture.tests).

## Where the brief was silent

- A play that's paused and later finishes is interrupted, and counts once. So does one that's cut off when the screen turns off.
- An item that starts within its hours may finish after them. So rivals whose hours only touch can still overlap for a few seconds, and that's listed.
- A paused item is dropped if its hours end during the takeover. A restarted zone goes back to the top of its playlist.
- A takeover is due when each stretch of its hours begins, and then at each repeat. If another is on, it waits, and is missed if its hours end first. Those that are due together go in the order of their list. One that doesn't repeat also waits for the screen to turn on.
- Hours are whole minutes on the 24-hour clock, and leave out their end. There's one day, from midnight to midnight, so an item's hours that cross midnight are entered in two parts, and the screen's own can't cross it.
- An overlap is one pair of showings, so when either item starts a new play, that's a new overlap.

## The code

site/src/rules has no vars or views. document.stet and playhead.stet hold the state, and site/src/views draws it.

The page uses Stet's look, data_table, sortable, undo, gestures, uploads and icons, and its dialog, toasts, tabs, menus, tooltips, shortcuts, combobox and range_slider. It leaves out extra/zoomable, since the close-up moves through time and draws only the three minutes in view, and extra/panes, since the page scrolls as a whole and stacks on a phone.
