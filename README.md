# Split Screen

An editor for a shopping center's screen. A main panel, a sidebar and a ticker each loop their own playlist, and now and then a takeover fills the screen, or all of it but the ticker. The page plays the whole day in advance, shows you any second of it, and lists every moment when rival advertisers are on together.

It's written in Stet, whose pages are experimental. It has no server, and has only been tried in Chromium.

    stet run --watch    # serves it at http://127.0.0.1:8080, with Node 22.15 or later
    stet test           # runs the tests, some of them in Chromium
    stet prove          # proves the claims
    stet release        # writes the site to site/dist

## Using it

It opens on a sample plan that has three pairs of rivals to get apart.

- **Preview.** Drag either strip of the timeline, type a time, press Play, or jump to the next overlap.
- **Edit.** Drag items within a playlist or between them. The pencil sets an item's trim and hours, and for a takeover, its repeats, which zones it pauses or restarts, and whether the ticker keeps playing. The form says what a change would do before you save it.
- **Declare rivals** under "Advertisers and rivals", and choose which pairs to keep apart. As you type a name, here or in an item's form, the advertiser who has just that name is offered first, and then the other matches in their order.
- **Check the summary** beside the preview. If there are warnings, such as a blank zone, missed turns or a long wait, it says how many at the top, and pressing that shows them.
- **Read the reports** under the timeline: the rival overlaps, each item's plays, and every pair of messages that shows together. The first two download as CSV. Long names and titles wrap, so in a window 1024 wide or more, the times and counts are always in view.

The plan is kept in the browser, and can be exported and opened as a file. Edits can be undone until you reload, or another tab changes the plan. The browser asks before you leave a changed item's form, or edits that it had no room to save. Press `?` for the keys.

Edits that there's no room to save stay in their tab, with their Undo, and go in with its next save. But if another tab saves first, this one takes that plan, and says that its own unsaved edits were dropped. No tab saves over work that it hasn't shown you.

New and Open ask before they replace a plan of your own, and say how many items it has. You can cancel, export it first, or replace it, which can be undone. They don't ask if the plan is exactly the sample, the empty plan or the one that would replace it, or if the file is refused.

It plans a day, and doesn't play real media: each item is drawn as a poster from its words and a picture.

## Keeping the ticker playing

In a takeover's form, the ticker has a third choice beside Pause and Restart: "Keep playing". The takeover then takes the place of just the main panel and the sidebar. The ticker stays in view below it and goes on under its usual rules, so a play that runs on unbroken is complete, and time with nothing to play is blank.

New takeovers start at Pause, and the sample and older plans keep the choices that they have. The choice is saved, copied, exported and undone like the other two.

Where one takeover follows another, each one's choice applies while it's on. A ticker that the first paused or restarted comes back when a "Keep playing" one starts, as it would with no takeover on.

Such a takeover shares the screen with the ticker. So the two are in "Shown together", and if they're rivals, that's an overlap like any other. If they're kept apart, the ticker's item waits, as below.

## Keeping rivals apart

Each pair of rivals is either "Report only", whose overlaps are listed, or "Keep apart", who wait for each other and never share the screen. Set that under "Advertisers and rivals", from either side. While there are overlaps, the summary offers "Keep all rivals apart", which sets every pair in one edit.

New rivalries, the sample and older plans are "Report only". Settings are saved, exported and undone like any edit. Withdrawing a rivalry or deleting an advertiser forgets just those pairs' settings.

An item is *blocked* while another zone shows an advertiser that its own is kept apart from. Nothing on screen is cut short for a rival, and an item that has just finished blocks nothing. After a takeover, paused items resume or are dropped first. Zones that need an item in the same second choose in the order main panel, sidebar, ticker, and each choice can block the later ones.

A ticker item is also blocked if, were it to start now, it would be on screen with such a rival who can't wait for it. That's either a "Keep playing" takeover, now or later in the play, or an item that's paused now and would resume before the play is over. An item that would be finished, hidden or dropped by then isn't blocked.

Each zone has a waiting line, and chooses like this:

1. Waiting items that aren't allowed at this second leave the line, unplayed.
2. The first waiting item that isn't blocked leaves the line and plays. The loop keeps its place, unless this is also the loop's next allowed item: then the loop moves past it.
3. Failing that, the loop goes on to its next item that's allowed and not blocked. Each allowed item that it passes over joins the end of the line, unless it's already there.
4. If a whole round finds nothing, those items still join, the loop keeps its place, and the zone is blank. It chooses again the next second.

A pause keeps the zone's line, and a restart empties it. Takeovers are never blocked, and one that fills the screen blocks nothing.

"Held back", in the play report and last in its CSV, is how many times an item joined its line. Waiting is neither a complete play nor an interrupted one. When a zone is blank only because its allowed items are blocked, the preview says, for instance, "Ticker: blank to keep rivals apart", and that time has a warning of its own.

A *wait* begins when an item joins its line. It ends when the item next starts, at the first second outside its hours, or when the screen turns off. Time under a takeover counts, and a restart neither ends a wait nor begins it afresh. Each item with a wait of 15 minutes or more gets one warning, for its longest, or the earliest of equals:

    “Boots” is held back at 10:00:00, and doesn't play for 11h.

These follow the other warnings, by zone and then in playlist order.

## The rules that it keeps

These are proved for every plan, about the code in site/src/rules unless another file is named. "The preview" here is the function that says which item is on, and how far into its play. Rivals are the advertisers that you've declared, so a shop that's entered again under another name, such as "Joes" for "Joe's", has none.

**What plays**

- **No item starts outside its allowed hours,** or resumes outside them after a pause. That goes for items that have waited, and for takeovers too (track.stet).
- A whole play shows each second that the trim keeps, in order, and none that it cuts (item.stet).
- **A takeover never has more than one turn waiting or playing.** It plays again only for a turn that fell due once its last play had finished (takeovers.stet).
- A takeover that's due, and isn't already waiting or playing, plays when its turn comes, unless that's outside its hours or the screen's. It plays at no other time, and only closing time cuts it short (takeovers.stet).
- **Rivals who are kept apart never share the screen,** at any second. That goes for a takeover and the ticker below it too (kept_apart.stet).
- A ticker item waits for a rival who isn't on yet only if that rival does come on, with the ticker in view, before the item would have finished (kept_apart.stet).
- At every second, the zones follow the rules for waiting that are given above (player.stet).
- With no pair kept apart, nothing is held back, and each zone goes straight round its playlist (kept_apart.stet).
- With no takeover set to "Keep playing", every takeover hides all three zones and restarts those that it's set to, and no item waits for a rival who isn't on yet (pauses.stet).
- Only closing time, or a takeover that hides its zone, interrupts a play. So a "Keep playing" takeover never interrupts the ticker, and nothing is cut short for a rival (pauses.stet).
- A paused item goes on from the second where it stopped, if it's still allowed. A restarted zone begins again from the top, passing over just the items that aren't allowed or are blocked. A pause keeps the waiting line, and a restart empties it. An item starts partway through only when it's resuming from a pause (pauses.stet).
- Nothing plays while the screen is off, or during a takeover, except a ticker that it keeps playing (day.stet).
- **A zone that's in view is never blank while one of its items is allowed and not blocked** (kept_apart.stet). A ticker item can be blocked by a rival who's still to come, so the ticker may be blank with no rival on.

**What's reported**

- **Only uninterrupted showings are complete plays, and the counts match the preview.** An item's complete plays equal the number of times that the preview shows each of its seconds in a row. Its interrupted plays equal the number of times that the preview shows its first second and doesn't go straight on to its last. That goes for the ticker during takeovers too (counts_match.stet).
- **Every turn that falls due either starts a play or is counted as missed.** A takeover's plays equal the turns that it took, and its missed turns are all the others (takeovers.stet). Putting that count in a warning is only tested.
- **Every overlap between declared rivals is listed with its time.** If the preview has rivals in two zones at some second, or in a takeover and the ticker, the list has those two items at that second. The list is in order of time, and has no false alarms (overlaps.stet).
- **An item's long wait is found just when it has one of 15 minutes or more,** and it's the longest, or the earliest of equals (waits.stet). Putting it in a warning is only tested.
- The play report has one row for each item, with those counts, and the number of times that it was held back. The overlap report has one for each overlap, with its times. Each row has the right items' titles, advertisers and zones (report.stet).

**What an edit does**

- Adding, saving, moving or deleting an item leaves the other items' hours, trims and order as they were, and the rivalries too. A moved item changes only its place. Deleting an advertiser takes just its own items and rivalries, and renaming or recoloring one changes nothing else (plan.stet).
- The form takes "Cut from start" off the clip's start and "Cut from end" off its end, and gives the item to the advertiser that was named. Where a plan has two spellings of a name and one is typed exactly, it's that one. A form that's refused changes nothing (item_draft.stet).
- The advertiser that a typed name means comes first among its matches (plan.stet).
- In the form, choosing what a takeover does to one zone leaves the other zones' choices as they were (item_draft.stet).
- The form replaces an item only if that item and its advertiser's name are as they were when it was opened (item_draft.stet).
- No control saves without first passing the check for another tab's changes (site/src/app.stet). The check itself is only tested, against a model, with saves that fail or go unheard.
- A rivalry goes both ways, whichever side declares or withdraws it. A new advertiser has no rivals and no items (plan.stet).
- Setting a pair to "Keep apart" or "Report only", from either side, changes just that pair. Keeping all rivals apart sets just the pairs that are rivals. A new rivalry is "Report only", and no other edit changes a setting, except to forget it with its rivalry (plan.stet).
- Every edit leaves a *sound* plan. No two items share an id, no two advertisers share an id or a name, no name or title is blank, every rival and every item's advertiser is listed, only rivals are kept apart, and the counter for new ids is in range. A sound plan reads back from JSON as it was written (plan.stet).

**These are checked at run time:** that a plan from a file or from the browser's storage is sound, and that code doesn't try to add a blank title, a blank name or an unlisted advertiser's item. The proofs are about calls that return, so they don't rule out a panic.

**The rest is only tested:**

- That the form opens with an item's own values, and saves the hours, the repeat and the Pause, Restart or "Keep playing" choices that it shows.
- Reading numbers and times from what's typed, and which names count as blank, as the same or as the center's, and the order of the other matches.
- That older plans play exactly as they did before "Keep apart" and "Keep playing". The rules that they follow are proved, but no proof compares this page with an older one.
- That an overlap is listed just once, "Time on screen" and the other totals, the form's forecast, the "Shown together" report, the warnings, and which reason the preview gives for a blank zone.
- Saving, files, asking before a plan is replaced, Undo, keeping up with other tabs, and mending an unsound plan.
- That each control calls the right rule with the right values, and all that the page draws and downloads, including the CSV text. Page tests read the preview, the timeline, the summary and the tables back, and compare them with a day that was worked out by hand (site/src/fixture.tests).

## Where the brief was silent

- A play that's paused and later finishes is interrupted, and counts once. So does one that's cut off when the screen turns off.
- An item that starts within its hours may run on past them, for its whole length. So rivals whose hours only touch can still overlap, and that's listed.
- A paused item is dropped if its hours end during the takeover. A restarted zone goes back to the top of its playlist.
- A takeover is due when each stretch of its hours begins, and then at each repeat. If another is on, it waits, and keeps its place in line. It plays if it's allowed when its turn comes, even in a later stretch of its hours, and is missed otherwise. Those that are due together go in the order of their list. One that doesn't repeat also waits for the screen to turn on.
- A turn is also missed if it falls due while an earlier turn of the same takeover is waiting or playing, even at the second when that one starts. One that's due just as the play has finished is an ordinary turn. A missed turn is neither a complete play nor an interrupted one, and restarts no zone. A warning counts them all.
- Hours are whole minutes on the 24-hour clock, and leave out their end. There's one day, from midnight to midnight, so an item's hours that cross midnight are entered in two parts, and the screen's own can't cross it.
- An overlap is one pair of showings, so when either item starts a new play, that's a new overlap.
- A waiting line changes only when its zone needs an item, or is restarted. So an item whose hours end and begin again during another's play keeps its place. Its wait ended with its hours, and no new one begins until it joins the line again.
- Keeping rivals apart comes before "Keep playing". It's the ticker's item that waits, so the takeover is on time and the ticker stays in view. If it has nothing else to play, it's blank, perhaps from before the takeover, and even all day.
- "Keep all rivals apart" sets the pairs that there are at the time, even those with no overlaps.
- Wherever you type an advertiser's name, it's the same name if it differs only in case, invisible characters, spaces (added or left out), or straight and curly apostrophes (' ‘ ’). Any other difference makes another name. A plan that already has two such spellings keeps both advertisers, and the exact spelling decides between them. The tables' search boxes look for text, and don't go by this rule.
- The rivals' box leaves out the advertiser itself and those who are already its rivals, so typing one of their names offers just the other matches.
- "The center" means the center's own messages, which have no rivals.
- An edit is dropped, with a notice, if another tab has changed the plan unseen, or while "Delete?" or "Replace?" was being asked. An item's form can't be saved once another tab has changed that item, except as a copy.
- Escape in a form is Cancel, and doesn't ask first.
- A file whose plan isn't sound is refused, and nothing changes.
- An unsound plan that's already in the browser is mended, so that it isn't lost, and the page says so. Unlisted rivals are dropped, as is the setting of a pair who aren't rivals, an unlisted advertiser's items become the center's, a repeated name becomes "Bob (2)", and a blank becomes "Untitled" or "Unnamed".

## Limits

- An item can be held back all day by a rival who's always on. Loops can also fall into step and hold an item back although its rival is often off, if its zone only ever chooses while the rival is on. Changing a clip's length by a second may part them. There's a warning of the long wait, but "Held back" may be just 1, since the item never leaves the line.
- A ticker item that's longer than every gap between a kept-apart rival's "Keep playing" takeovers waits until the last is over. Dozens of hour-long items that wait like this, among takeovers every minute, make each edit take seconds.
- Typing in a very large plan's form is slow, since the forecast plays the whole day again for each letter. With 240 items from 80 shops that are all kept apart, over 24 hours, a letter can take a second or more.
- A misspelled field in a hand-edited file can be passed over without a notice. With "hour" for "hours", an item is allowed all day.
- The plan is in the browser's ordinary storage, and Export is the backup. A browser that's killed can lose the last minute of edits.
- A saved plan that can't be read is put aside under the key "plan.unread" at the next edit, and the page has no way to get it back.
- A file may hold longer words than the forms accept, or names that only look alike or look blank. The tables and the CSVs have them in full.

## The code

site/src/rules has no vars or views. There, loops.stet plays the zones side by side, and cursor.stet makes each one's choices. covers.stet says when a takeover hides a zone, and outlook.stet looks ahead for the ticker's rivals. waits.stet finds the long waits. document.stet and playhead.stet hold the state, and site/src/views draws it.

The page uses Stet's look, data_table, sortable, undo, gestures, uploads and icons, and its dialog, toasts, tabs, menus, tooltips, shortcuts, combobox and range_slider. It leaves out extra/zoomable, since the close-up moves through time and draws only the three minutes in view, and extra/panes, since the page scrolls as a whole and stacks on a phone.
