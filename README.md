# Split Screen

Split Screen is a web page for planning a shopping center's screen. A main panel, a sidebar and a ticker each loop their own playlist, and now and then a takeover fills the screen, or all of it but the ticker. The page plays the whole day in advance, shows you any second of it, counts each item's plays, and lists every moment when rival advertisers are on together. It doesn't play real media, but draws each item as a poster from its words and a picture.

## Running it

The page has no server. It's written in Stet, whose pages are experimental, and has only been tried in Chromium.

    stet run --watch    # serves it at http://127.0.0.1:8080, with Node 22.15 or later
    stet test           # runs the tests, some of them in Chromium
    stet prove          # proves the claims
    stet release        # writes the site to site/dist

## An example: getting the sample's rivals apart

A first visit opens on a sample plan. To get it back later, choose New, and then Sample plan.

1. Read the summary beside the preview. It says "70 rival overlaps", and lists the three pairs of items that cause them.
2. Press "Ramen rush + Hot slice". The preview goes to 13:31:09, and marks both as "Rival".
3. Press "Keep all rivals apart". The summary now says "No rival overlaps", and the complete plays go from 7,574 to 7,568.
4. Under the timeline, choose "Play report", and press "Download CSV". The file, plays.csv, begins like this:

       Item,Advertiser,Shown in,Complete,Interrupted,Seconds on screen,Held back
       Welcome in,The center,Main panel,1024,8,12343,0
       Morning roast,Bean There,Main panel,173,1,3480,12

To make a plan of your own, add items under "Playlists", and drag them within a playlist or between playlists. The pencil opens an item's form, which says what a change would do before you save it. Declare rivals under "Advertisers and rivals". To look through the day, drag either strip of the timeline, type a time, press Play, or jump to the next overlap. Press `?` for the keys.

## The rules

### Hours and loops

- There's one day, from midnight to midnight. Hours are whole minutes on the 24-hour clock, and leave out their end. An item's hours that cross midnight are entered in two parts, and the screen's own can't cross it.
- While the screen is on, each zone goes round its playlist from the top, and passes over the items that are outside their hours. With nothing to play, it's blank.
- No item starts outside its allowed hours, so one with no hours never plays. An item that starts within them may run on past them, so rivals whose hours only touch can still overlap.
- A play shows each second that the trim keeps, in order, and none that it cuts. Only closing time, or a takeover that hides its zone, interrupts it.

### What a takeover does to the zones

A takeover's form has a choice for each zone, which starts at Pause.

- **Pause** hides the zone, and then its item goes on from the second where it stopped. That item is dropped if it's outside its hours by then. No other item starts partway through.
- **Restart** hides the zone, and then it begins again from the top of its playlist.
- **Keep playing** is only for the ticker, which stays in view below the takeover and goes on under its usual rules.

Where one takeover follows another, each one's choice applies while it's on. So a ticker that the first has hidden comes back as soon as a "Keep playing" one starts. A takeover that's moved into a zone keeps its choices and its repeat, in case it's moved back.

### When takeovers play

- A takeover has a turn due when each stretch of its hours begins, and then at each repeat. One that doesn't repeat also waits for the screen to turn on. It plays at no other time, and only closing time cuts it short.
- If another takeover is on, the turn waits, and keeps its place. Turns that are due together go in the order of their list.
- A turn plays if the takeover is allowed when it comes, even in a later stretch of its hours, and the screen is still on. Otherwise it's missed.
- A turn is also missed if it falls due while an earlier turn of the same takeover is waiting or playing, even at the second when that one starts. One that's due just as that play has finished is an ordinary turn.
- A missed turn is neither a complete play nor an interrupted one, and restarts no zone.

### Rivals

Rivals are the pairs of advertisers that you've declared. A rivalry goes both ways, and either side can declare it, withdraw it or change its setting. The center's own messages have no rivals, and nor does a new advertiser.

A pair is either "Report only", whose overlaps are listed, or "Keep apart", who never share the screen. It's "Report only" until you change that, and its setting is forgotten with the rivalry. While there are overlaps, the summary offers "Keep all rivals apart", which is one edit that sets all the pairs that there are, even those with no overlaps.

An item is *blocked* while another zone shows an advertiser that its own is kept apart from. An item that has just finished blocks nothing. After a takeover, paused items resume or are dropped before any zone chooses. Zones that need an item in the same second choose in the order main panel, sidebar, ticker, and each choice can block the later ones.

Takeovers are never blocked, and one that fills the screen blocks nothing. But a ticker item is also blocked if, were it to start now, it would be on screen with a kept-apart rival who can't wait. That's either a "Keep playing" takeover, now or later in the play, or an item that's paused now and would resume during the play. The ticker item isn't blocked if it would be finished, hidden or dropped by then. So the ticker may be blank with no rival on, even all day.

Each zone has a waiting line. When it needs an item, it chooses like this:

1. Waiting items that aren't allowed at this second leave the line, unplayed.
2. The first waiting item that isn't blocked leaves the line and plays. The loop keeps its place, unless this is also the loop's next allowed item: then the loop moves past it.
3. Failing that, the loop goes on to its next item that's allowed and not blocked. Each allowed item that it passes over joins the end of the line, unless it's already there.
4. If a whole round finds nothing, those items still join, the loop keeps its place, and the zone is blank. It chooses again the next second. The preview then says, for instance, "Ticker: blank to keep rivals apart".

The line changes only when its zone chooses, or is restarted, which empties it. So an item keeps its place through a pause, and through a gap in its hours that falls within another's play.

### Reports and warnings

- **Rival overlaps** lists every overlap in order of time, including those of a takeover and the ticker below it. An overlap is one pair of showings, so when either item starts a new play, that's a new overlap.
- **Play report** has a row for each item. A play is complete only if it runs unbroken from its first second to its last. One that's paused or cut short counts once, as interrupted, even if it later finishes. "Held back" is how many times the item joined its waiting line, and waiting is no kind of play.
- **Shown together** lists every pair of items that shares the screen.

The first two download as CSV. Long names and titles wrap, so in a window 1024 wide or more, the times and counts are always in view.

If there are warnings, the summary says how many, and pressing that shows them. They come in this order:

1. Each zone's blank time is given, and its time blank to keep rivals apart has a warning of its own.
2. Items that never play, or are always interrupted, are named.
3. Each takeover's missed turns are counted.
4. Each item with a wait of 15 minutes or more gets one warning, for its longest, or the earliest of equals. These go by zone, and then in playlist order.

A *wait* begins when an item joins its line. It ends when the item next starts, at the first second outside its hours, or when the screen turns off. Time under a takeover counts, and a restart neither ends a wait nor begins it afresh. If an item stays in line through a gap in its hours, no new wait begins until it joins again.

### Advertisers' names

- Wherever you type an advertiser's name, it's the same name if it differs only in case, invisible characters, spaces (added or left out), or straight and curly apostrophes (' ‘ ’). Any other difference makes another advertiser, so "Joes" has none of the rivals of "Joe's". The tables' search boxes look for plain text, and don't go by this rule.
- "The center", or no name, means the center's own messages. An advertiser can't be given that name, or another advertiser's.
- An older plan or a file may have two spellings of one name, such as "Daily Grind" and "DailyGrind". It keeps both advertisers, and the exact spelling decides which one you mean. Renaming either to yet another spelling, such as "Dailygrind", is refused, since that's also the other's name.
- As you type a name, the advertiser who has just that name is offered first, and then the other matches in their order. The rivals' box leaves out the advertiser itself and those who are already its rivals.

### Editing

- An edit changes only what it's about. Adding, saving, moving or deleting an item leaves the other items and the rivalries alone. Deleting an advertiser takes just its own items and rivalries with it.
- A form that's refused changes nothing. Escape in a form is Cancel, and doesn't ask first.
- Edits can be undone until you reload, or another tab changes the plan.
- New and Open ask before they replace a plan of your own, and say how many items it has. You can cancel, export it first, or replace it, which can be undone. They don't ask if the plan is exactly the sample or the empty plan. If it's already the one that you asked for, the page just says so.

### Saving, other tabs and files

- Each edit is saved in the browser, and the plan can be exported and opened as a file.
- Edits that there's no room to save stay in their tab, with their Undo, and go in with its next save. But if another tab saves first, this one takes that plan, and says that its own edits were dropped.
- The browser asks before you leave unsaved edits, or an item's form that you've changed.
- No tab saves over work that it hasn't shown you. An edit is dropped, with a notice, if another tab has changed the plan unseen, or while "Delete?" or "Replace?" was being asked. An item's form can't be saved once another tab has changed that item or its advertiser's name, except as a copy.
- A plan has to be *sound*. No two items share an id, no two advertisers share an id or a spelling of a name (whatever its case), no name or title is blank, every rival and every item's advertiser is listed, only rivals are kept apart, and the counter for new ids is in range. A file whose plan isn't sound is refused, and nothing changes.
- An unsound plan that's already in the browser is mended, and the page says so. Unlisted rivals are dropped, as is the setting of a pair who aren't rivals. An unlisted advertiser's items become the center's, a repeated name becomes "Bob (2)", and a blank becomes "Untitled" or "Unnamed".

## Limits

- A rival who's always on can hold an item back all day. So can one who's often off, if the loops fall into step and the item's zone only ever chooses while the rival is on. Changing a clip's length by a second may part them. There's a warning of the long wait, but "Held back" may be just 1, since the item never leaves the line.
- A ticker item that's longer than every gap between a kept-apart rival's "Keep playing" takeovers waits until the last is over. Dozens of hour-long items that wait like this, among takeovers every minute, make each edit take seconds.
- Typing in a very large plan's form is slow, since the forecast plays the whole day again for each letter. With 240 items from 80 shops that are all kept apart, over 24 hours, a letter can take a second or more.
- The plan is in the browser's ordinary storage, so Export is the backup. A browser that's killed can lose the last minute of edits.
- A saved plan that can't be read gives way to the sample, with a notice. It's put aside under the key "plan.unread" at the next edit, and the page has no way to get it back.
- A misspelled field in a hand-edited file can be passed over without a notice. With "hour" for "hours", an item is allowed all day.
- A file may hold longer words than the forms accept, or names that only look alike or look blank. The tables and the CSVs have them in full.

## What's proved, and what's only tested

These are **proved** for every plan, in the files of site/src/rules that are named. "The preview" here is the function that says which item is on, and how far into its play.

- No item starts or resumes outside its allowed hours, nothing plays while the screen is off, and a play is just what its trim keeps (track, day and item).
- Pause, Restart and "Keep playing" do what's said above, and nothing else but closing time interrupts a play (day and specs/pauses).
- Takeovers take their turns by the rules above, and every turn that falls due either starts a play or is counted as missed (takeovers).
- At every second, the zones choose by the rules for waiting (loops, against specs/player). With no pair kept apart, nothing is held back, and each zone goes straight round its playlist.
- Rivals who are kept apart never share the screen. A zone in view is never blank while it has an item that's allowed and not blocked, and the ticker waits for a rival who isn't on yet only if that rival does come (specs/kept_apart).
- The counts of complete and interrupted plays are those that you'd get by watching every second of the preview (specs/counts_match).
- Every overlap between declared rivals is listed with its time, in order, and there are no false alarms (overlaps).
- The rows of the play report and of the overlaps have those figures, "Held back", and the right titles, advertisers and zones (report).
- An item's long wait is found just when it has one, and is the longest, or the earliest of equals (waits).
- Each edit of an item, an advertiser, a rivalry or a pair's setting changes only what it's about, and leaves a sound plan, which reads back from JSON as it was written (plan).
- The advertiser that a typed name means comes first among its matches, and an exact spelling decides between two (plan and item_draft).
- The form takes each cut off its own end of the clip, and gives the item to the advertiser that was named. It changes nothing if it's refused, and replaces an item only if that item and its advertiser's name are as they were when it was opened (item_draft). A takeover's choice for one zone leaves the others alone (item).
- No control saves without first passing the check for another tab's changes (site/src/app.stet).

The proofs are about calls that return, so they don't rule out a panic. Two things are **checked at run time**: that a plan from a file or from storage is sound, and that code doesn't try to add a blank title, a blank name or an unlisted advertiser's item.

The rest is **only tested**:

- Tests cover reading numbers and times from what's typed, which names count as blank, as the same or as the center's, and the order of the other matches.
- They check that the form opens with an item's own values, and saves the hours, the repeat and the choices that it shows.
- They check that an overlap is listed just once, and cover the totals and "Time on screen", the forecast, "Shown together", every warning, and the reason that the preview gives for a blank zone.
- They cover saving, files, older plans, mending, Undo, asking before a plan is replaced, and the check for another tab's changes. That check is compared with a model, with saves that fail or go unheard.
- They check that each control calls the right rule, and read back what the page draws and downloads, against a day that was worked out by hand. The example above is a test too.

## A map of the code

The code is in site/src. A file's tests are beside it, as plan.tests is beside plan.stet.

| Where | What's there |
|-|-|
| app.stet and views/ | These draw the page. |
| document.stet, saving.stet and playhead.stet | These hold the state: the plan and its Undo, the storage and other tabs, and the moment in the preview. |
| rules/plan, item, item_draft, names and loose_plan | These have the plan and its edits, the form's draft, which names are the same, and mending. |
| rules/day, takeovers, loops, cursor, covers and outlook | These play the day into tracks. The takeovers are placed first, and the loops fill the rest. A cursor makes a zone's choices, covers says when it's hidden, and the outlook looks ahead for the ticker. |
| rules/overlaps, report, warnings, waits and airtime | These read the tracks, for the reports and the timeline. |
| rules/specs/ | These specifications and proofs never run. They repeat the rules on purpose, so don't merge them with the code. |
| rules/models/ | These slow models repeat the rules too, for rules/day.tests to compare with. |
| rules/helpers.tests and fixture.tests | These have the helpers that the rules' tests and the page's tests share. |
| other_tabs.tests and older_plans.tests | These test two subjects that span the whole page. |

The page uses Stet's look, data_table, sortable, undo, gestures, uploads and icons, and its dialog, toasts, tabs, menus, tooltips, shortcuts, combobox and range_slider. It leaves out extra/zoomable, since the close-up moves through time and draws only the three minutes in view, and extra/panes, since the page scrolls as a whole and stacks on a phone.
