# What to Pick Up Next

A page for the moment at a standup when someone needs a new ticket. It narrows a made-up backlog,
which starts with 40 tickets, to those that one person could start today, and ranks them by the waiting
work that they would release. It runs in the browser, with no server.

- **Choose a name.** Every unclaimed ticket slides into a bin: blocked, code in use, days off or
  ready. Click any ticket to see why, and who else could take it.
- **Claim a ticket,** and everyone's shortlist changes. Each name shows what it gained or lost.
- **Switch** between familiar and unfamiliar areas, or **click a day** to book someone off.
- **Finish early,** put a ticket back, or go on to the **next standup.**
- **Hand a ticket to a colleague,** from its drawer. They take over the days that are left.
- **Record what the standup turns up:** a new ticket, work that needs another day, or, in a ticket's
  drawer, a blocker or a changed estimate.
- **Chains** draws what's waiting for what, with any tickets that have no links set apart under "On
  their own". **Backlog** is a table of everything.

Moves are saved in the browser, and can be undone. Press `?` for the keys. One that's held down
acts once.

    stet run --watch     # serves it at http://127.0.0.1:8080, and needs Node 22.15 or later
    stet test --scripts  # some of the tests need Chromium
    stet prove
    stet release         # writes the site to site/dist

It's written in Stet, whose pages are experimental. This one has only been tried in Chromium.

## The rules

These add to the brief in SPEC.md. They use a few words in a fixed way.

- A **move** is one change to the board, such as a claim, a day off, a handover or a change to the backlog.
- A ticket's **holder** is the person who is on it. The ticket, its last day and its reviewer are their **job**.
- The **drawer** is the panel that opens when you click a ticket.
- The **news** is the short message that appears in a corner after each move, to say what it did.
- A **stale tab** is a browser tab that has missed moves that another tab saved.

### Shortlists

- A parent is an epic, which has blockers but no parent or work of its own.
- Two tickets overlap if they change the same module. A person's own current ticket doesn't count.
- A ticket isn't offered to someone who has a day off before it would end. Today counts as its first
  day, and weekends don't count.
- Waiting work is the estimated days of the tickets that are released directly. A tie goes to the shorter
  ticket, and then to the lower number.
- A ticket's area is that of the first module that it lists, even if its other modules lie elsewhere. That
  alone decides who can review it and whether it's familiar. What people know never changes.
- The switch between familiar and unfamiliar areas filters a shortlist, and keeps its order.

### Work and days off

- Everyone has one ticket at most. Someone who's busy still has a shortlist, which assumes a start today
  and says so. They have to finish or put back their ticket to claim from it.
- The calendar is made up. It starts on Tuesday 2 March, and moves only at "Next standup", which finishes
  the work that was due and had a reviewer.
- Work stops for its holder's days off, so booking or canceling one can move its last day.
- "Finished early" needs the holder to be in today, and someone else who knows the area. That needn't be
  the promised reviewer, and the planned last day doesn't matter. Otherwise the button is disabled and says
  why, naming the holder's day off first, but "Put it back" still works. Booking the day off afterwards
  doesn't reopen the ticket.

### Reviews

- A ticket has one reviewer, who isn't its holder, knows its area and is in on its last day.
- Of those people, one who knows every area that the ticket changes comes first. After that it's whoever
  has promised the fewest reviews, and then whoever comes first in the row of names.
- A reviewer keeps a promise for as long as they can do the review, even if someone better becomes
  available. A day off, an estimate or a handover may change that, and the review is then passed on in the
  order above, perhaps to an earlier holder. Only the promises that still stand are counted, and several
  reviews are given out in the order of their holders' names in the row.
- If nobody can review a ticket, it waits with one day of work left, and its code stays in use. It also
  waits out its holder's days off, since they have to answer the comments.
- The news names each review that a day off, an estimate or a handover has moved, in the tickets' order.

### Handing a ticket over

- Any colleague who's free and in today can take over, whether or not they know the area. The holder
  needn't be in. The drawer lists the others too, as "Off today", or else by the ticket that they're on.
- The colleague does the days that are left, starting today, and the old holder is free at once. The
  estimate and the promised review go with the ticket. Nothing is finished, and no other job changes.
- No question is asked. The drawer stays open, and the chosen person doesn't change.

### Changing the backlog

- No ticket ever waits for itself, nobody is on a blocked ticket, and a finished ticket never changes.
- A new ticket has a title of 1 to 80 characters once trimmed, an estimate of 1 to 20 whole days, one to
  three different modules and perhaps an epic. It takes the next free number, and its title, modules and
  epic are then fixed. A character is a Unicode code point, so a flag counts as two.
- While the form's Modules field holds text that hasn't been chosen, other than spaces, the ticket isn't
  added. The form stays open with all that was typed, and says why.
- The backlog holds 100 tickets, counting finished ones. "New ticket" is then disabled and says why, and so
  does "Add ticket" in a form that was already open.
- A blocker is typed as 105 or #105. It's refused if it isn't a number, isn't a ticket, is done, is already
  the ticket's or its epic's, or would make a loop. The first of those is the reason given, and a loop is
  shown by a shortest way round.
- Blocking claimed work puts it back, after a yes. Removing the blocker doesn't restore the claim.
- Only a ticket's own unfinished blockers can be removed. An epic's never change.
- An estimate moves a day at a time, within 1 to 20. Claimed work gains or loses the same day, and keeps at
  least one. A ticket that's put back keeps its estimate.

### Saving

- The browser saves a list of the moves. Undo takes off the latest, which frees a new ticket's number.
  Start over asks first, and then erases every tab's moves and restores the sample.
- A saved move that the rules refuse is left out, and a save that can't be read is set aside. The page says
  so in either case.
- A stale tab's move is saved after those that it missed, if it's still allowed and still means the same.
  Otherwise the tab gets a warning, and nothing is saved. A move no longer means the same in these cases:
  - It names a ticket whose number now belongs to another.
  - A claim's ticket has been changed, or would get another last day or reviewer than its card showed.
  - A finish or "Put it back" would apply to a different ticket. A changed estimate doesn't matter.
  - A day off has already been booked or canceled.
  - "Next standup" would skip a standup or finish different work, or the due work has changed hands.
  - An estimate or a blocker is being changed, but the ticket's estimate, blockers or holder aren't as
    shown. That includes a change made while the page was waiting for a yes, but not a blocker that has
    only been finished.
  - A handover's ticket has another holder or estimate, or would end on another day than the drawer showed.
- A stale tab's Undo always gets the warning.

### The screen

- Booking or canceling a day leaves every cell of the calendar where it was. The page scrolls to make up for
  whatever grows or shrinks. Where it can't, it leaves some room, until the next move, person, screen or width.
- Where the calendar is beside the shortlist, the news is at the bottom left, clear of the calendar and the
  Claim buttons. In a narrower window it's at the bottom right, but goes to the top when a day is clicked in
  the lower half of the screen.
- In high contrast, whatever is chosen takes the theme's highlight colors, and so does a day off.
- No title makes the page wider than the screen. Chains cuts it short, and elsewhere it wraps.
- A shortcut's key acts once, even if it's held down.

## Known limits

- The drawer doesn't say who would review a ticket until it has been handed over.
- Days off can be booked only within the ten days shown, though work may end later.
- A click outside "New ticket" cancels it.
- Each click on "Next standup" or Undo counts, even in a double click.
- The news may briefly cover part of a card, or the last rows of Backlog.
- Where the calendar is below the shortlist, the news may cover a row other than the one just clicked.
- Stet's own notice of a failed save may cover a Claim button.
- In high contrast, the calendar's sketch of a pick looks like claimed work.
- A browser that's killed may lose its last minute of moves.
- The page can't restore a save that it has set aside.
- Two tabs that save within a few milliseconds of each other may lose a move with no warning, since the
  browser has no lock on its storage. A busy tab widens that gap. The board's rules still hold, and no test
  has this race.
- A tab that's still running an older page can't read a save with a newer kind of move, such as a handover.
  It says so, and says that its own moves can't be saved. Reload such a tab first.
- A finish that's left out of an old save changes the moves after it. Its holder is still on that ticket, so
  their next claim may be left out too. A saved finish or "put back" names only the person, so their next
  one then applies to the ticket that they're still on, if the rules allow that.

## What's proved

These hold for this team, with any days off and any sound backlog. In a sound one, tickets have different
numbers and wait only for each other, with no loop. The sample is proved to be sound, and every move to
keep it so.

They're proved of the rules that the page calls. Reading what's typed, calling the right rule, rebuilding
the board from a save and drawing it are only tested. Below, a job is someone's claimed ticket, with its
last day and reviewer. Work that's only waiting for its review counts as having one day left.

**Shortlists**

- A ticket is never called ready while it or its parent has an unfinished blocker.
- A ticket is credited with releasing another just when that one is blocked now, and wouldn't be if
  this one were finished. No two tickets get credit for the same one.
- A suggested reviewer is someone else, who knows the area and is in on the day the work should end.
  Of those people, one who knows every area that the ticket changes comes first, and then one who has
  promised the fewest reviews.
- A shortlist has every ticket that's unfinished, unclaimed, unblocked, clear of colleagues' code,
  done before the person's next day off, reviewable and allowed by the switch. It has each just once,
  and no others. Those that release the most days come first, then the shorter, then the lower number.
- The reason that's found for a ticket not being ready is true, as are the blockers, colleague, module
  or day that it names.

**Moves**

- A claim succeeds just when the person is free and the ticket is on their shortlist under "Any area".
  It gets the shortlist's last day and reviewer. No colleague is then offered that ticket, or any that
  shares its code.
- However a ticket is finished, its author is then in for the day, and so is someone else who knows
  its area. Finishing early succeeds whenever that's so, and otherwise the reason that's found is true.
- Finishing early finishes just that person's ticket, and putting back finishes none.
- Claiming, finishing early and putting back change no colleague's job, nor the date or the days off.
- Booking or canceling a day off changes just that day for that person, and finishes nothing. Everyone
  keeps their ticket, with as many days of work left on it as before.
- A new standup finishes just the work that was due and had a reviewer. Other work keeps its last day,
  or if it was waiting for a review, moves to its author's next day in.
- Through days off, estimates and new standups, a reviewer keeps a promise for as long as they can. A
  review that's passed on is given in the same order as on a shortlist, counting the promises made by then.
- A new reviewer never knows only part of a ticket's code, if someone who knows all of it could take
  the review then.
- A move that's refused changes nothing.

**Whatever moves are made**

- No two people hold the same ticket or module, and nobody holds a blocked ticket.
- Claimed work has a reviewer who isn't its holder, knows the area and is in on its last day, unless
  there's nobody like that. After a handover, the reviewer may be someone who did the earlier work.
- No ticket is finished twice or while it's blocked. No move makes one unfinished, though Undo and
  Start over can.

**Handing over**

- A handover is offered, and succeeds, just when someone is on the ticket and the colleague is free and
  in today. Otherwise the reason that's found is true. For someone who's both off and busy, it's the day off.
- The colleague gets the same ticket, with just as many days of work as its holder had left, not counting
  either's days off. It ends on the day that was offered, and the old holder is free.
- Nothing is finished. The backlog, the date, the days off and every other job stay as they were.
- The promised reviewer keeps the review, unless they're the new holder or are off on the new last day.
  In those cases it's given in the same order as on a shortlist, and waits only if nobody can do it.

**Changing the backlog**

- No ticket ever waits for itself, whether directly, through others or through an epic.
- No move loses a ticket, changes its title, modules or epic, or changes a finished one at all. The
  moves above leave the backlog as it is.
- A ticket is added just when there are fewer than 100, and its title, estimate and modules are within
  the limits. It gets those, the first module's area and the next number, and nothing else changes.
  That the form passes on all that it showed is only tested.
- A blocker is added just when it and the ticket are unfinished, it isn't already the ticket's or its
  epic's, and it makes no loop. Whoever was on the ticket is then free, and no other ticket or job
  changes. If a blocker's number is refused, the reason that's found is the first that applies.
- A blocker is removed just when it's unfinished and the ticket's own. Nothing else changes.
- An estimate changes just when the ticket is unfinished, it stays within 1 to 20 days and claimed work
  keeps a day. Its holder keeps the ticket, with that day more or less to do, not counting days off. No
  other ticket or job changes.

**Saving**

A save is a list of moves, and a stale tab is one that has missed some of them. These rules are about one
tab saving at a time. For two at once, see "Known limits".

- A move is added to the list only if the newest board allows it. A tab that's up to date can add any
  move that's allowed.
- A move from a stale tab finishes or puts back just the tickets that it would have on the board that
  was shown. A claim gets the last day and reviewer that were shown, no standup is skipped, and a day
  off isn't canceled when it was meant to be booked.
- A stale tab changes a ticket's estimate or blockers only if those and its holder are as they were shown.
- A stale tab hands a ticket over only if its holder, its estimate and the day that it would end are
  those of the board that was shown.
- Undo takes just the latest move off the list. It works just when there is one, and the tab isn't stale.
- Start over happens only after a yes in a dialog. Only it, a move and Undo write to the storage.

### Where the proofs stop

- They cover calls that return. They don't rule out a panic.
- They end at the values that the views are given. No proof says what's drawn, or which person, ticket
  or board a view passes in.
- They take the data as given: each sample ticket's area, modules and blockers, and who knows which area.
- The two proofs about Start over and the storage rely on Stet's model of a page, which is experimental.
- `Board.pick_up` requires a ticket from its own backlog, and `Board.add_ticket` an epic whose blockers
  are in it. Those are checked at run time wherever they aren't proved.

## What's only tested

- That each button and each saved move calls the right rule, and that replaying skips a refused move
  and the page counts it. Random standups, some long and busy, some that keep changing the backlog and
  some that keep handing tickets over, are compared with a slow model in site/src/model.tests, down to
  each job's last day and reviewer.
- Reading what's typed, that the loop which is shown is a shortest one, and that the page asks before it
  puts back claimed work.
- That a new ticket has every module that its form showed, however the field is filled in.
- That a click in the calendar changes just its own day and moves no cell, in windows from 360 to 1,920 px
  wide, and that the news keeps out of the way. That a scroll bar can't shift it was tried by hand.
- That no title widens a screen or the drawer.
- That what's chosen can be read and stands out in high contrast. test/high_contrast.mjs measures the
  pixels, with Chromium's two emulated themes.
- That a stale tab tells a ticket from another that has taken its number.
- That Chains is laid out with 100 tickets, however many paths run through them. Its speed was measured
  by hand in Chromium: it opened in under 0.1 s with 1,677 lines, and with every ticket linked to every
  other. That last takes about 4,900 moves, after which a move took 0.25 s.
- That the row of names settles a tie between reviewers, and which reason is given when several keep a
  ticket from being ready.
- The wording of the reasons, the dates, and the news of what a move changed.
- Each sample ticket's area, and that the sample can be finished.
- That the page tries each move and each Undo on the newest saved list, saves the result, and warns if
  it's refused. A stale tab's move goes through if it still means the same.
- Storage that's full or damaged, keys that are held, double clicks, and that the keyboard reaches the
  tooltips.
- All that's drawn. Page tests compare the lists, figures, calendar and chains with answers that were
  worked out by hand. They compare the shortlists, ready and blocked tiles, solid lines, tickets on
  their own and "Finished early" with the model, and measure the calendar's numbers and marks.

## The code

In site/src, the rules build up from `backlog`, `loops`, `calendar`, `reviewers` and `plans` to
`verdict`, `board` and `shortlist`. `sample` is the first backlog, and `moves` plays a list of moves on
it. `entries` reads what's typed, `standup` has the page's state, and views/ draws it.
views/steady keeps the calendar in place as days are booked.

The page uses Stet's look, icons, avatar, data table, tabs, dialogs, toasts, tooltips, shortcuts and
the combobox's MultiSelect. It leaves these parts:

- **extra/undo** keeps versions in memory. The saved list of moves gives an Undo that outlasts a reload.
- **extra/tree_view** can't draw Chains, where a ticket may have several blockers.
- **extra/zoomable** would shrink Chains to fit. They wrap and scroll at a readable size instead.
- **extra/data_table** draws the backlog, but not the calendar, which is a grid of toggles with
  nothing to sort, filter or select.
