# What to Pick Up Next

This page is for the moment at a standup when someone needs a new ticket. It narrows a made-up backlog of
40 tickets to those that one person could start today, and ranks them by the waiting work that they would
release. It leaves out any ticket that's blocked, that changes code which a colleague is in, or that can't
be done and reviewed before someone's day off. It runs in the browser, with no server.

## Try it

Run this in the project's folder, and open http://127.0.0.1:8080. It needs Stet, and Node 22.15 or later.
Stet's pages are experimental, and this one has only been tried in Chromium.

    stet run --watch

The page opens on Tuesday 2 March, when Priya is free. If you've used it before, click "Start over" first.

1. Click Kenji's name. His shortlist is #105, #109, #106, #107, #110, #108, #116, #117 and #119.
2. Click Priya's name. Her list starts with #105 too, since it releases 7 days of waiting work. Click its
   Claim button. The page says "Priya claimed #105. That takes #117 off the others' lists too."
3. Click Kenji's name again. He has lost #105, and also #117, which changes the same module. His list now
   starts with #109.

From there you can finish a ticket early or put it back, click a day in the calendar to book someone off, add
a ticket, or go on to the next standup. Click any ticket to see why it stands where it does, to change its
estimate or blockers, or to hand it to a colleague. The Chains screen draws what's waiting for what, with any
unlinked tickets under "On their own", and Backlog is a table of everything. What you do is saved in the
browser, and can be undone. Press `?` for the keys.

## The rules

These add to the brief in SPEC.md. They use a few words in a fixed way.

- The **board** is where the team stands: the date, the backlog, who is on what and who is off when.
- A **move** is one change to the board, such as a claim, a day off, a handover or a change to the backlog.
- A ticket's **holder** is the person who is on it. The ticket, its last day and its reviewer are their **job**.
- The **drawer** is the panel that opens when you click a ticket.
- The **news** is the short message that appears in a corner after each move, to say what it did.
- A **stale tab** is a browser tab that has missed moves that another tab saved.

### Shortlists

- A parent is an epic, which has blockers but no parent or work of its own.
- Two tickets overlap if any module is changed by both. A person's own current ticket doesn't count.
- A ticket isn't offered to someone who has a day off before it would end. Today counts as its first
  day, and weekends don't count.
- Waiting work is the estimated days of the tickets that are released directly. A tie goes to the shorter
  ticket, and then to the lower number.
- A ticket's area is that of the first module that it lists, even if its other modules lie elsewhere. That
  alone decides who can review it and whether it's familiar, so a reviewer may not know all of the code.
  What people know never changes.
- The switch between familiar and unfamiliar areas filters a shortlist, and keeps its order.

### Work and days off

- Everyone has one ticket at most. Someone who's busy still has a shortlist, which assumes a start today
  and says so. They have to finish or put back their ticket to claim from it.
- The calendar is made up. It starts on Tuesday 2 March, and moves only at "Next standup", which finishes
  the work that was due and had a reviewer.
- Work stops for its holder's days off, so booking or canceling one can move its last day.
- "Finished early" needs the holder to be in today, and someone else who knows the area. That needn't be
  the promised reviewer, and the planned last day doesn't matter. Otherwise the button is disabled and says
  why, naming the holder's day off first, but "Put it back" still works. Booking the day off afterwards
  doesn't reopen the ticket.

### Reviews

- A ticket has one reviewer, who isn't its holder, knows its area and is in on its last day.
- Of those people, one who knows every area that the ticket changes comes first. After that it's whoever
  has promised the fewest reviews, and then whoever comes first in the row of names.
- A reviewer keeps a promise for as long as they can do the review, even if someone better becomes
  available. A day off, an estimate or a handover may change that, and the review is then passed on in the
  order above, perhaps to an earlier holder. Only the promises that still stand are counted, and several
  reviews are given out in the order of their holders' names in the row.
- If nobody can review a ticket, it waits with one day of work left, and its code stays in use. It also
  waits out its holder's days off, since they have to answer the comments.
- The news names each review that a day off, an estimate or a handover has moved, in the tickets' order.

### Handing a ticket over

- Any colleague who's free and in today can take over, whether or not they know the area. The holder
  needn't be in. The drawer lists the others too, as "Off today", or else by the ticket that they're on.
- The colleague does the days that are left, starting today, and the old holder is free at once. The
  estimate and the promised review go with the ticket. Nothing is finished, and no other job changes.
- No question is asked. The drawer stays open, and the chosen person doesn't change.

### Changing the backlog

- No ticket ever waits for itself, nobody is on a blocked ticket, and a finished ticket never changes.
- A new ticket has a title of 1 to 80 characters once trimmed, an estimate of 1 to 20 whole days, one to
  three different modules and perhaps an epic. It takes the next free number, and its title, modules and
  epic are then fixed. A character is a Unicode code point, so a flag counts as two.
- While the form's Modules field holds text that hasn't been chosen, other than spaces, the ticket isn't
  added. The form stays open with all that was typed, and says why.
- The backlog holds 100 tickets, counting finished ones. "New ticket" is then disabled and says why, and so
  does "Add ticket" in a form that was already open.
- A blocker is typed as 105 or #105. It's refused if it isn't a number, isn't a ticket, is done, is already
  the ticket's or its epic's, or would make a loop. The first of those is the reason given, and a loop is
  shown by a shortest way round.
- Blocking claimed work puts it back in the same move, after a yes. Removing the blocker doesn't restore
  the claim.
- Only a ticket's own unfinished blockers can be removed. An epic's never change.
- An estimate moves a day at a time, within 1 to 20. Claimed work gains or loses the same day, and keeps at
  least one. A ticket that's put back keeps its estimate.

### Saving

- The browser saves a list of the moves. Undo takes off the latest, which frees a new ticket's number.
  Start over asks first, and then erases every tab's moves and restores the sample.
- A saved move that the rules refuse is left out, and a save that can't be read is set aside. The page says
  so in either case.
- A stale tab's move is saved after those that it missed, if it's still allowed and still means the same.
  Otherwise the tab gets a warning, and nothing is saved. A move no longer means the same in these cases:
  - The ticket that it meant has been undone, and another has taken its number.
  - A claim's ticket has been changed, or would get another last day or reviewer than its card showed.
  - A finish or "Put it back" would apply to a different ticket. A changed estimate doesn't matter.
  - A day off has already been booked or canceled.
  - "Next standup" would skip a standup or finish different work, or the due work has changed hands.
  - An estimate or a blocker is being changed, but the ticket's estimate, blockers or holder aren't as
    shown. That includes a change made while the page was waiting for a yes, but not a blocker that has
    only been finished.
  - A handover's ticket has another holder or estimate, or would end on another day than the drawer showed.
- A stale tab's Undo always gets the warning.

### The screen

- Booking or canceling a day leaves every cell of the calendar where it was. The page scrolls to make up for
  whatever grows or shrinks. Where it can't, it leaves some room, until the next move, person, screen or width.
- Where the calendar is beside the shortlist, the news is at the bottom left, clear of the calendar and the
  Claim buttons. In a narrower window it's at the bottom right, but goes to the top when a day is clicked in
  the lower half of the screen.
- In high contrast, whatever is chosen takes the theme's highlight colors, and so does a day off.
- No title makes the page wider than the screen. Chains cuts it short, and elsewhere it wraps.
- A shortcut's key acts once, even if it's held down.

## Known limits

- The drawer doesn't say who would review a ticket until it has been handed over.
- Days off can be booked only within the ten days shown, though work may end later.
- A click outside "New ticket" cancels it.
- Each click on "Next standup" or Undo counts, even in a double click.
- The news may briefly cover part of a card, or the last rows of Backlog.
- Where the calendar is below the shortlist, the news may cover a row other than the one just clicked.
- Stet's own notice of a failed save may cover a Claim button.
- In high contrast, the calendar's sketch of a pick, which shows the days that it would take, looks like
  claimed work.
- A browser that's killed may lose its last minute of moves.
- The page can't restore a save that it has set aside.
- Two tabs that save within a few milliseconds of each other may lose a move with no warning, since the
  browser has no lock on its storage. A busy tab widens that gap. The board's rules still hold, and no test
  has this race.
- A tab that's still running an older page can't read a save with a newer kind of move, such as a handover.
  It says so, and says that its own moves can't be saved. Reload such a tab first.
- A finish that's left out of an old save changes the moves after it. Its holder is still on that ticket, so
  their next claim may be left out too. A saved finish or "put back" names only the person, so their next
  one then applies to the ticket that they're still on, if the rules allow that.

## What's proved

The proofs are about the functions that the page calls to apply its rules. They hold for this team, with any
days off, and with any backlog whose tickets have different numbers and wait only for each other, with no
loop. The sample is proved to be such a backlog, and every move to keep it so.

### Shortlists

- A ticket is never called ready while it or its parent has an unfinished blocker.
- A ticket is credited with releasing another just when it's the last blocker, so no two share the credit.
- A shortlist has every ticket that's unfinished, unclaimed, unblocked, clear of colleagues' code, done before
  the person's next day off, reviewable and allowed by the switch. It has each just once, in the order that the
  rules give, and has no others.
- The reason that's found for a ticket not being ready is true, as is whatever it names.

### Reviews

- A suggested or promised reviewer isn't the ticket's holder, knows the area and is in on the last day.
  Claimed work lacks a reviewer only if there's nobody like that.
- Reviewers are chosen, kept and passed on as the rules under "Reviews" say. Only the last tie-break, by the
  row of names, is left to the tests.

### Moves

- No two people ever hold the same ticket or module, and nobody holds a blocked ticket.
- No ticket is finished twice, while it's blocked, or on a day when its holder or everyone else who knows its
  area is off. No move makes it unfinished again, though Undo and Start over can.
- No ticket ever waits for itself, whether directly, through others or through an epic. No move loses a
  ticket, changes its title, modules or epic, or changes a finished one at all.
- Each move succeeds just when the rules allow it, and one that's refused changes nothing. The reason that's
  found for refusing a finish, a handover or a blocker's number is the first that applies.
- A claim gets the shortlist's last day and reviewer, and no colleague is then offered that ticket or its code.
  Finishing early finishes just that person's ticket, and putting back finishes none. None of the three changes
  a colleague's job, the backlog, the date or the days off.
- A day off changes just that day for that person. Everyone keeps their ticket, with as many days left on it.
- A new standup finishes just the work that was due and had a reviewer. Other work keeps its last day, or if it
  was waiting for a review, moves to its holder's next day in.
- A handover gives the colleague the same ticket with just as many days left, ending on the day that was
  offered. The old holder is free, and nothing else changes but perhaps that ticket's reviewer.
- A change to the backlog changes just its own ticket, as was asked. That ticket's holder gains or loses the
  day of a new estimate, or is freed by a new blocker, and no other job changes.

### Saving

These are about one tab saving at a time.

- A move is added to the saved list only if the newest board allows it. A tab that's up to date can add any
  move that's allowed.
- A stale tab's move is refused in the cases that the rules list, but two of those are only tested: a number
  that belongs to another ticket, and due work that has changed hands.
- Undo takes just the latest move off the list. It works just when there is one, and the tab isn't stale.
- Start over happens only after a yes in a dialog. Only it, a move and Undo write to the storage. These two
  proofs rely on Stet's model of a page, which is experimental.

### Where the proofs stop

- They cover calls that return, and don't rule out a panic.
- They don't say what's drawn, or which person, ticket or board a view passes in.
- They take as given each sample ticket's area, modules and blockers, and who knows which area.
- `Board.pick_up` requires a ticket from its own backlog, and `Board.add_ticket` an epic whose blockers are in
  it. Those are checked at run time wherever they aren't proved.

## What's only tested

- Random standups are compared with a slow model in site/src/model.tests, down to each job's last day and
  reviewer. That checks that each saved move calls the right rule, and that a refused one is skipped and counted.
- Page tests check that each button makes the right move, and read back all that's drawn, including the
  wording of reasons, dates and news. They compare it with the model, or with answers worked out by hand.
- They check how typed text is read, that a new ticket has every module that its form showed, and that the page
  asks before it puts back claimed work.
- They check that each move and Undo is tried on the newest save, that a refused one gets the warning, and
  that a stale tab's move goes through if it still means the same. They also try storage that's full or damaged.
- They check the rules under "The screen", in windows from 360 to 1,920 px wide, along with double clicks and
  reaching the tooltips by keyboard. test/high_contrast.mjs measures the pixels in Chromium's two emulated
  high-contrast themes. That a scroll bar can't shift the calendar was only tried by hand.
- Other tests check which reason is given when several keep a ticket from being ready, that a loop which is
  shown is a shortest one, each sample ticket's area, and that the sample can be finished.
- Chains is tested with 100 tickets, however many paths run through them. Measured by hand, it opened in under
  0.1 s with every ticket linked to every other. That takes about 4,900 moves, after which a move took 0.25 s.

## The code

    stet test --scripts  # runs the tests, some of which need Chromium
    stet prove           # proves the claims
    stet release         # writes the site to site/dist

In site/src, the rules build up from `backlog`, `loops`, `calendar`, `reviewers` and `plans` to `verdict`,
`board` and `shortlist`. board.stet says what's true of every board, and board/ has its moves. `sample` is the
first backlog, `moves` plays a list of moves on it, and `stale_tabs` decides what a tab may add to that list.
`entries` reads what's typed, `standup` has the page's state, and views/ draws it.

The spec functions and the slow model repeat the rules on purpose, so keep them apart from the code that they
check. The tests share helpers.tests for boards, saves.tests for the storage, and views/reading.tests and
views/acting.tests for the page.

The page uses Stet's look, icons, avatar, data table, tabs, dialogs, toasts, tooltips, shortcuts and the
combobox's MultiSelect. It leaves these parts:

- extra/undo keeps versions in memory, while the saved list of moves gives an Undo that outlasts a reload.
- extra/tree_view can't draw Chains, where a ticket may have several blockers.
- extra/zoomable would shrink Chains to fit. They wrap and scroll at a readable size instead.
- extra/data_table draws the backlog, but not the calendar, which is a grid of toggles with nothing to sort,
  filter or select.
