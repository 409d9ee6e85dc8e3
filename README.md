# What to Pick Up Next

A page for the moment at a standup when someone needs a new ticket. It narrows a made-up backlog of
40 tickets to those that one person could start today, and ranks them by the waiting work that they
would release. It runs in the browser, with no server.

- **Choose a name.** Every unclaimed ticket slides into a bin: blocked, code in use, days off or
  ready. Click any ticket to see why, and who else could take it.
- **Claim a ticket,** and everyone's shortlist changes. Each name shows what it gained or lost.
- **Switch** between familiar and unfamiliar areas, or **click a day** to book someone off.
- **Finish early,** put a ticket back, or go on to the **next standup.**
- **Chains** draws what's waiting for what, and **Backlog** is a table of everything.

Moves are saved in the browser, and can be undone. Press `?` for the keys.

    stet run --watch    # serves it at http://127.0.0.1:8080, and needs Node 22.15 or later
    stet test           # some of the tests need Chromium
    stet prove
    stet release        # writes the site to site/dist

It's written in Stet, whose pages are experimental. This one has only been tried in Chromium.

## Where the brief is silent

These were my readings, and the owner may want others.

- **"Before anyone leaves" includes the author.** A ticket isn't offered to someone who has a day
  off before it would end. Today counts as its first day, and weekends don't count.
- **A ticket has one area, which is that of the first module that it lists.** That alone decides who
  can review it and which side of the switch it's on. Seven tickets have modules in two areas. #104
  (delivery/slots, checkout/orders) is Delivery, and #132 (checkout/cart, accounts/profile) is
  Checkout, so a reviewer may not know all of the code. Overlap looks at every module.
- **A reviewer has to know the ticket's area.** Of those who do, the one who has promised the fewest
  reviews is suggested. A tie goes to whoever comes first in the row of names.
- **Waiting work is measured in estimated days,** and only of tickets that are released directly.
  A tie goes to the shorter ticket, and then to the lower number.
- **A parent is an epic.** It has blockers, but no parent or work of its own.
- **Two tickets overlap if they change the same module.** One's own current ticket doesn't count.
- **The switch filters,** and doesn't change the order. What people know never changes.
- **Everyone has one ticket at a time.** Someone who's busy still has a shortlist, worked out as if
  they started today, but has to finish or put back their ticket to claim from it.
- **A day off that's booked later moves the end of claimed work,** or passes its review to someone
  else. If nobody can review it, it waits. "Finished early" is taken to mean that it was reviewed.
- **The calendar is made up too.** It starts on Tuesday 2 March, and moves only at "Next standup".

## What's proved

These hold for any backlog and any days off, with this team.

- A ticket is never called ready while it or its parent has an unfinished blocker.
- A ticket is credited with releasing another just when that one is blocked now, and wouldn't be if
  this one were finished. No two tickets get credit for the same one.
- A suggested reviewer is someone else, who knows the area and is in on the day the work should end.
- A shortlist has every ticket that's unfinished, unclaimed, unblocked, clear of colleagues' code,
  done before the person's next day off, reviewable and allowed by the switch. It has no others, and
  those that release the most days come first.
- A claim succeeds just when the person is free and the ticket passes those tests, apart from the
  switch. No colleague is then offered that ticket, or any that shares its code.
- Whatever moves are made, no two people hold the same ticket or module, and nobody holds a blocked
  ticket. Claimed work has a reviewer who meets the rule above, unless nobody does.

## What's only tested

- How far a day off moves claimed work, which work a new standup finishes, the order of ties, and
  the count of the reviews that each person has promised. Random standups are also compared with a
  slow model, in site/src/model.tests.
- Which reason is given for leaving a ticket out, the dates, and the news of what a move changed.
- That the sample backlog has no cycles and can be finished.
- Saving, Undo, and all that's drawn. Page tests compare the lists, figures, calendar and chains with
  answers that were worked out by hand.

The browser has no lock on its storage, so if two tabs make a move within a few milliseconds, one of
the moves may be lost. The rules still hold, since the board is rebuilt from the saved moves.

## The code

In site/src, the rules build up from `backlog`, `calendar` and `reviewers` to `verdict`, `board` and
`shortlist`. `sample` is the backlog, and `moves` plays a list of moves on it. `standup` has the
page's state, and views/ draws it.

The page uses Stet's look, icons, avatar, data table, tabs, dialogs, toasts, tooltips and shortcuts.
It leaves these parts:

- **extra/undo** keeps versions in memory. The saved list of moves gives an Undo that outlasts a reload.
- **extra/tree_view** can't draw Chains, where a ticket may have several blockers.
- **extra/zoomable** would shrink Chains to fit. They wrap and scroll at a readable size instead.
- **extra/data_table** draws the backlog, but not the calendar, which is a grid of toggles with
  nothing to sort, filter or select.
