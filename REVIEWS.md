# Reviews

## 9 January 2027, at 78368b5

One bug, in the form for a new ticket. I found none in the shortlists, the moves or the handovers.

### Bug: "New ticket" drops a module that's been typed, and adds the ticket without it

**Input.** On a fresh page, click "New ticket". Give the title "Retry a declined card" and an estimate
of 1. In Modules, type `cart` and press Enter. Then do either of these:

- Type `gateway`, so that the field shows both, and click "Add ticket".
- Type `gatway`, and press Enter as for the first. `gateway, ledger` does the same.

**The right answer.** The ticket gets payments/gateway too, or the form stays open and says what's
wrong. The owner's ticket for the form (9421c5d) says "A mistake is explained beside its field, and
keeps what was typed." With both modules, #141 is "Code in use" for Priya, since Mateo is in
payments/gateway.

**What it did.** It closed the form and saved #141 with checkout/cart alone, even while the form was
showing "No module has that name." The news is just "#141 has been added to the backlog." #141 is
Ready, and Priya can claim it while Mateo is on #102. Only the drawer's "Changes" line shows the loss.
Modules can't be changed afterwards, so mending it means undoing back to that move and typing it again.

### For the owner to decide

README.md names each of these gaps. I tried them, and each could hurt a user.

- **A handover can leave work with no reviewer, and the drawer doesn't warn of it.** #104 offers Amara
  "Would end on Fri 5 Mar." Only the news after the click says "Nobody can review #104, so it will
  wait." Kenji's promise for Thu 4 is gone.
- **A handover can have someone review their own work.** Book Amara off on Thu 4 and Fri 5, and go on
  to Friday. Mateo has done all four days of #102, and it's waiting for a review. Hand it to Priya, and
  the news is "… it ends on Fri 5 Mar. Mateo now reviews #102."
- **Two tabs that save at the same instant lose a move.** That happened 10 times in 10, with no
  warning, and both tabs announced their move. It took scripted clicks.
- **A finish that's left out of an old save can put back the wrong ticket.** Save Next standup, Mateo
  finishes, Mateo claims #116, Mateo puts it back. The page says that 2 moves are left out, but not
  that the last one put back #102.
- **A save that can't be read can't be got back from the page.** The next move copies it to the
  storage key "standup.unread", and the warning then goes.

The limit about a tab that's running an older page was milder than README.md said. A tab of a6a94a8
that met a saved handover left the save alone. It made its own move on the screen only, and said
"Your changes couldn't be saved on this device."

### What I tried

All of it was on the built page, in Chromium.

- 1,760 random saved moves of every kind, some of them illegal, against a model that I wrote in Python.
  The shortlists, credit, reviewers, bins and calendar agreed after every move, and Chains at every tenth.
- Handovers to the reviewer, across days off, of work that's waiting, from stale tabs, and while another
  tab was asking about a blocker.
- Double clicks, double taps, a held Enter, and the shortcuts behind each dialog.
- Titles with markup, emoji, right-to-left and broken text, and the edges of estimates and blockers.
- 100 tickets with 340 added blockers, a phone's width, and time zones far to the east and west.
- Full storage, a save cut short, and yes, no and Escape to Start over.

## 9 January 2027, a second review, at 4bf83c8

Three more bugs, all in how the page is laid out. Only the first can put wrong data on the board. I found
none in the rules. The bug above, in "New ticket", is still there.

### Bug: booking a day off moves the calendar, so the next click changes a colleague's day

**Input.** On a fresh page, in a window of 1400 × 900 or 1920 × 950, claim #105 for Priya and click
"Finished early". Do the same for #106, #107 and #108. Choose Mateo, who is ill for two days. Click the
middle of his Tue 2, move the pointer straight to the right by one cell, and click again a second later.

**The right answer.** Mateo is off on Tue 2 and Wed 3, and nobody else's days change. That's how it works
on a fresh page. A grid that's clicked cell by cell has to stay under the pointer.

**What it did.** The first click moved the calendar down by 26 px, which put Amara's row under the pointer.
The second canceled her day off, and saved that. The news was "Amara is in on Wed 3 Mar.", and Mateo was
still in on Wed 3. Undo mends it, if someone notices.

It's common once work is under way. I played 12 standups in which everyone claimed their first pick, and
at each I chose each person and clicked their first two days in that way. In 21 of the 72 tries, the
second click changed a colleague's day.

### Small bug: a long title in Chains makes the page wider than a phone

**Input.** Add "Make the confirmation email say which of the substitutions were accepted by all", of 2 days,
changing platform/mailer. Open Chains on a screen that's 390 px wide.

**The right answer.** The title is cut short or wrapped, as it is among the chains and on the other screens.

**What it did.** Under "On their own", #141 sticks out of its panel and off the screen. The whole page is
then 469 px wide, and slides sideways. In one try, #141's drawer opened with its Close and Claim buttons
half off the screen. The first 65 characters of that title are enough to widen the page.

### Small bug: in high contrast, the chosen person's name can't be read

**Input.** Open the page with forced colors, as in Windows' contrast themes. I used Chromium's emulation.

**The right answer.** The chosen name can be read, as the other five can.

**What it did.** "Priya" and "8 ready" are white on pale pink. In the dark theme her name is black on
nearly black.

### For the owner to decide

README.md names none of these.

- **The news covers the calendar on a laptop, and takes its clicks.** At 1366 × 768, click Jonas's Mon 8 to
  Fri 12, a second apart. Only the first two are booked, since their news then lies over his row. It stays
  for as long as the pointer is on it.
- **Days off can be booked only 10 working days ahead, but a ticket can take 20.** On Wed 10 March, a new
  15-day ticket in checkout/cart has "Kenji reviews on Tue 30 Mar". The calendar ends on Tue 23, so nobody
  can tell the page that Kenji or the author will be away by then.
- **A browser that's killed loses its latest moves, with no warning.** I claimed #105, went on two standups,
  and killed Chromium 2, 12 or 30 seconds later. Each time it came back with the claim alone.
  `stet doc storage` says that up to a minute can be lost. Closing the browser normally lost nothing.
- **A click outside "New ticket" throws away all that's been typed,** even if it was only meant to close
  the list of modules.
- **A double click on "Next standup" goes on two days.** One on Claim, Remove or a handover acts once.
- **Start over says that everything "will be forgotten", but keeps a copy.** The old moves, with any typed
  titles, stay under the storage key "standup.replaced". The page can neither restore nor erase them.

### What I tried

All of it was on the built page, in Chromium, and what isn't listed above was right.

- 455 random moves made through the page's own controls, with Undo among them. After 270 changes I compared
  the screen and the drawer with a fresh load of the same save. Each handover ended on the day offered.
- Backlog's search, sorts and filters, and moves made while it was filtered.
- Where Chains' lines start, end and cross, for 12 backlogs at 8 widths from 320 to 1,920 px.
- The form with an input method, a held Backspace, Ctrl+Z, a repeated or fourth module, and each epic.
- Storage that's blocked, cleared by another tab, or full and then freed. A frozen tab, and the Back button.
- The whole backlog played to its end and then added to, and five years of standups and days off.
- The focus after a button goes away, shortcuts with other modifiers, dark mode and a phone on its side.
