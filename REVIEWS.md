# Reviews

## 9 January 2027, at 78368b5

One bug, in the form for a new ticket. I found none in the shortlists, the moves or the handovers.

### Bug: "New ticket" drops a module that's been typed, and adds the ticket without it

**Input.** On a fresh page, click "New ticket". Give the title "Retry a declined card" and an estimate
of 1. In Modules, type `cart` and press Enter. Then do either of these:

- Type `gateway`, so that the field shows both, and click "Add ticket".
- Type `gatway`, and press Enter as for the first. `gateway, ledger` does the same.

**The right answer.** The ticket gets payments/gateway too, or the form stays open and says what's
wrong. The owner's ticket for the form (9421c5d) says "A mistake is explained beside its field, and
keeps what was typed." With both modules, #141 is "Code in use" for Priya, since Mateo is in
payments/gateway.

**What it did.** It closed the form and saved #141 with checkout/cart alone, even while the form was
showing "No module has that name." The news is just "#141 has been added to the backlog." #141 is
Ready, and Priya can claim it while Mateo is on #102. Only the drawer's "Changes" line shows the loss.
Modules can't be changed afterwards, so mending it means undoing back to that move and typing it again.

### For the owner to decide

README.md names each of these gaps. I tried them, and each could hurt a user.

- **A handover can leave work with no reviewer, and the drawer doesn't warn of it.** #104 offers Amara
  "Would end on Fri 5 Mar." Only the news after the click says "Nobody can review #104, so it will
  wait." Kenji's promise for Thu 4 is gone.
- **A handover can have someone review their own work.** Book Amara off on Thu 4 and Fri 5, and go on
  to Friday. Mateo has done all four days of #102, and it's waiting for a review. Hand it to Priya, and
  the news is "… it ends on Fri 5 Mar. Mateo now reviews #102."
- **Two tabs that save at the same instant lose a move.** That happened 10 times in 10, with no
  warning, and both tabs announced their move. It took scripted clicks.
- **A finish that's left out of an old save can put back the wrong ticket.** Save Next standup, Mateo
  finishes, Mateo claims #116, Mateo puts it back. The page says that 2 moves are left out, but not
  that the last one put back #102.
- **A save that can't be read can't be got back from the page.** The next move copies it to the
  storage key "standup.unread", and the warning then goes.

The limit about a tab that's running an older page was milder than README.md said. A tab of a6a94a8
that met a saved handover left the save alone. It made its own move on the screen only, and said
"Your changes couldn't be saved on this device."

### What I tried

All of it was on the built page, in Chromium.

- 1,760 random saved moves of every kind, some of them illegal, against a model that I wrote in Python.
  The shortlists, credit, reviewers, bins and calendar agreed after every move, and Chains at every tenth.
- Handovers to the reviewer, across days off, of work that's waiting, from stale tabs, and while another
  tab was asking about a blocker.
- Double clicks, double taps, a held Enter, and the shortcuts behind each dialog.
- Titles with markup, emoji, right-to-left and broken text, and the edges of estimates and blockers.
- 100 tickets with 340 added blockers, a phone's width, and time zones far to the east and west.
- Full storage, a save cut short, and yes, no and Escape to Start over.
