// The backlog of Larder, a made-up shop that delivers groceries.
import ./backlog { Epic, Estimate, Ticket, TicketId }
import ./calendar { Calendar }
import ./team { Module }

const boxes = Epic { title: "Weekly boxes", blockers: [105] }
const vans = Epic { title: "Where's my van?", blockers: [107] }
const gifts = Epic { title: "Gift cards", blockers: [102, 108] }

// A saved move names its epic, so that it can't make one up.
pub table EpicName | epic: Epic {
  weekly_boxes     | boxes
  van_tracking     | vans
  gift_cards       | gifts
}

pub const tickets: List<Ticket> = [
  ticket(101, "Keep all prices in one table", 3, [:cart]),
  ticket(102, "Upgrade the card gateway", 4, [:gateway]),
  ticket(103, "Rebuild the search index nightly", 3, [:index]),
  ticket(104, "Hold a slot during checkout", 4, [:slots, :orders]),
  ticket(105, "Retry background jobs that fail", 2, [:jobs]),
  ticket(106, "Price loose produce by weight", 3, [:cart], after: [101]),
  ticket(107, "Collect the vans' positions", 2, [:tracking]),
  ticket(108, "Record partial refunds", 2, [:ledger, :refunds]),
  ticket(109, "Tag products with allergens", 3, [:filters]),
  ticket(110, "Check postcodes as they're typed", 1, [:addresses]),
  ticket(111, "Sign in with a passkey", 5, [:login, :profile]),
  ticket(112, "Stop charging twice on a slow line", 2, [:gateway, :ledger]),
  ticket(113, "Forgive typos in search", 2, [:index, :ranking]),
  ticket(114, "Show the cheaper slots first", 1, [:slots]),
  ticket(115, "Leave a note for the driver", 1, [:orders, :routes]),
  ticket(116, "Drop coupons once they expire", 1, [:coupons, :cart]),
  ticket(117, "Send receipts from the job queue", 1, [:mailer, :jobs]),
  ticket(118, "Roll back a deploy in one step", 4, [:deploy]),
  ticket(119, "Put past purchases first", 2, [:ranking]),
  ticket(120, "Choose a weekly box", 3, [:cart, :orders], parent: boxes),
  ticket(121, "Skip a week", 2, [:profile, :jobs], parent: boxes),
  ticket(122, "Charge for boxes each Monday", 3, [:gateway, :jobs], after: [102], parent: boxes),
  ticket(123, "Remind people of a full cart", 2, [:mailer], after: [105]),
  ticket(124, "Show the price per kilo", 2, [:filters], after: [106]),
  ticket(125, "Offer a swap for what's sold out", 3, [:cart], after: [106]),
  ticket(126, "Refund a short weight", 3, [:refunds], after: [106, 108]),
  ticket(127, "Show the van on a map", 3, [:tracking], parent: vans),
  ticket(128, "Text when the van is near", 2, [:tracking, :mailer], after: [127], parent: vans),
  ticket(129, "Route around a closed road", 4, [:routes], after: [110], parent: vans),
  ticket(130, "Refund bruised fruit from a photo", 2, [:refunds], after: [108]),
  ticket(131, "Filter by diet", 2, [:filters], after: [109]),
  ticket(132, "Warn of allergens in the cart", 4, [:cart, :profile], after: [109]),
  ticket(133, "Save more than one address", 2, [:addresses], after: [110]),
  ticket(134, "Retire the security questions", 1, [:login], after: [111]),
  ticket(135, "Reconcile with the bank nightly", 2, [:ledger, :jobs], after: [112]),
  ticket(136, "Suggest products while typing", 2, [:ranking], after: [103, 113]),
  ticket(137, "Release to one town first", 3, [:deploy], after: [118]),
  ticket(138, "Sell gift cards", 3, [:gateway, :ledger], parent: gifts),
  ticket(139, "Spend a gift card at checkout", 2, [:coupons, :orders], after: [138], parent: gifts),
  ticket(140, "Keep the same slot every week", 2, [:slots], after: [104, 120], parent: boxes),
]

// Day 0 is Monday 1 March, and day 5 is Monday 8 March.
pub const days_off = Calendar {
  days_off: [
    (:priya, 5), (:priya, 6),
    (:kenji, 4), (:kenji, 5), (:kenji, 14),
    (:amara, 2), (:amara, 9), (:amara, 10),
    (:mateo, 7), (:mateo, 8), (:mateo, 17),
    (:noor, 3), (:noor, 4), (:noor, 5), (:noor, 6),
    (:jonas, 4), (:jonas, 12), (:jonas, 13),
  ],
}

// A ticket belongs to the area of the first module that it touches.
fn ticket(
  id: TicketId,
  title: Str,
  days: Estimate,
  touches: List<Module>,
  after: List<TicketId> = [],
  parent: Epic? = none,
) -> Ticket {
  Ticket { id, title, days, area: touches[0].area, touches, blockers: after, parent }
}
