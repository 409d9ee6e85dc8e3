fn after_last(played: List<Move>) -> Text {
  headline(played[played.size - 1], moves.replay(played[..played.size - 1]), moves.replay(played))
}

test "a claim's headline names the tickets that share its code" {
  expect after_last([:pick_up(:priya, 106)])
    == "Priya claimed #106. That takes #116 off the others' lists too."
  expect after_last([:pick_up(:priya, 107)]) == "Priya claimed #107."
}

test "a headline names what was finished, and what that released" {
  expect after_last([:pick_up(:priya, 105), :finish(:priya)])
    == "Priya finished early. #105 is done, which releases #120, #121 and #123."
  expect after_last([:end_day]) == "It's Wednesday."
  expect after_last([:end_day, :end_day]) == "It's Thursday. #103 is done."
}

// Neither had credit for #126, but they end on the same day.
test "two blockers that end together release what waited for both" {
  expect after_last([
    :finish(:mateo), :finish(:jonas), :pick_up(:priya, 106), :end_day, :pick_up(:kenji, 108),
    :end_day, :end_day,
  ]) == "It's Friday. #106 and #108 are done, which releases #124, #125, #126, #130 and #138."
}

test "the other headlines say what was done" {
  expect after_last([:put_back(:noor)]) == "Noor's ticket is back in the backlog."
  expect after_last([:toggle_day_off(:noor, 2)]) == "Noor is off on Wed 3 Mar."
  expect after_last([:toggle_day_off(:noor, 3)]) == "Noor is in on Thu 4 Mar."
}

// Priya comes before Jonas in the row, but his ticket has the lower number.
test "a day off's headline names each review that it moves, in the tickets' order" {
  var played: List<Move> = [:pick_up(:priya, 106), :toggle_day_off(:mateo, 3)]
  expect after_last(played) == "Mateo is off on Thu 4 Mar. Kenji now reviews #106."

  played.push(:toggle_day_off(:kenji, 3))
  expect after_last(played)
    == "Kenji is off on Thu 4 Mar. Nobody can review #104, so it will wait. Nobody can review #106, so it will wait."

  played.push(:toggle_day_off(:kenji, 3))
  expect after_last(played)
    == "Kenji is in on Thu 4 Mar. Kenji now reviews #104. Kenji now reviews #106."
}

test "an estimate's headline gives the last day of work that's claimed" {
  expect after_last([:resize(110, :day_more)]) == "#110 now takes 2 days."
  expect after_last([:resize(103, :day_less)]) == "#103 now takes 2 days, and ends on Tue 2 Mar."
}

test "a blocker's headline says if someone has put the ticket back" {
  expect after_last([:add_blocker(123, 110)]) == "#123 now waits for #110."
  expect after_last([:add_blocker(102, 108)]) == "Mateo put #102 back to wait for #108."
  expect after_last([:remove_blocker(123, 105)]) == "#105 is no longer a blocker of #123."
}

test "a new ticket's headline gives its number" {
  new = Move.add_ticket("Pause a box", 4, [:mailer], none)
  expect after_last([new, new]) == "#142 has been added to the backlog."
}

test "a handover's headline names its review only if that has moved" {
  expect after_last([:hand_over(102, :priya)])
    == "Mateo handed #102 to Priya, and it ends on Thu 4 Mar."

  // Amara was to review it.
  expect after_last([:hand_over(102, :amara)])
    == "Mateo handed #102 to Amara, and it ends on Fri 5 Mar. Mateo now reviews #102."

  // Kenji, who was to review it, is off on Friday, and so is Jonas.
  expect after_last([:hand_over(104, :amara)])
    == "Jonas handed #104 to Amara, and it ends on Fri 5 Mar. Nobody can review #104, so it will wait."
}
