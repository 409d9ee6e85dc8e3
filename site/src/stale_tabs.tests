// One tab saw #141, which another has since undone and replaced.
test "a move that meant one ticket isn't made on another that has taken its number" {
  (setup, move): (List<Move>, Move) = each(
    ([], :pick_up(:priya, 141)),
    ([], :resize(141, :day_more)),
    ([], :add_blocker(141, 105)),
    ([], :add_blocker(105, 141)),
    ([:add_blocker(105, 141)], :remove_blocker(105, 141)),
    ([:pick_up(:priya, 141)], :finish(:priya)),
    ([:pick_up(:priya, 141)], :put_back(:priya)),
    ([:pick_up(:priya, 141)], :end_day),
    ([:pick_up(:priya, 141)], :hand_over(141, :kenji)),
  )
  var seen: List<Move> = [Move.add_ticket("One", 1, [:cart], none)] + setup
  var replaced: List<Move> = [Move.add_ticket("Another", 1, [:cart], none)] + setup
  shown = replay(seen)
  expect record(edit replaced, move, shown) fails :out_of_date
  expect record(edit seen, move, shown) succeeds
}
