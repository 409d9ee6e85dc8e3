import ./moves

fn as_blocker_of_122(typed: Str) -> Text {
  board = moves.replay([:finish(:mateo)])
  "{read_blocker(typed, board.tickets[21], board) catch mistake { return mistake.text }}"
}

test as_blocker_of_122 {
  "110"                  => "110"
  " #110 "               => "110"
  ""                     => "Type a ticket's number."
  "#"                    => "Type a ticket's number."
  "-110"                 => "Type a ticket's number."
  "110.0"                => "Type a ticket's number."
  "110 111"              => "Type a ticket's number."
  "0"                    => "There's no #0."
  "99999999999999999999" => "There's no #99999999999999999999."
  "102"                  => "#102 is already done."
  "105"                  => "#122 already waits for #105."
}
