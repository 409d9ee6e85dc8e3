// Priya, Kenji and Mateo know checkout, and only Priya and Noor know search.
import ./helpers { ticket }

test "nobody reviews their own work, even when nobody else can" {
  expect suggest(:priya, ticket(1, :index), 3, Calendar {}, []) == :noor
  expect suggest(:priya, ticket(1, :index), 3, Calendar { days_off: [(:noor, 3)] }, []) is none
}

test "only the last day matters to a reviewer" {
  expect suggest(:priya, ticket(1, :index), 3, Calendar { days_off: [(:noor, 2), (:noor, 4)] }, [])
    == :noor
}

test "whoever has promised the fewest reviews is asked, and a tie goes by the team's order" {
  expect suggest(:amara, ticket(1, :cart), 3, Calendar {}, []) == :priya
  expect suggest(:amara, ticket(1, :cart), 3, Calendar {}, [:priya]) == :kenji
  expect suggest(:amara, ticket(1, :cart), 3, Calendar {}, [:priya, :kenji, :priya]) == :mateo
}

// Kenji alone knows both checkout and delivery, and Jonas knows delivery but not checkout.
test "whoever knows all of a ticket's code is asked first, however busy they are" {
  both = Ticket { ..ticket(1, :orders), touches: [:orders, :routes] }
  expect suggest(:amara, both, 3, Calendar {}, [:kenji, :kenji, :kenji]) == :kenji
  expect suggest(:kenji, both, 3, Calendar {}, [:priya]) == :mateo
  expect suggest(:amara, both, 3, Calendar { days_off: [(:kenji, 3)] }, [:priya, :mateo]) == :priya
}

test "if nobody knows all of a ticket's code, the fewest promised reviews decide" {
  both = Ticket { ..ticket(1, :cart), touches: [:cart, :profile] }
  expect suggest(:jonas, both, 3, Calendar {}, [:priya]) == :kenji
}
