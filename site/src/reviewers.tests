// Priya, Kenji and Mateo know checkout, and only Priya and Noor know search.

test "nobody reviews their own work, even when nobody else can" {
  expect suggest(:priya, :search, 3, Calendar {}, []) == :noor
  expect suggest(:priya, :search, 3, Calendar { days_off: [(:noor, 3)] }, []) is none
}

test "only the last day matters to a reviewer" {
  expect suggest(:priya, :search, 3, Calendar { days_off: [(:noor, 2), (:noor, 4)] }, []) == :noor
}

test "whoever has promised the fewest reviews is asked, and a tie goes by the team's order" {
  expect suggest(:amara, :checkout, 3, Calendar {}, []) == :priya
  expect suggest(:amara, :checkout, 3, Calendar {}, [:priya]) == :kenji
  expect suggest(:amara, :checkout, 3, Calendar {}, [:priya, :kenji, :priya]) == :mateo
}
