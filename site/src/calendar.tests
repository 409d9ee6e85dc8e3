test "the day after Friday is Monday" {
  expect date_text(0) == "Mon 1 Mar"
  expect date_text(4) == "Fri 5 Mar"
  expect date_text(5) == "Mon 8 Mar"
  expect date_text(23) == "Thu 1 Apr"
}

test "a day off is one person's, and a second toggle takes it back" {
  var calendar = Calendar {}
  calendar.toggle(:noor, 3)
  expect not calendar.is_in(:noor, 3)
  expect calendar.is_in(:noor, 4) and calendar.is_in(:priya, 3)
  calendar.toggle(:noor, 3)
  expect calendar.is_in(:noor, 3)
}

test "the first day off is the earliest, in whatever order they were booked" {
  calendar = Calendar { days_off: [(:noor, 6), (:noor, 3)] }
  expect calendar.first_day_off(:noor, 0, 9) == 3
  expect calendar.first_day_off(:noor, 0, 3) == 3
  expect calendar.first_day_off(:noor, 0, 2) is none
}

test "work stops for days off" {
  calendar = Calendar { days_off: [(:noor, 2), (:noor, 3)] }
  expect calendar.last_day_of(:noor, 1, 1) == 1
  expect calendar.last_day_of(:noor, 1, 2) == 4
  expect calendar.last_day_of(:noor, 2, 1) == 4
  expect calendar.last_day_of(:priya, 1, 3) == 3
}
