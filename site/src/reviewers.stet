// Who should review a piece of work.
import ./backlog { Ticket }
import ./calendar { Calendar, Day }
import ./team { Area, Person, knows }

pub fn can_review(
  reviewer: Person,
  holder: Person,
  area: Area,
  day: Day,
  calendar: Calendar,
) -> Bool {
  claim result == (reviewer != holder and calendar.is_in(reviewer, day) and knows(reviewer, area))

  reviewer != holder and knows(reviewer, area) and calendar.is_in(reviewer, day)
}

// The person knows every area that the ticket changes. Only claims use this.
pub spec fn knows_all_of(person: Person, ticket: Ticket) -> Bool {
  every module in ticket.touches { knows(person, module.area) }
}

// Knowing all of the ticket's code counts for more than any number of promised reviews.
pub spec fn ranks_as_high(
  ticket: Ticket,
  one: Person,
  owed_by_one: Int,
  other: Person,
  owed_by_other: Int,
) -> Bool {
  if knows_all_of(one, ticket) == knows_all_of(other, ticket) {
    owed_by_one <= owed_by_other
  } else {
    knows_all_of(one, ticket)
  }
}

// `promised` has a name for each review that's already been promised, so that they're shared out.
pub fn suggest(
  holder: Person,
  ticket: Ticket,
  last_day: Day,
  calendar: Calendar,
  promised: [Person],
) -> Person? {
  claim if result is some(reviewer) {
    can_review(reviewer, holder, ticket.area, last_day, calendar)
  }

  claim every other: Person {
    if can_review(other, holder, ticket.area, last_day, calendar) {
      result is some(reviewer)
        and ranks_as_high(
          ticket,
          reviewer,
          reviews_by(reviewer, promised),
          other,
          reviews_by(other, promised),
        )
    }
  }

  able = Person.all.filter(person => can_review(person, holder, ticket.area, last_day, calendar))
  able.min_by(person => {
    knows_only_part = ticket.touches.any(module => not knows(person, module.area))
    (knows_only_part, reviews_by(person, promised))
  })
}

fn reviews_by(reviewer: Person, promised: [Person]) -> Int {
  promised.count(person => person == reviewer)
}
