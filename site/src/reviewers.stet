// Who should review a piece of work.
import ./calendar { Calendar, Day }
import ./team { Area, Person, knows }

pub fn can_review(
  reviewer: Person,
  author: Person,
  area: Area,
  day: Day,
  calendar: Calendar,
) -> Bool {
  claim result == (reviewer != author and calendar.is_in(reviewer, day) and knows(reviewer, area))

  reviewer != author and knows(reviewer, area) and calendar.is_in(reviewer, day)
}

// `promised` has a name for each review that's already been promised, so that they're shared out.
pub fn suggest(
  author: Person,
  area: Area,
  last_day: Day,
  calendar: Calendar,
  promised: [Person],
) -> Person? {
  claim if result is some(reviewer) { can_review(reviewer, author, area, last_day, calendar) }
  claim every other: Person {
    if can_review(other, author, area, last_day, calendar) {
      result is some(reviewer) and reviews_by(reviewer, promised) <= reviews_by(other, promised)
    }
  }

  able = Person.all.filter(person => can_review(person, author, area, last_day, calendar))
  able.min_by(person => reviews_by(person, promised))
}

fn reviews_by(reviewer: Person, promised: [Person]) -> Int {
  promised.count(person => person == reviewer)
}
