// Working days, and who is off on which of them.
import time
import zone
import ./team { Person }

// Days are numbered from the first Monday. Weekends have no numbers, so Monday is Friday plus one.
pub type Day = Int where it >= 0

pub const days_a_week = 5

// The calendar shows this many days, starting with today, and only those can be booked off.
pub const days_in_view = 2 * days_a_week

// The calendar is as made up as the backlog. Its days pass only when a standup ends.
const first_monday = time.Date { year: 2027, month: 3, day: 1 }

// Writes the day's date by a strftime pattern, which by default gives "Tue 2 Mar".
pub fn date_text(day: Day, pattern: Str = "%a %-d %b") -> Text {
  days_since = day / days_a_week * 7 + day % days_a_week
  date = first_monday.plus_days(days_since) else panic("the standups have gone on past 9999")
  zone.format(pattern, date.start_of_day())
}

pub data Calendar { days_off: List<(Person, Day)> = [] }

// This is `is_in` for claims, whose sums of days have no upper limit.
pub spec fn is_present(calendar: Calendar, person: Person, day: Int) -> Bool {
  calendar.days_off.all(((who, when)) => who != person or when != day)
}

// This is `days_in` for claims.
pub spec fn days_present(calendar: Calendar, person: Person, first: Int, last: Int) -> Int {
  range_list(first, last + 1).count(day => is_present(calendar, person, day))
}

// Each day that someone is in adds to the count, so the count settles on which day work ends.
pub proof fn each_day_in_counts(
  calendar: Calendar,
  person: Person,
  first: Int,
  earlier: Int,
  later: Int,
) {
  claim if earlier < later and first <= later and is_present(calendar, person, later) {
    days_present(calendar, person, first, earlier) < days_present(calendar, person, first, later)
  }
}

pub fn Calendar.is_in(self, person: Person, day: Day) -> Bool {
  claim result == is_present(self, person, day)

  not @days_off.any(((who, when)) => who == person and when == day)
}

pub fn Calendar.toggle(edit self, person: Person, day: Day) {
  claim every who: Person {
    every when: Day {
      (@is_in(who, when) != (old self).is_in(who, when)) == (who == person and when == day)
    }
  }

  if @is_in(person, day) {
    @days_off.push((person, day))
  } else {
    @days_off.retain(day_off => day_off != (person, day))
  }
}

pub fn Calendar.first_day_off(self, person: Person, first: Day, last: Day) -> Day? {
  claim (result is none) == every day in first..=last { is_present(self, person, day) }
  claim if result is some(day_off) {
    first <= day_off <= last
      and not is_present(self, person, day_off)
      and every day in first..day_off { is_present(self, person, day) }
  }

  for day in first..=last {
    if not @is_in(person, day) { return day }
  }

  none
}

// How many of the days from `first` to `last` the person is in for.
pub fn Calendar.days_in(self, person: Person, first: Day, last: Day) -> Int {
  claim result == days_present(self, person, first, last)

  var count = 0
  for day in first..=last {
    if @is_in(person, day) { count += 1 }
  }

  count
}

// The day on which `days` of work will end, if it starts on `first` and stops for days off.
pub fn Calendar.last_day_of(self, person: Person, first: Day, days: Int) -> Day {
  claim result >= first and @is_in(person, result)
  claim days_present(self, person, first, result) == max(1, days)

  var day = first, left = days
  loop {
    invariant days_present(self, person, first, day - 1) + max(1, left) == max(1, days)

    if @is_in(person, day) {
      if left <= 1 { return day }
      left -= 1
    }

    day += 1
  }
}
