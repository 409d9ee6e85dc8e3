// Small pieces that several views share.
import avatar { Avatar }
import ../team { Person }

// A person's initials on their own color. Their name is always beside it, or in a label.
pub view Face(person: Person) {
  <Avatar
    name="{person.first_name} {person.last_name}"
    class="face person-{person.name}"
    aria-hidden="true"
  />
}

// Joins words as a sentence would, as in "one, two and three".
pub fn listed(words: [Text]) -> Text {
  if words.size <= 1 { return words.join("") }
  "{words[..words.size - 1].join(", ")} and {words[words.size - 1]}"
}

pub fn days_text(days: Int) -> Text { days.with_noun("day", "days") }
