// Phrases that several parts of the page share.
import ./backlog { TicketId }

// Joins words as a sentence would.
pub fn listed(words: [Text]) -> Text {
  if words.size <= 1 { return words.join("") }
  "{words[..words.size - 1].join(", ")} and {words[words.size - 1]}"
}

pub fn numbers(ids: [TicketId]) -> Text { listed(ids.map(id => "#{id}")) }

pub fn days_text(days: Int) -> Text { days.with_noun("day", "days") }

expect numbers([]) == "" and numbers([7]) == "#7"
expect numbers([7, 8, 9]) == "#7, #8 and #9"
