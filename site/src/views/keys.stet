// The keyboard's shortcuts. One list feeds both the keys and the help.
import widgets/shortcuts { Command }
import ../standup
import ../team { Person }

pub type Shortcut = select(person: Person) | next_standup | undo | help

pub const commands: List<Command<Shortcut>> = Person.all.map(person => command_for(person)) + [
  Command { id: Shortcut.next_standup, label: "Next standup", keys: "n" },
  Command { id: Shortcut.undo, label: "Undo", keys: "mod+z" },
  Command { id: Shortcut.help, label: "How it works", keys: "?" },
]

fn command_for(person: Person) -> Command<Shortcut> {
  Command {
    id: Shortcut.select(person),
    label: "Choose {person.first_name}",
    keys: "{Int(person) + 1}",
  }
}

pub fn run(shortcut: Shortcut) {
  match shortcut {
    :select(person) => standup.select(person)
    :next_standup => standup.play(:end_day)
    :undo => standup.undo()
    :help => standup.show_help(true)
  }
}
