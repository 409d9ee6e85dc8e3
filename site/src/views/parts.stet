// Small pieces that several views share.
import avatar { Avatar }
import ../team { Person }

// A person's initials on their own color. Their name is always beside it, or in a label.
pub view Face(person: Person) {
  <Avatar
    name="{person.first_name} {person.last_name}"
    class="face person-{person.name}"
    aria-hidden="true"
  />
}
