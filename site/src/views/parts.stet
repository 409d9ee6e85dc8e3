// Small pieces that several views share.
import avatar { Avatar }
import ../standing { Standing }
import ../team { Person }

// A person's initials on their own color. Their name is always beside it, or in a label.
pub view Face(person: Person) {
  <Avatar
    name="{person.first_name} {person.last_name}"
    class="face person-{person.name}"
    aria-hidden="true"
  />
}

pub view StandingBadge(standing: Standing) {
  <span class="badge standing is-{standing.name}">{standing.label}</span>
}
