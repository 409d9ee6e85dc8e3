// Small pieces that several views share.
import avatar { Avatar }
import browser
import ../standing { Standing }
import ../team { Person }

// A person's initials on their own color. Their name is always beside it, or in a label.
pub view Face(person: Person) {
  <Avatar
    name="{person.first_name} {person.last_name}"
    class="face person-{person.name}"
    aria-hidden="true"
  />
}

pub view StandingBadge(standing: Standing) {
  <span class="badge standing is-{standing.name}">{standing.label}</span>
}

// How far down the window an element is, in pixels.
pub fn top_of(id: Str) -> F64 {
  element = document.get_element_by_id(id) else panic("only what's drawn is measured")
  element.get_bounding_client_rect().top
}
