// The button and the form that add a ticket to the backlog.
import icons { Icon }
import unicode
import widgets/combobox { MultiSelect, Option }
import widgets/dialog
import ../backlog { most_tickets }
import ../entries
import ../sample { EpicName }
import ../standup
import ../team { Module }

const why_full = "The backlog is full, at {most_tickets} tickets."

pub view NewTicketButton() {
  live is_full = standup.board.is_full()

  <div class="new-ticket">
    <button
      disabled={@is_full}
      aria-describedby={if @is_full { "why-full" } else { none }}
      on.click={standup.show_form(true)}
    >
      <Icon name={icons.plus}/>"New ticket"
    </button>
    if @is_full { <small id="why-full" class="muted">{why_full}</small> }
  </div>
}

pub view NewTicketForm() {
  var title = ""
  var estimate = ""
  var touches = List<Module>()
  var search = ""
  var epic: EpicName? = none
  var has_tried = false

  // Nothing is called a mistake until the form has been sent.
  live title_mistake = if @has_tried { entries.title_mistake(@title) } else { none }
  live estimate_mistake = if @has_tried { entries.estimate_mistake(@estimate) } else { none }
  live modules_mistake = if @has_tried { entries.modules_mistake(@touches, @search) } else { none }

  fn add() {
    @has_tried = true
    if @title_mistake is not none { return Window.focus("title") }
    days = entries.read_estimate(@estimate) else return Window.focus("estimate")
    if @modules_mistake is not none { return Window.focus("modules") }

    if standup.try_to_play(
      :add_ticket(unicode.trim(@title), days, @touches, @epic),
      standup.board,
    ) {
      standup.show_form(false)
      standup.open(standup.board.newest_id())
    }
  }

  <dialog.Dialog
    aria-labelledby="form-title"
    class="ticket-form"
    on.close={standup.show_form(false)}
  >
    <h2 id="form-title">"Add to the backlog"</h2>
    <form on.submit={add()}>
      <Field id="title" label="Title" mistake={@title_mistake}>
        <input
          id="title"
          aria-labelledby="title-label"
          autofocus
          autocomplete="off"
          value={edit @title}
          aria-invalid={@title_mistake is not none}
          aria-describedby="title-note"
        />
      </Field>
      <Field id="estimate" label="Estimate in days" mistake={@estimate_mistake}>
        <input
          id="estimate"
          aria-labelledby="estimate-label"
          inputmode="numeric"
          autocomplete="off"
          value={edit @estimate}
          aria-invalid={@estimate_mistake is not none}
          aria-describedby="estimate-note"
        />
      </Field>
      <Field id="modules" label="Modules" hint={area_hint(@touches)} mistake={@modules_mistake}>
        <ModulePicker
          touches={edit @touches}
          search={edit @search}
          is_invalid={@modules_mistake is not none}
        />
      </Field>
      <Field id="epic" label="Epic">
        <select id="epic" aria-labelledby="epic-label" value={edit @epic}>
          <option value="">"None"</option>
          for choice in EpicName.all { <option value={choice.name}>{choice.epic.title}</option> }
        </select>
      </Field>
      <footer>
        if standup.board.is_full() { <small class="muted">{why_full}</small> }
        <button type="button" on.click={standup.show_form(false)}>"Cancel"</button>
        <button class="primary" disabled={standup.board.is_full()}>"Add ticket"</button>
      </footer>
    </form>
  </dialog.Dialog>
}

// The note's line is always there, so that a mistake doesn't move the buttons.
view Field(id: HtmlName, label: Str, hint: Str = "", mistake: Text? = none, children: view()) {
  <div class="field">
    <label id="{id}-label" for={id}>{label}</label>
    children()
    <small id="{id}-note" class.field-error={mistake is not none} aria-live="polite">
      {mistake else hint}
    </small>
  </div>
}

fn area_hint(touches: [Module]) -> Text {
  first = touches.first() else return "The first gives the ticket its area."
  "The first puts the ticket in {first.area.label}."
}

view ModulePicker(edit touches: List<Module>, edit search: Text, is_invalid: Bool) {
  live found = Module.all.filter(module => module.path().contains(@search.trim().lower_ascii()))

  <MultiSelect
    id="modules"
    chosen={@touches.map(option_for)}
    options={@found.map(option_for)}
    no_options="No module has that name."
    aria-invalid={is_invalid}
    aria-describedby="modules-note"
    on.search={@search = value}
    on.change={@touches = value.filter_map(option => Module.from_name(option.value))}
  />
}

fn option_for(module: Module) -> Option { Option { value: module.name, label: module.path() } }
