// The whole backlog as a table, with where each ticket stands for the chosen person.
import fields
import extra/data_table { DataTable, FilterOption, column }
import ../backlog { total_days }
import ../shortlist { released_by }
import ../standing { Judged, Standing }
import ../standup
import ./parts { StandingBadge }

data Row {
  id: Int,
  number: Text,  // This is only for the search, since the rest of the page writes "#105".
  title: Text,
  area: Text,
  days: Int,
  releases: Int,
  standing: Standing,
  reason: Text,
}

Row is fields.Fields

pub view BacklogTable() {
  live rows = standup.judged.map(it => row_for(it))
  live columns = [
    column("id", "#", width: 64, also_shows: ["number"]),
    column("title", "Ticket", width: 310, cell_class: "wrap"),
    column("area", "Area", filter: true, width: 100),
    column("days", "Days", width: 72, searchable: false),
    column("releases", "Days released", width: 140, searchable: false),
    column(
      "standing",
      "Status",
      options: Standing.all.map(it => FilterOption { value: it.name, label: it.label }),
      width: 140,
    ),
    column("reason", "Why", sortable: false, width: 340, cell_class: "wrap"),
  ]
  live table = data_table.table(@rows, row => "{row.id}", @columns, is_paged: false)

  <section class="panel" aria-labelledby="backlog-title">
    <header>
      <h2 id="backlog-title">"The whole backlog, as it stands for {standup.person.first_name}"</h2>
    </header>
    <DataTable table={@table} label="Tickets" style.max-height="max(24rem, 100dvh - 23rem)">
      view cell(row, field) {
        match field {
          "title" => <button class="plain title" on.click={standup.open(row.id)}>
            {row.title}
          </button>
          "standing" => <StandingBadge standing={row.standing}/>
          else => "{@table.cell_text(row, field)}"
        }
      }
    </DataTable>
  </section>
}

fn row_for(judged: Judged) -> Row {
  ticket = judged.ticket
  Row {
    id: ticket.id,
    number: "#{ticket.id}",
    title: ticket.title,
    area: ticket.area.label,
    days: ticket.days,
    releases: total_days(released_by(standup.board, ticket.id)),
    standing: judged.standing,
    reason: judged.reason,
  }
}
