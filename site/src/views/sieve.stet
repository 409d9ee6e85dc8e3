// Every unclaimed ticket as a tile, in the bin of the first test that it fails. The tiles are
// siblings that CSS places, so each one slides to its new bin when the person or the board changes.
import ../standing { Judged, Standing }
import ../standup

const bins: List<Standing> = [:blocked, :in_use, :away, :ready]

pub view Sieve() {
  live unclaimed = standup.judged.filter(it => bins.has(it.standing))
  live counts = bins.map(bin => @unclaimed.count(it => it.standing == bin))

  // A day off moves tiles between the last two bins. Each has room for both, so that the height
  // stays.
  live movable = @unclaimed.count(it => it.standing is :away | :ready)

  <section class="panel sieve" aria-labelledby="sieve-title">
    <h2 id="sieve-title">
      "{@unclaimed.size.with_noun("unclaimed ticket", "unclaimed tickets")}, sifted for {standup.person.first_name}"
    </h2>
    <p class="progress">"{standup.board.jobs.size} claimed, {standup.board.finished.size} done"</p>
    <ol class="bins">
      for i, bin in bins key i {
        <li class="bin is-{bin.name}">
          <h3><strong>"{@counts[i]}"</strong> " {bin.label}"</h3>
          <p>{meaning(bin)}</p>
        </li>
      }
    </ol>
    <div class="tiles" style.--most={max(@movable, @counts.max() else 0)}>
      for i, it in @unclaimed key it.ticket.id {
        <Tile judged={it} slot={@unclaimed[..i].count(earlier => earlier.standing == it.standing)}/>
      }
    </div>
  </section>
}

view Tile(judged: Judged, slot: Int) {
  live ticket = judged.ticket

  // Tab passes over the tiles, since the Backlog table has the same tickets.
  <button
    tabindex="-1"
    aria-label="#{@ticket.id}, {judged.standing.label}"
    class="plain tile is-{judged.standing.name}"
    class.switched-off={
      judged.standing == :ready and not standup.familiarity.allows(standup.person, @ticket.area)
    }
    style.--bin={bins.find(judged.standing) else panic("only unclaimed tickets have tiles")}
    style.--slot={slot}
    data-tip="{@ticket.title}. {judged.reason}"
    on.click={standup.open(@ticket.id)}
  >
    "{@ticket.id}"
  </button>
}

table meaning(bin: Standing) -> Str {
  :blocked => "A prerequisite isn't finished"
  :in_use  => "A colleague is changing the same code"
  :away    => "The author or the reviewers are away"
  else     => "Can start today and be reviewed in time"
}
