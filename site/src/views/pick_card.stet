// One ticket on a shortlist: what it releases, when it ends and who would review it.
import icons { Icon }
import ../backlog { total_days }
import ../calendar { date_text }
import ../shortlist { Pick, jointly_blocked_by }
import ../standup
import ../team { knows }
import ../words { days_text, numbers }
import ./parts { Face }

pub view PickCard(pick: Pick, is_best: Bool) {
  live ticket = pick.ticket
  live released_days = total_days(pick.releases)
  live is_familiar = knows(standup.person, @ticket.area)

  // A card that's removed while it has the focus gets no focusout.
  task forget_when_removed {
    id = pick.ticket.id
    on_exit(() => standup.stop_pointing_at(id))
    await sleep(forever)
  }

  <li
    class="panel pick"
    class.best={is_best}
    data-ticket={@ticket.id}
    on.pointerenter={standup.point_at(@ticket.id)}
    on.pointerleave={standup.stop_pointing_at(@ticket.id)}
    on.focusin={standup.point_at(@ticket.id)}
    on.focusout={standup.stop_pointing_at(@ticket.id)}
  >
    <p class="score" class.nothing={@released_days == 0}>
      <strong>"{@released_days}"</strong>
      if @released_days == 1 { " day released" } else { " days released" }
    </p>
    <div class="body">
      <h3>
        <button class="plain title" on.click={standup.open(@ticket.id)}>{@ticket.title}</button>
        if standup.ripple.gained.has(@ticket.id) { " " <span class="new">"New"</span> }
      </h3>
      <p class="facts">
        <span class="id">"#{@ticket.id}"</span>
        <span class="length">{days_text(@ticket.days)}</span>
        for module in @ticket.touches { <code>{module.path()}</code> }
        <span class="badge" class.hue-1={not @is_familiar}>
          if @is_familiar { "Familiar" } else { "Unfamiliar" }
        </span>
      </p>
      <Releases pick={pick}/>
    </div>
    <div class="plan">
      <button
        class.primary={is_best}
        aria-label="Claim #{@ticket.id}"
        disabled={standup.board.jobs.has(standup.person)}
        on.click={standup.play(:pick_up(standup.person, @ticket.id))}
      >
        "Claim"
      </button>
      <p class="review">
        <Face person={pick.reviewer}/>
        <span class="reviewer">
          "{pick.reviewer.first_name} reviews " <span>"on {date_text(pick.last_day)}"</span>
        </span>
      </p>
    </div>
  </li>
}

view Releases(pick: Pick) {
  live shared = jointly_blocked_by(standup.board, pick.ticket.id)

  if not pick.releases.is_empty() {
    <ul class="releases" aria-label="Releases">
      for ticket in pick.releases {
        <li>
          <Icon name={icons.lock_open}/>"{ticket.title} " <small>{days_text(ticket.days)}</small>
        </li>
      }
    </ul>
  }
  if not @shared.is_empty() {
    <p class="no-credit">
      "Not the last blocker of {numbers(@shared.map(ticket => ticket.id))}, so no credit there"
    </p>
  }
}
