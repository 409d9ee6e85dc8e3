import widgets/dialog
import widgets/shortcuts
import ../standup
import ./keys

pub view Help() {
  <dialog.Dialog aria-labelledby="help-title" class="help" on.close={standup.show_help(false)}>
    <h2 id="help-title" tabindex="-1" autofocus>"How it works"</h2>
    <p>
      "Choose a name, and Larder's made-up backlog is narrowed to what that person could start today."
    </p>
    <ol>
      <li class="is-blocked">
        <strong>"Blocked. "</strong>"The ticket or its parent waits for something unfinished."
      </li>
      <li class="is-in_use">
        <strong>"Code in use. "</strong>
        "A colleague's current ticket changes one of the same modules."
      </li>
      <li class="is-away">
        <strong>"Days off. "</strong>
        "The person has a day off before the work would end, or nobody else who knows the area is in on that last day to review it."
      </li>
      <li class="is-ready">
        <strong>"Ready. "</strong>
        "The rest are ranked by the days of waiting work that they release. Only a ticket's last blocker gets credit for it."
      </li>
    </ol>
    <p>"Your claims, days off and changes to the backlog are kept in this browser."</p>
    <shortcuts.Sheet commands={keys.commands} class="wide-only"/>
    <button class="primary" on.click={standup.show_help(false)}>"Got it"</button>
  </dialog.Dialog>
}
