// A backlog narrowed, for one person, to the tickets that they could start today.
import widgets/dialog
import widgets/toasts
import widgets/tooltips
import ./standup
import ./views/code_map { CodeMap }
import ./views/desk { Desk }
import ./views/details { Details }
import ./views/picks { Picks }
import ./views/roster { Roster }
import ./views/schedule { Schedule }
import ./views/sieve { Sieve }
import ./views/top_bar { TopBar }

view Page() {
  <div class="page">
    <TopBar/>
    <main>
      <Roster/>
      <Sieve/>
      <div class="workspace">
        <div class="column"><Desk/><Picks/></div>
        <aside class="column"><Schedule/><CodeMap/></aside>
      </div>
    </main>
    if standup.opened is some(ticket) { <Details ticket={ticket}/> }
    <dialog.ConfirmDialog/>
    <toasts.ToastList/>
    <tooltips.Tooltips/>
  </div>
}
