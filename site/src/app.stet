// A backlog narrowed, for one person, to the tickets that they could start today.
import widgets/dialog
import widgets/toasts
import widgets/tooltips
import ./views/desk { Desk }
import ./views/picks { Picks }
import ./views/roster { Roster }
import ./views/sieve { Sieve }
import ./views/top_bar { TopBar }

view Page() {
  <div class="page">
    <TopBar/>
    <main>
      <Roster/>
      <Sieve/>
      <Desk/>
      <Picks/>
    </main>
    <dialog.ConfirmDialog/>
    <toasts.ToastList/>
    <tooltips.Tooltips/>
  </div>
}
