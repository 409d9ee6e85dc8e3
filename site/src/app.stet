// A backlog narrowed, for one person, to the tickets that they could start today.
import widgets/toasts
import ./views/picks { Picks }
import ./views/roster { Roster }
import ./views/top_bar { TopBar }

view Page() {
  <div class="page">
    <TopBar/>
    <main>
      <Roster/>
      <Picks/>
    </main>
    <toasts.ToastList/>
  </div>
}
