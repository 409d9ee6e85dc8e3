// A backlog narrowed, for one person, to the tickets that they could start today.
import widgets/dialog
import widgets/shortcuts
import widgets/tabs
import widgets/tooltips
import ./standup
import ./views/backlog_table { BacklogTable }
import ./views/chain_map { ChainMap }
import ./views/code_map { CodeMap }
import ./views/desk { Desk }
import ./views/details { Details }
import ./views/help { Help }
import ./views/keys
import ./views/new_ticket { NewTicketForm }
import ./views/news_list { NewsList }
import ./views/picks { Picks }
import ./views/roster { Roster }
import ./views/schedule { Schedule }
import ./views/sieve { Sieve }
import ./views/steady { SteadyColumn, SteadyPage }
import ./views/top_bar { TopBar }

// Starting over can't be undone, so it happens only after a yes.
claim before standup.start_over() { dialog.confirm returned true }
claim never uses Storage.set except [standup.try_to_play, standup.undo, standup.start_over]

view Page() {
  var listener = shortcuts.Listener()

  <SteadyPage
    class="page"
    on.keydown={
      // A key that's held would otherwise run through the standups, or undo every move.
      if @listener.press(event, keys.commands) is some(shortcut) and not event.repeat {
        keys.run(shortcut)
      }
    }
  >
    <TopBar/>
    <main>
      <MissingMoves/>
      <Roster/>
      <tabs.Panel id="screens" class="column">
        match standup.screen {
          :shortlist => <ShortlistScreen/>
          :chains => <ChainMap/>
          :backlog => <BacklogTable/>
        }
      </tabs.Panel>
    </main>
    if standup.opened is some(ticket) { <Details ticket={ticket}/> }
    if standup.is_form_open { <NewTicketForm/> }
    if standup.is_help_open { <Help/> }
    <dialog.ConfirmDialog/>
    <NewsList/>
    <tooltips.Tooltips/>
  </SteadyPage>
}

view MissingMoves() {
  if standup.is_unreadable {
    <p class="alert warning" role="alert">
      "The saved moves couldn't be read, so the board doesn't show them."
    </p>
  } else if standup.moves_left_out > 0 {
    count = standup.moves_left_out.with_noun("saved move", "saved moves")
    <p class="alert warning" role="alert">
      "The board leaves out {count} that the rules don't allow."
    </p>
  }
}

view ShortlistScreen() {
  <Sieve/>
  <div class="workspace">
    <div class="column"><Desk/><Picks/></div>
    <SteadyColumn><Schedule/><CodeMap/></SteadyColumn>
  </div>
}
