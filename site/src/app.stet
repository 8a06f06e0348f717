import widgets/dialog
import widgets/toasts
import widgets/tooltips
import ./state/dialogs
import ./state/preview
import ./views/audience { Audience }
import ./views/commands { Help }
import ./views/copy_dialog { CopyDialog }
import ./views/episode_dialogs { AddEpisode, EditEpisode, NewSeason }
import ./views/episodes { Episodes }
import ./views/export_dialog { ExportDialog }
import ./views/findings { Findings }
import ./views/import_dialog { ImportDialog }
import ./views/player { Player }
import ./views/timeline { Timeline }
import ./views/top_bar { TopBar }

view Page() {
  <div class="app dark" on.keydown={commands.handle_key(event)}>
    <TopBar/>
    <main>
      <Episodes/>
      <Player/>
      <Audience/>
      <Timeline/>
      <Findings/>
    </main>
    <OpenDialog/>
    <dialog.ConfirmDialog/>
    <toasts.ToastList/>
    <tooltips.Tooltips/>
  </div>
}

view OpenDialog() {
  name = dialogs.current else return

  match name {
    :copy_markers => <CopyDialog
      source={preview.episode}
      key={preview.episode}
      on.close={dialogs.close()}
    />
    :export_markers => <ExportDialog on.close={dialogs.close()}/>
    :new_season => <NewSeason on.close={dialogs.close()}/>
    :import_log => <ImportDialog on.close={dialogs.close()}/>
    :add_episode => <AddEpisode on.close={dialogs.close()}/>
    :edit_episode => <EditEpisode key={preview.number} on.close={dialogs.close()}/>
    :help => <Help on.close={dialogs.close()}/>
  }
}
