import icons { Icon }
import ../state/dialogs
import ../state/document
import ../state/marking
import ../state/saving
import ./icon_button { IconButton }
import ./season_menu { SeasonMenu }

pub view TopBar() {
  <header class="top-bar">
    <h1>
      <Icon name={icons.skip_forward}/>
      <span>"Skip Intro "<span class="muted wide-only">"Marker Editor"</span></span>
    </h1>
    <SeasonMenu/>
    <div class="actions">
      <IconButton
        label="Undo"
        icon={icons.undo_2}
        disabled={not document.can_undo}
        on.click={marking.travel(:undo)}
      />
      <IconButton
        label="Redo"
        icon={icons.redo_2}
        disabled={not document.can_redo}
        on.click={marking.travel(:redo)}
      />
      <IconButton label="Help" icon={icons.circle_question_mark} on.click={dialogs.open(:help)}/>
      <button class="primary" on.click={dialogs.open(:export_markers)}>"Export"</button>
    </div>
  </header>
  if saving.has_unsaved_changes {
    <p class="alert danger" role="alert">"This browser couldn't save your changes."</p>
  } else if saving.is_unreadable {
    <p class="alert warning" role="alert">
      "The season that was saved here couldn't be read, so this is the sample."
    </p>
  }
}
