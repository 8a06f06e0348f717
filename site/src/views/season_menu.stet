import icons { Icon }
import uploads
import widgets/menus
import ../sample
import ../state/dialogs
import ../state/document
import ../state/project

// It's a popover and not a menu, since choosing a file takes a button of its own kind.
pub view SeasonMenu() {
  <menus.Popover class="ghost season" aria-label="Season" popup_label="Season">
    view label() {
      <span>{document.season.show}</span><Icon name={icons.chevron_down}/>
    }
    <div class="commands">
      <button
        class="ghost"
        on.click={
          menus.close_popover()
          dialogs.open(:new_season)
        }
      >
        <Icon name={icons.file_plus}/>"New season…"
      </button>
      <uploads.FileButton
        class="ghost"
        accept=".json"
        multiple={false}
        on.files={
          menus.close_popover()
          for file in value { project.open_file(file) }
        }
      >
        <Icon name={icons.folder_open}/>"Open a project file…"
      </uploads.FileButton>
      <button
        class="ghost"
        on.click={
          menus.close_popover()
          project.save_file()
        }
      >
        <Icon name={icons.save}/>"Save a project file"
      </button>
      <button
        class="ghost"
        on.click={
          menus.close_popover()
          dialogs.open(:import_log)
        }
      >
        <Icon name={icons.file_spreadsheet}/>"Import a scene log…"
      </button>
      <button
        class="ghost"
        on.click={
          menus.close_popover()
          await project.switch_to(sample.season())
        }
      >
        <Icon name={icons.rotate_ccw}/>"Restore the sample"
      </button>
    </div>
  </menus.Popover>
}
