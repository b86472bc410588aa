// The foot of the page, which says where the log is kept and offers copies of it.
import icons { Icon }
import uploads
import ../files

pub view Keeping() {
  <footer>
    <p class="muted">"The log is kept only in this browser, so save a backup now and then."</p>
    <button class="small" on.click={files.save_backup()}>
      <Icon name={icons.download}/>"Save a backup"
    </button>
    <uploads.FileButton
      class="small"
      accept=".json"
      multiple={false}
      on.files={for file in value { files.open_backup(file) }}
    >
      <Icon name={icons.folder_open}/>"Open a backup"
    </uploads.FileButton>
    <button class="small" on.click={files.save_spreadsheet()}>
      <Icon name={icons.sheet}/>"Save as CSV"
    </button>
  </footer>
}
