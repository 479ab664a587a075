// The page's title, with Undo and the menu of files.
import icons { Icon }
import uploads
import widgets/menus
import ../files
import ../store

pub view Masthead() {
  <header class="masthead">
    <hgroup>
      <h1><Icon name={icons.wheat}/>"Fields Insured Together"</h1>
      <p>"See when good land cancels a claim on bad land."</p>
    </hgroup>
    <div class="row toolbar">
      <button class="ghost" disabled={not store.can_undo} on.click={store.step_back()}>
        <Icon name={icons.undo_2}/>"Undo"
      </button>
      <button class="ghost" disabled={not store.can_redo} on.click={store.step_forward()}>
        <Icon name={icons.redo_2}/>"Redo"
      </button>
      <uploads.FileButton
        class="ghost"
        data-tip="Open a saved farm, or a CSV file of fields"
        accept=".json,.csv,.tsv,.txt"
        multiple={false}
        on.files={for file in value { files.open(file) }}
      >
        <Icon name={icons.folder_open}/>"Open"
      </uploads.FileButton>
      <menus.Menu>
        view label() { "Farm" <Icon name={icons.chevron_down}/> }
        <menus.MenuItem on.click={files.start_new_farm()}>"Start a new farm"</menus.MenuItem>
        <menus.MenuItem on.click={files.open_example()}>"Open the example"</menus.MenuItem>
        <menus.MenuItem on.click={files.open_rotating_example()}>
          "Open the rotating example"
        </menus.MenuItem>
        <hr/>
        <menus.MenuItem on.click={files.save_farm()}>"Save the farm to a file"</menus.MenuItem>
        <menus.MenuItem on.click={files.save_sheet()}>
          "Export fields and yields as CSV"
        </menus.MenuItem>
        <menus.MenuItem on.click={Window.print()}>"Print"</menus.MenuItem>
      </menus.Menu>
    </div>
  </header>
}
