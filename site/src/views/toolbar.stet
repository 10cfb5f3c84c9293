// The bar along the top of the page.
import icons { Icon }
import uploads
import ../documents
import ../state

pub view Toolbar() {
  <header>
    <p class="product"><Icon name={icons.scale}/>"Two Quotes Made Comparable"</p>
    <button
      class="ghost icon"
      aria-label="Undo"
      data-tip="Undo"
      disabled={not state.can_undo}
      on.click={state.undo()}
    >
      <Icon name={icons.undo_2}/>
    </button>
    <button
      class="ghost icon"
      aria-label="Redo"
      data-tip="Redo"
      disabled={not state.can_redo}
      on.click={state.redo()}
    >
      <Icon name={icons.redo_2}/>
    </button>
    <div class="files">
      if documents.is_example {
        <span class="badge">"Made-up example"</span>
      } else {
        <button class="ghost" on.click={documents.open_example()}>"Example"</button>
      }
      <uploads.FileButton
        class="ghost"
        accept=".json"
        multiple={false}
        data-tip="Open a saved file"
        on.files={for file in value { documents.open_file(file) }}
      >
        "Open"
      </uploads.FileButton>
      <button class="ghost" data-tip="Save to a file" on.click={documents.save_file()}>
        "Save"
      </button>
      <button class.primary={documents.is_example} on.click={documents.start_afresh()}>
        if documents.is_example { "Start your own" } else { "New comparison" }
      </button>
    </div>
  </header>
}
