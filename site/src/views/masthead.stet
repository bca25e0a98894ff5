// The bar along the top, with the wall's title and what can be done to the whole record.
import icons { Icon }
import uploads { FileButton }
import widgets/menus { Menu, MenuItem }
import ../examples
import ../state/commands
import ../state/notebook
import ../state/salvage
import ../state/shelf

pub view Masthead() {
  <header class="masthead">
    <h1><img src="/icon.svg" alt="" width="26" height="26"/>"Trench Wall Sequence"</h1>
    <input
      class="title"
      aria-label="Title of this wall"
      placeholder="Title of this wall"
      value={notebook.record.title}
      on.input={shelf.retitle(value)}
    />
    <div class="actions">
      <button
        class="ghost icon"
        aria-label="Undo"
        data-tip="Undo"
        disabled={not notebook.can_undo}
        on.click={commands.run(:undo)}
      >
        <Icon name={icons.undo_2}/>
      </button>
      <button
        class="ghost icon"
        aria-label="Redo"
        data-tip="Redo"
        disabled={not notebook.can_redo}
        on.click={commands.run(:redo)}
      >
        <Icon name={icons.redo_2}/>
      </button>
      <FileButton
        class="ghost icon"
        aria-label="Open a file"
        data-tip="Open a file"
        accept=".json,application/json"
        multiple={false}
        on.files={for file in value { shelf.open(file) }}
      >
        <Icon name={icons.folder_open}/>
      </FileButton>
      <button
        class="ghost icon"
        aria-label="Download"
        data-tip="Download this wall"
        on.click={shelf.download()}
      >
        <Icon name={icons.download}/>
      </button>
      <button
        class="ghost icon wide-only"
        aria-label="Print"
        data-tip="Print"
        on.click={Window.print()}
      >
        <Icon name={icons.printer}/>
      </button>
      <button
        class="ghost icon"
        aria-label="Help"
        data-tip="Help"
        on.click={commands.run(:show_help)}
      >
        <Icon name={icons.circle_question_mark}/>
      </button>
      <Menu class="ghost">
        view label() { "Examples" }
        <MenuItem on.click={shelf.start(examples.mill_lane())}>
          "Mill Lane: a sherd out of place"
        </MenuItem>
        <MenuItem on.click={shelf.start(examples.bell_pit())}>
          "Barrow Field: a circular order"
        </MenuItem>
      </Menu>
      <button class="primary" on.click={shelf.start(shelf.blank())}>"Blank wall"</button>
    </div>
  </header>
  for text in salvage.texts { <Unreadable text={text}/> }
}

view Unreadable(text: Str) {
  <p class="alert warning" role="alert">
    <span>
      if notebook.is_unreadable {
        "The wall that this browser had saved can't be read, so this is the example, or an older wall."
      } else {
        "A wall that this browser had saved earlier can't be read."
      }
    </span>
    <span class="buttons">
      <button class="small" on.click={salvage.download(text)}>"Download its text"</button>
      <button class="small" on.click={salvage.dismiss(text)}>"Dismiss"</button>
    </span>
  </p>
}
