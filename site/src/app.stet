import icons { Icon }
import widgets/toasts
import widgets/tooltips
import ./state/notebook
import ./state/sample_form
import ./views/diagram { Diagram }
import ./views/inspector { Inspector }
import ./views/ledgers { Ledgers }
import ./views/sample_dialog { SampleDialog }
import ./views/section { Section }
import ./views/soils
import ./views/toolbar { Palette, Toolbar }

view Page() {
  <div class="page">
    <soils.Patterns/>
    <header class="masthead">
      <h1>"Trench Wall Sequence"</h1>
      <button
        class="ghost icon"
        aria-label="Undo"
        data-tip="Undo"
        disabled={not notebook.can_undo}
        on.click={notebook.go_back()}
      >
        <Icon name={icons.undo_2}/>
      </button>
      <button
        class="ghost icon"
        aria-label="Redo"
        data-tip="Redo"
        disabled={not notebook.can_redo}
        on.click={notebook.go_forward()}
      >
        <Icon name={icons.redo_2}/>
      </button>
    </header>
    <main class="desk">
      <section class="sheet wall-sheet" aria-label="Wall">
        <Toolbar/>
        <Section/>
        <Palette/>
      </section>
      <section class="sheet sequence-sheet" aria-label="Sequence">
        <header>
          <h2>"Sequence"</h2>
          <p class="muted">"Latest on top. Only lines give an order."</p>
        </header>
        <div class="diagram-frame"><Diagram/></div>
      </section>
      <Ledgers/>
      <Inspector/>
    </main>
    if sample_form.entry is some(entry) { <SampleDialog start={entry}/> }
    <toasts.ToastList/>
    <tooltips.Tooltips/>
  </div>
}
