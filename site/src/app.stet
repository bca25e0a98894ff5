import widgets/dialog
import widgets/toasts
import widgets/tooltips
import ./state/commands
import ./state/easel
import ./state/sample_form
import ./views/diagram { Diagram, LeftOutNote }
import ./views/help { Help }
import ./views/inspector { Inspector }
import ./views/ledgers { Ledgers }
import ./views/masthead { Masthead }
import ./views/sample_dialog { SampleDialog }
import ./views/section { Section }
import ./views/soils
import ./views/toolbar { Palette, Toolbar }

view Page() {
  <div class="page" on.keydown={commands.hear(event)}>
    <soils.Patterns/>
    <Masthead/>
    <main class="desk">
      <div class="column">
        <section class="sheet wall-sheet" aria-label="Wall">
          <Toolbar/>
          <div class="wall-frame" class.magnified={easel.is_magnified}><div><Section/></div></div>
          <Palette/>
        </section>
        <Ledgers/>
      </div>
      <div class="column">
        <section class="sheet sequence-sheet" aria-label="Sequence">
          <header>
            <h2>"Sequence"</h2>
            <p class="muted">"Latest on top. Only lines give an order."</p>
          </header>
          <div class="diagram-frame"><Diagram/></div>
          <LeftOutNote/>
        </section>
        <Inspector/>
      </div>
    </main>
    if sample_form.entry is some(entry) { <SampleDialog start={entry}/> }
    if commands.shows_help { <Help/> }
    <dialog.ConfirmDialog/>
    <toasts.ToastList/>
    <tooltips.Tooltips/>
  </div>
}
