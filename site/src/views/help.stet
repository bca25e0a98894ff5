// Says how the page reasons, and lists its keys.
import widgets/dialog { Dialog }
import widgets/shortcuts
import ../state/commands

pub view Help() {
  <Dialog aria-label="Help" class="help" on.close={commands.close_help()}>
    <div class="parts">
      <section>
        <h2 tabindex="-1" autofocus>"How the page reasons"</h2>
        <p>
          <strong>"Order. "</strong>
          "A deposit that lies directly over another is the later one. Touching side by side gives no order, so slope a pit's sides, or state what it cuts. Boxes with no chain of lines between them are unordered, whatever their heights."
        </p>
        <p>
          <strong>"Circles. "</strong>
          "An overhang, a lens or a slip of the brush can put a deposit both over and under another. The deposits then share a red box until you repaint or correct a contact."
        </p>
        <p>
          <strong>"Dates. "</strong>
          "Each deposit is taken to have one date. That's within the range of each trusted sample in it, and no earlier than anything under it. A question mark means that a date rests on a sample that's in a conflict, or comes by way of a circle."
        </p>
        <p>
          <strong>"Samples. "</strong>
          "A sample stays in the deposit where you pinned it, or last dragged its pin. If you paint over the pin or erase under it, Findings says so."
        </p>
        <p>
          <strong>"Without a pointer. "</strong>
          "Tab to the wall, and move with the arrows, holding Shift for small steps. Space begins a stroke, and Space again ends it."
        </p>
      </section>
      <section>
        <h2>"Keys"</h2>
        <shortcuts.Sheet commands={commands.all}/>
      </section>
    </div>
    <footer><button on.click={commands.close_help()}>"Close"</button></footer>
  </Dialog>
}
