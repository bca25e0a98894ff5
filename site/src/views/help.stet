// Says how the page reasons, and lists its keys.
import widgets/dialog { Dialog }
import widgets/shortcuts
import ../state/commands

pub view Help() {
  <Dialog aria-label="Help" class="help" on.close={commands.close_help()}>
    <div class="parts">
      <section>
        <h2 tabindex="-1" autofocus>"How the page reasons"</h2>
        <p>
          <strong>"Order. "</strong>
          "A deposit that lies directly over another is the later one. Touching at the side gives no order, unless one is dug or you give a reading. Boxes with no chain of lines between them are unordered, whatever their heights."
        </p>
        <p>
          <strong>"Dug deposits. "</strong>
          "A new pit starts dug, and any deposit's card has the tick. Where a dug deposit touches another, their whole boundary is read. If just one caps the other, by lying over it for longer than they meet at the side, it's the later. Otherwise the dug one is, and if both are dug there's no link. The later one “cuts” if it's dug, and “seals” if it isn't. A pair with a contact that you've corrected is still read by its contacts."
        </p>
        <p>
          <strong>"Readings. "</strong>
          "With the pencil on a card or in Contacts, you can say that either of two touching deposits cuts, abuts or seals the other, and so is the later, or that they have no order. That takes the place of their contacts until you withdraw it, and has no effect while they don't touch. Point at a row to light it up on the wall."
        </p>
        <p>
          <strong>"What can be misread. "</strong>
          "A wide overhang is taken for a seal. A narrow pit drawn up into the layer over it may be read as cutting that layer, and a deep fill painted inside a dug pit may be read as cut by it. There's no warning, and a reading corrects any of these."
        </p>
        <p>
          <strong>"Questions. "</strong>
          "Findings asks about two deposits that touch but have no order, unless you've given them a reading or set aside a contact between them."
        </p>
        <p>
          <strong>"Circles. "</strong>
          "An overhang, a lens or a slip of the brush can put a deposit both over and under another. The deposits then share a red box until you repaint, correct a contact, give a reading or mark a pit dug. What causes the circle is red on the wall."
        </p>
        <p>
          <strong>"Leaving out. "</strong>
          "Tick “Leave out of the diagram” on a deposit's card, and it's named under the diagram instead, while its paint, its dates and the order that runs through it all stay. If it's in a circle, or has a sample in conflict, a warning there says so."
        </p>
        <p>
          <strong>"Dates. "</strong>
          "Each deposit is taken to have one date. That's within the range of each trusted sample in it, and no earlier than anything under it. A question mark means that a date rests on a sample that's in a conflict, or comes by way of a circle."
        </p>
        <p>
          <strong>"Samples. "</strong>
          "A sample stays in the deposit where you pinned it, or last dragged its pin. If you paint over the pin or erase under it, Findings says so."
        </p>
        <p>
          <strong>"Without a pointer. "</strong>
          "Tab to the wall, and move with the arrows, holding Shift for small steps. Space begins a stroke, and Space again ends it."
        </p>
      </section>
      <section>
        <h2>"Keys"</h2>
        <shortcuts.Sheet commands={commands.all}/>
      </section>
    </div>
    <footer><button on.click={commands.close_help()}>"Close"</button></footer>
  </Dialog>
}
