// Lights a boundary on the wall while its row is pointed at. To add such a row, draw it with one of
// the three `Lighting…` views. It needs no handlers, and no other file can work the light.
import fields
import extra/data_table
import ../rules/boundaries { Stretch }
import ../state/row_keys

data Pointing { stretch: Stretch, renumberings: Int }

var pointing: Pointing? = none

// The light lapses at a renumbering, since its stretch may have the old number.
pub live lit: Stretch? = if @pointing is some(it) and it.renumberings == row_keys.renumberings {
  it.stretch
} else {
  none
}

fn light(stretch: Stretch) {
  @pointing = Pointing { stretch, renumberings: row_keys.renumberings }
}

fn put_out() { @pointing = none }

pub view LightingItem(stretch: Stretch, children: view(), ...li) {
  <li
    ...
    on.pointerenter={light(stretch)}
    on.pointerleave={put_out()}
    on.focusin={light(stretch)}
    on.focusout={put_out()}
  >
    children()
  </li>
  <PutOutWhenGone stretch={stretch}/>
}

pub view LightingArticle(stretch: Stretch, children: view(), ...article) {
  <article
    ...
    on.pointerenter={light(stretch)}
    on.pointerleave={put_out()}
    on.focusin={light(stretch)}
    on.focusout={put_out()}
  >
    children()
  </article>
  <PutOutWhenGone stretch={stretch}/>
}

// A table's row follows the pointer, but not the focus.
pub view LightingTableRow<T: fields.Fields + Owned + Copy>(
  stretch: Stretch,
  table: data_table.table<T>,
  index: Size,
  row: data_table.Row<T>,
  cell: view(T, Text),
) {
  <data_table.TableRow
    table={table}
    index={index}
    row={row}
    cell={cell}
    on.pointerenter={light(stretch)}
    on.pointerleave={put_out()}
  />
  <PutOutWhenGone stretch={stretch}/>
}

// A row that's removed never hears that it was left.
view PutOutWhenGone(stretch: Stretch) {
  task wait_to_go {
    on_exit(() => if @lit == stretch { put_out() })
    await sleep(forever)
  }
}

// Use this for a button that goes when it's pressed, from a row that stays. It takes the focus with
// it, so the row would never hear that it was left.
pub view VanishingButton(children: view(), ...button) {
  <button ... on.click={put_out()}>children()</button>
}
