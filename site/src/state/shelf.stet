// Starts a trench afresh, or takes one from a file or puts it in one.
import browser
import json
import widgets/dialog
import widgets/toasts
import ../examples
import ../rules/trench { Trench }
import ./easel
import ./notebook
import ./selection

pub fn blank() -> Trench { Trench("Untitled wall") }

// Undo can bring the old trench back, but not after a reload, so this asks before replacing work.
fn replace_with(record: Trench) {
  has_work = not [blank(), examples.mill_lane(), examples.bell_pit()].has(notebook.record)
  detail = "The page keeps one wall at a time. To keep this one, download it first."
  if has_work
      and not await dialog.confirm(
        "Replace this wall?",
        detail: detail,
        accept: "Replace",
        is_destructive: true,
      ) {
    return
  }

  if notebook.change(it => it = record) == :overtaken { return }
  selection.choose_deposit(none)
  easel.take_up(if record.deposits.size == 0 { :layer } else { :select })
}

pub action start(record: Trench) {
  skip if running

  await replace_with(record)
}

pub action open(file: File) {
  queue if running

  text = await Files.read_text(file) else ""
  record = trench.from_text(text) else return toasts.show(
    "That file isn't a wall that this page saved, or it's damaged.",
    kind: :error,
  )

  await replace_with(record)
}

pub fn download() {
  title = notebook.record.title.trim()
  Files.download(
    File([json.encode(notebook.record)], "{if title.is_empty() { "Wall" } else { title }}.json")
  )
}

pub fn retitle(title: Str) { notebook.type_into(:title, it => it.title = title) }
