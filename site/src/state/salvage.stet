// Saved walls that can't be read. Each is offered as a download until it's dismissed.
import browser
import page { StorageArea }
import storage
import widgets/toasts
import ../rules/trench
import ./notebook

data Kept { area: StorageArea, key: Text, text: Text }

pub var texts = List<Text>()

live other_tabs = storage.watch("trench", on.outside_change: @texts = kept_texts())

// A tab that missed another's save only meets its text as it makes a change.
task look_again {
  restart on notebook.record

  @texts = kept_texts()
}

// Such a text stays where it was saved until the slot saves over it, and then goes to
// "trench.unread", "trench.unread.2" and so on. Earlier builds saved in `:local`.
fn find_kept() -> List<Kept> {
  var found = List<Kept>()
  for area in [StorageArea.unsent, StorageArea.local] {
    for key in Storage.keys(area) {
      text = Storage.get(area, key) else continue
      if key.starts_with("trench.unread") or (key == "trench" and trench.from_text(text) is none) {
        found.push(Kept { area, key, text })
      }
    }
  }

  found
}

fn kept_texts() -> List<Text> { Set.of(find_kept().map(it => it.text)).keys() }

pub fn download(text: Str) { Files.download(File([text], "Unreadable wall.txt")) }

// The text may be the only copy of someone's work, so it's moved out of sight and not erased.
pub fn dismiss(text: Str) {
  if not Storage.set(:unsent, "dismissed/{page.uuid()}", text) {
    return toasts.show("This browser has no room to put that away, so it stays.", kind: :warning)
  }

  for it in find_kept() {
    if it.text == text { _ = Storage.set(it.area, it.key, none) }
  }

  @texts = kept_texts()
}
