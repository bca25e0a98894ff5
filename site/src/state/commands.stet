// The keyboard's shortcuts.
import widgets/shortcuts { Command, Listener }
import ../rules/trench { Kind }
import ./easel { Tool }
import ./notebook
import ./selection

pub type Deed = take_up(Tool) | begin(Kind) | undo | redo | let_go | show_help

pub live all: List<Command<Deed>> = Tool.all.map(tool => Command {
  id: Deed.take_up(tool),
  label: "{tool.label} tool",
  keys: tool.shortcut,
})
  + [
    Command { id: Deed.begin(:layer), label: "New layer", keys: "n" },
    Command { id: Deed.begin(:wall), label: "New wall", keys: "w" },
    Command { id: Deed.begin(:pit), label: "New pit", keys: "p" },
    Command { id: Deed.undo, label: "Undo", keys: "mod+z" },
    Command { id: Deed.redo, label: "Redo", keys: "mod+shift+z" },
    Command { id: Deed.let_go, label: "Drop the stroke or the selection", keys: "escape" },
    Command { id: Deed.show_help, label: "Help", keys: "?" },
  ]

pub var shows_help = false
var listener = Listener()

pub fn hear(key: KeyEvent) {
  // A held key would otherwise add a deposit at each repeat.
  if key.repeat and not key.ctrl and not key.meta { return }
  if @listener.press(key, @all) is some(deed) { run(deed) }
}

pub fn run(deed: Deed) {
  was_drawing = not easel.path.is_empty()
  easel.abandon()
  match deed {
    :take_up(tool) => easel.take_up(tool)
    :begin(kind) => easel.begin_deposit(kind)
    :undo => if not was_drawing { notebook.go_back() }
    :redo => notebook.go_forward()
    :let_go => if not was_drawing { selection.choose_deposit(none) }
    :show_help => @shows_help = true
  }
}

pub fn close_help() { @shows_help = false }
