// The keyboard's shortcuts, and the palette that jumps to any wine.
import router
import widgets/shortcuts { Command }
import ./book
import ./rules/ids { WineId }
import ./wording { joined }

type Action = find | undo | redo | open(WineId)

var listener = shortcuts.Listener()
var is_finding = false

live with_keys: List<Command<Action>> = [
  Command { id: :find, label: "Go to a wine", keys: "mod+k" },
  Command { id: :undo, label: "Undo", keys: "mod+z" },
  Command { id: :redo, label: "Redo", keys: "mod+shift+z" },
]

pub fn press(pressed: KeyEvent) {
  if @listener.press(pressed, @with_keys) is some(chosen) { run(chosen) }
}

pub fn find_wine() { @is_finding = true }

fn run(chosen: Action) {
  match chosen {
    :find => find_wine()
    :undo => book.undo_change()
    :redo => book.redo_change()
    :open(wine) => router.push("/wines/{Int(wine)}")
  }
}

pub view WineFinder() {
  live wines = book.cellar.wines.map(wine => Command {
    id: Action.open(wine.id),
    label: joined([book.titles.of_wine(wine.details), wine.details.producer]),
  })

  if @is_finding {
    <shortcuts.Palette commands={@wines} on.run={run(value)} on.close={@is_finding = false}/>
  }
}
