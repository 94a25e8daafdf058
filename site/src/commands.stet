// The keyboard shortcuts, which work anywhere on the table's screen.
import widgets/shortcuts { Command }
import ./game
import ./hand
import ./lift { Lift }

pub type Action = lift(Lift) | lift_more | turn_over | undo | redo | hint | compare | cancel

pub const all: List<Command<Action>> = [
  Command { id: :lift(:all), label: "Lift all layers", keys: "a" },
  Command { id: :lift(:top(1)), label: "Lift 1 layer", keys: "1" },
  Command { id: :lift(:top(2)), label: "Lift 2 layers", keys: "2" },
  Command { id: :lift(:top(3)), label: "Lift 3 layers", keys: "3" },
  Command { id: :lift_more, label: "Lift one more", keys: "m" },
  Command { id: :turn_over, label: "Turn over", keys: "t" },
  Command { id: :undo, label: "Undo", keys: "mod+z" },
  Command { id: :redo, label: "Redo", keys: "mod+shift+z" },
  Command { id: :hint, label: "Hint", keys: "h" },
  Command { id: :compare, label: "Compare", keys: "c" },
  Command { id: :cancel, label: "Put the flap back", keys: "escape" },
]

var listener = shortcuts.Listener()

pub fn press(key: KeyEvent) {
  if game.is_opened { return }
  chosen = @listener.press(key, all) else return
  match chosen {
    :lift(choice) => hand.choose(choice)
    :lift_more => if hand.lift is :top(layers) and layers < game.folding.paper.thickness() {
      hand.choose(:top(layers + 1))
    }
    :turn_over => game.make(:turn_over)
    :undo => game.undo()
    :redo => game.redo()
    :hint => game.toggle_hint()
    :compare => game.toggle_comparing()
    :cancel => hand.cancel()
  }
}
