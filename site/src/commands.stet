// The keyboard's shortcuts.
import page
import widgets/shortcuts { Command }
import ./drawing { Tool }
import ./planner

pub type Action = pick(Tool) | undo | redo | cancel_drag | help

pub const tools: List<Command<Action>> = [
  Command { id: Action.pick(:brush(:appointments)), label: "Appointments", keys: "a" },
  Command { id: Action.pick(:brush(:walk_ins)), label: "Walk-ins", keys: "w" },
  Command { id: Action.pick(:brush(:collections)), label: "Collections", keys: "c" },
  Command { id: Action.pick(:brush(:rest)), label: "Break", keys: "b" },
  Command { id: Action.pick(:brush(:closed)), label: "Erase", keys: "e" },
  Command { id: Action.pick(:move), label: "Move", keys: "m" },
]

pub const all: List<Command<Action>> = tools + [
  Command { id: Action.undo, label: "Undo", keys: "mod+z" },
  Command { id: Action.redo, label: "Redo", keys: "mod+shift+z" },
  Command { id: Action.cancel_drag, label: "Cancel a drag", keys: "escape" },
  Command { id: Action.help, label: "Help", keys: "?" },
]

var listener = shortcuts.Listener()

pub var shows_help = false

pub fn close_help() { @shows_help = false }

// The toasts are in a manual popover, which is always open.
const open_pop_up = ":popover-open:not([popover=manual])"

pub fn press(event: KeyEvent) {
  // A shortcut keeps its key from the browser, which needs Escape to close a pop-up.
  if event.key == "Escape" and not drawing.is_dragging and page.exists(open_pop_up) { return }
  if @listener.press(event, all) is some(chosen) { run(chosen) }
}

pub fn run(chosen: Action) {
  // Every command drops a drag that's under way, which is all that `:cancel_drag` has to do.
  drawing.cancel()
  match chosen {
    :pick(tool) => drawing.pick(tool)
    :undo => planner.undo()
    :redo => planner.redo()
    :cancel_drag => {}
    :help => @shows_help = true
  }
}
