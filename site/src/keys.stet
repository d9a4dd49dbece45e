// The keyboard's shortcuts. The field guide lists them from here.
import widgets/shortcuts { Command }

pub type Action = start_or_pause | water | salt | hurry | guides | undo

pub const commands: List<Command<Action>> = [
  Command { id: :start_or_pause, label: "Start the day, or pause", keys: "p" },
  Command { id: :water, label: "Pick the water, for ← and →", keys: "w" },
  Command { id: :salt, label: "Pick the salt, for ← and →", keys: "s" },
  Command { id: :hurry, label: "Fast", keys: "f" },
  Command { id: :guides, label: "Guides", keys: "g" },
  Command { id: :undo, label: "Undo the day", keys: "u" },
]
