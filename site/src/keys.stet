// The keyboard's way to file the top card.
import widgets/shortcuts { Command }
import ./assembly { Part }

pub const commands: List<Command<Part>> = [
  Command { id: :inner, label: "File the top card under the inner surface", keys: "1" },
  Command { id: :layers, label: "File it under the solid layers", keys: "2" },
  Command { id: :outer, label: "File it under the outer surface", keys: "3" },
]
