// The keys that work anywhere on the page.
import widgets/shortcuts { Command }
import ../board/sketch { Tool }
import ./workshop

pub type Action = pick_up(Tool) | put_down | toggle_marks | open_notebook | open_glazes | open_help

pub live available =
  commands.filter(command => command.id != :pick_up(:glide) or workshop.counts_glides)

const commands: List<Command<Action>> = [
  Command { id: :pick_up(:mirror), label: "Mirror", keys: "m" },
  Command { id: :pick_up(:glide), label: "Glide", keys: "g" },
  Command { id: :pick_up(:repeat), label: "Repeat", keys: "r" },
  Command { id: :pick_up(:turn(:half)), label: "Half turn", keys: "2" },
  Command { id: :pick_up(:turn(:third)), label: "Third turn", keys: "3" },
  Command { id: :pick_up(:turn(:quarter)), label: "Quarter turn", keys: "4" },
  Command { id: :pick_up(:turn(:sixth)), label: "Sixth turn", keys: "6" },
  Command { id: :put_down, label: "Let go, or lift the copy", keys: "escape" },
  Command { id: :toggle_marks, label: "Hide or show marks", keys: "h" },
  Command { id: :open_notebook, label: "Notebook", keys: "n" },
  Command { id: :open_glazes, label: "Glazes", keys: "c" },
  Command { id: :open_help, label: "How it works", keys: "?" },
]
