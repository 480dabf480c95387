// The keyboard's shortcuts.
import widgets/shortcuts { Command }
import ../lab/tools { Tool }
import ./bench
import ./hand
import ./incubator
import ./tracer

type Action = pick_up(Tool) | pause | run_again | let_go

var listener = shortcuts.Listener()

pub fn key_for(tool: Tool) -> Text { "{Int(tool) + 1}" }

fn commands() -> List<Command<Action>> {
  var all: List<Command<Action>> = [
    Command { id: Action.pause, label: "Pause or play", keys: "p" },
    Command { id: Action.run_again, label: "Run again", keys: "r" },
    Command { id: Action.let_go, label: "Let go of the touched cells", keys: "escape" },
  ]

  for tool in Tool.all {
    all.push(Command { id: Action.pick_up(tool), label: tool.label, keys: key_for(tool) })
  }

  all
}

pub fn press(event: KeyEvent) {
  chosen = @listener.press(event, commands()) else return
  if event.repeat { return }
  match chosen {
    :pick_up(tool) => hand.pick_up(tool)
    :pause => incubator.toggle_pause()
    :run_again => bench.run_again()
    :let_go => tracer.clear()
  }
}
