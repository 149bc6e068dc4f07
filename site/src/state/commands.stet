// What the keyboard can do.
import widgets/shortcuts { Command }
import ../rules/drawing { Ink }
import ./inspector
import ./planner
import ./screen
import ./speaker
import ./studio
import ./theater
import ./toolbox { Tool }

pub type Action =
  | use_tool(Tool)
  | use_ink(Ink)
  | undo
  | redo
  | drop_line
  | open_plan
  | launch
  | go_to_zero
  | replay
  | mute
  | leave

pub const studio_commands: List<Command<Action>> = [
  Command { id: :launch, label: "Launch", keys: "l" },
  Command { id: :open_plan, label: "Firing plan", keys: "f" },
  Command { id: :use_tool(:pen), label: "Pen", keys: "p" },
  Command { id: :use_tool(:words), label: "Words", keys: "w" },
  Command { id: :use_tool(:stamp), label: "Stamps", keys: "s" },
  Command { id: :use_tool(:eraser), label: "Eraser", keys: "e" },
  Command { id: :undo, label: "Undo", keys: "mod+z" },
  Command { id: :redo, label: "Redo", keys: "mod+shift+z" },
]

pub const show_commands: List<Command<Action>> = [
  Command { id: :go_to_zero, label: "Go to zero", keys: "0" },
  Command { id: :replay, label: "Play again", keys: "r" },
  Command { id: :mute, label: "Mute", keys: "m" },
  Command { id: :leave, label: "Leave the show", keys: "escape" },
]

const other_commands: List<Command<Action>> = Ink.all.map(ink => {
  Command { id: Action.use_ink(ink), label: ink.label, keys: "{Int(ink) + 1}" }
}) + [Command { id: Action.drop_line, label: "Drop the line", keys: "escape" }]

var listener = shortcuts.Listener()

live available: List<Command<Action>> = match screen.current {
  :studio | :plan => studio_commands + other_commands
  :invitation => []
  :show(_) => show_commands
}

pub fn press(event: KeyEvent) {
  if is_meant_for_words(event) {
    event.prevent_default()
    toolbox.add_letter(event.key)
    Window.focus("words")
  } else if @listener.press(event, @available) is some(chosen) {
    run(chosen)
  }
}

// Placing a word takes the focus from its field. The L of the next word mustn't launch the show.
fn is_meant_for_words(event: KeyEvent) -> Bool {
  is_writing = toolbox.tool == :words and not screen.is_watching
  is_letter = event.key.char_count() == 1 and event.key != " " and not (event.ctrl or event.meta)
  is_writing and is_letter and not event.in_text_field
}

fn run(chosen: Action) {
  match chosen {
    :use_tool(tool) => toolbox.choose_tool(tool)
    :use_ink(ink) => toolbox.choose_ink(ink)
    :undo => studio.undo()
    :redo => studio.redo()
    :drop_line => studio.cancel_gesture()
    :open_plan => inspector.open()
    :launch => planner.launch()
    :go_to_zero => theater.go_to_nearest_zero()
    :replay => theater.replay()
    :mute => speaker.toggle_mute()
    :leave => theater.leave()
  }
}
