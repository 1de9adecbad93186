// The keyboard's shortcuts.
import widgets/shortcuts { Command }
import ../console

pub type Shortcut = toggle_playing | add_minute | add_hour | next_cabinet | toggle_power

pub const commands: List<Command<Shortcut>> = [
  Command { id: :toggle_playing, label: "Pause or play", keys: "p" },
  Command { id: :add_minute, label: "Skip a minute", keys: "m" },
  Command { id: :add_hour, label: "Skip an hour", keys: "h" },
  Command { id: :next_cabinet, label: "Next cabinet", keys: "n" },
  Command { id: :toggle_power, label: "Cut or restore its power", keys: "c" },
]

// While a list is open, a letter is meant for the list. It stays open when the focus leaves it, so
// this asks the page and not the event. Tips and toasts are popovers too, but manual ones.
pub fn is_list_open() -> Bool {
  not Window.find("[popover=auto]:popover-open", "popover").is_empty()
}

pub fn run(shortcut: Shortcut) {
  match shortcut {
    :toggle_playing => console.toggle_playing()
    :add_minute => console.advance(1)
    :add_hour => console.advance(60)
    :next_cabinet => console.select(console.selected.beside(1))
    :toggle_power => console.toggle_power(console.selected)
  }
}
