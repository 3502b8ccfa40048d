// The keyboard's shortcuts, and the sheet that explains them and the rules of the loop.
import widgets/dialog
import widgets/shortcuts { Command }
import ../document
import ../playhead

type Shortcut = play | step(Int) | previous_overlap | next_overlap | undo | redo | help

const commands: List<Command<Shortcut>> = [
  Command { id: :play, label: "Play or pause", keys: "k" },
  Command { id: :step(-1), label: "Back a second", keys: "," },
  Command { id: :step(1), label: "Forward a second", keys: "." },
  Command { id: :step(-60), label: "Back a minute", keys: "j" },
  Command { id: :step(60), label: "Forward a minute", keys: "l" },
  Command { id: :previous_overlap, label: "Previous overlap", keys: "p" },
  Command { id: :next_overlap, label: "Next overlap", keys: "n" },
  Command { id: :undo, label: "Undo", keys: "mod+z" },
  Command { id: :redo, label: "Redo", keys: "mod+shift+z" },
  Command { id: :help, label: "Help", keys: "?" },
]

var listener = shortcuts.Listener()
var is_open = false

pub fn open() { @is_open = true }

pub fn hear_key(event: KeyEvent) {
  shortcut = @listener.press(event, commands) else return
  match shortcut {
    :play => playhead.play_or_pause()
    :step(seconds) => playhead.go_to(playhead.time + seconds)
    :previous_overlap => playhead.go_to(playhead.previous_overlap else return)
    :next_overlap => playhead.go_to(playhead.next_overlap else return)
    :undo => document.undo_change()
    :redo => document.redo_change()
    :help => open()
  }
}

const rules = [
  "Each zone loops through its own playlist, from the moment that the screen turns on.",
  "An item is passed over outside its allowed hours. One that starts in time may finish.",
  "A takeover fills the screen. If another is on, it waits, for as long as its hours allow.",
  "A takeover misses any turn that falls due while it's already waiting or playing.",
  "A paused zone then picks up where it left off, unless that item's hours have ended.",
  "A restarted zone goes back to the top of its playlist.",
  "Set a takeover's ticker to “Keep playing”, and it stays in view below, and goes on as usual.",
  "Rivals who are kept apart never share the screen. An item waits while its rival is on.",
  "A ticker item also waits if it would meet that rival's takeover, or its paused item as that resumes. That can last all day.",
  "A zone whose allowed items all have to wait is “blank to keep rivals apart”, even with no rival on yet.",
  "Waiting items go first once they're free to, if their hours allow. A restart forgets them.",
  "There's a warning if an item waits for 15 minutes or more, as it can when two loops fall into step.",
  "A play is interrupted if a takeover breaks into it, or if the screen turns off.",
  "Names are the same if they differ only in case, spaces, invisible characters or curly apostrophes.",
  "Your plan is kept in this browser. Export it to keep a copy or to move it.",
  "Edits that couldn't be saved are dropped, with a notice, if another tab saves first.",
]

pub view Help() {
  if not @is_open { return }
  <dialog.Sheet side={:right} aria-label="How it works" on.close={@is_open = false}>
    <div class="stack">
      <header class="row">
        <h2>"How it works"</h2>
        <button class="end" on.click={@is_open = false}>"Close"</button>
      </header>
      <ul>
        for rule in rules { <li>{rule}</li> }
      </ul>
      <h3>"Keys"</h3>
      <shortcuts.Sheet commands={commands}/>
    </div>
  </dialog.Sheet>
}
