// How to play, and the keyboard's shortcuts.
import widgets/dialog
import widgets/shortcuts { Command }
import ../game/core { close_enough, percent }
import ../game/difficulty { Difficulty }
import ../geology/dial { Kind }
import ../state/notebook
import ../state/stage { Stage }
import ./glyph { Glyph }
import ./words

type Shortcut = go_to(Stage) | undo | redo | help

var is_open = false
var listener = shortcuts.Listener()

live commands: List<Command<Shortcut>> = [
  Command { id: :go_to(:drill), label: "Drill", keys: "1" },
  Command { id: :go_to(:explain), label: "Explain", keys: "2" },
  Command { id: :go_to(:tunnel), label: "Tunnel", keys: "3" },
  Command { id: :undo, label: "Undo a change to the theory", keys: "mod+z" },
  Command { id: :redo, label: "Redo it", keys: "mod+shift+z" },
  Command { id: :help, label: "How to play", keys: "?" },
]

pub fn open() { @is_open = true }

pub fn hear(key: KeyEvent) {
  shortcut = @listener.press(key, @commands) else return
  match shortcut {
    :go_to(next) => stage.go_to(next)
    :undo => notebook.step_back()
    :redo => notebook.step_forward()
    :help => open()
  }
}

pub view Help() {
  if @is_open {
    <dialog.Dialog class="help" aria-label="How to play" on.close={@is_open = false}>
      <h2 tabindex="-1" autofocus>"How to play"</h2>
      <Instructions/>
      <HardCliffs/>
      <LogsAndTies/>
      <h3>"What can happen to rock"</h3>
      <p>
        "Events happen from the top of your list down, each to just the rock that's there by then."
      </p>
      <ul class="kinds">
        for kind in Kind.all key kind {
          <li><Glyph kind={kind}/><span><b>"{kind.title}. "</b>"{kind.meaning}."</span></li>
        }
      </ul>
      <h3>"Keys"</h3>
      <shortcuts.Sheet commands={@commands}/>
      <p>
        "To name the rock at a spot, point at it, or tab to the cliff and use the arrow keys. In a log, Escape closes it."
      </p>
      <button class="primary" on.click={@is_open = false}>"Back to the mine"</button>
    </dialog.Dialog>
  }
}

view Instructions() {
  <ol>
    <li>
      <b>"Drill. "</b>
      "You have only a few boreholes. Slanted ones cross more faults. Beds that are missing or repeated in a core are a sign that something has happened there."
    </li>
    <li>
      <b>"Explain. "</b>
      "Stack up events until the pale rock lines up with the cores. A red edge shows where it doesn't. A core counts as matched at {percent(close_enough)}%."
    </li>
    <li>
      <b>"Tunnel. "</b>
      "Dig once, to where your theory puts the seam. There's a star for striking it, one for matching every core, and one for having {percent(close_enough)}% of the cliff right."
    </li>
  </ol>
}

view HardCliffs() {
  <h3>"Hard cliffs"</h3>
  <p>
    "“Hard cliff” opens another cliff of this chapter as a hard game. You have one borehole fewer, and the final tunnel can go only {words.meters(Difficulty.hard.reach)}, in place of {words.meters(Difficulty.usual.reach)}. "
    "The lost seam is always that near, and the stars count as usual. Your first borehole or tunnel on a cliff fixes whether its game is hard."
  </p>
}

view LogsAndTies() {
  <h3>"Logs and ties"</h3>
  <p>
    "Press a core in the tray to open its log, and again to close it. A log gives each bed's depth along the core, its height and its thickness. "
    "Where two beds meet that belong together, it says how much higher or lower your theory has that contact. "
    "Other contacts are marked “Fault”, “Erosion or a fault” or “Dike”."
  </p>
  <p>
    "In a log, choose a second core under “Tie to”. Lines on the cliff then join the ordinary contacts that the two share, and a list measures them. "
    "In unbroken rock, a tie's slope is the beds' dip. But a tie may cross a fault, and then its difference in height includes the slip."
  </p>
}
