// Choosing a second core for the open log, and the list of the ties to it.
import ../game/tie { Tie }
import ../state/drilling
import ../state/logbook
import ./words

pub view TieList() {
  <div class="ties">
    <label>
      "Tie to"
      <select value={logbook.tied_index} on.change={logbook.tie_to(value)}>
        <option value="">"No core"</option>
        for index, core in drilling.cores key core.name {
          if index != logbook.open_index { <option value="{index}">{core.name}</option> }
        }
      </select>
    </label>
    <p role="status">
      match logbook.ties {
        none => {}
        some([]) => "There are no ties, since these cores share no ordinary contact."
        some(
          found
        ) => "{found.size.with_noun("tie", "ties")}. A tie may cross a fault, and then its slope isn't the beds' dip."
      }
    </p>
    if logbook.ties is some(found) and not found.is_empty() {
      <ul aria-label="Ties">
        for i, tie in found key i {
          <li><b>"{rocks_of(tie)}:"</b>" {words.measures(tie)}"</li>
        }
      </ul>
    }
  </div>
}

// The younger comes first, whichever way the cores were drilled.
fn rocks_of(tie: Tie) -> Text {
  rocks = [tie.west.before, tie.west.after].sorted_by(rock => Int(rock))
  "{rocks[1].title} and {words.rock_name(rocks[0])}"
}
