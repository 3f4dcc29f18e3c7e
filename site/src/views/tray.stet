// The cores laid out side by side, and the key to their colors.
import icons { Icon }
import ../art/pigment
import ../game/beds
import ../game/core { Core, percent }
import ../game/log
import ../game/runs
import ../geology/history { rock_at }
import ../geology/rock { Rock }
import ../state/drilling
import ../state/logbook
import ../state/notebook
import ./words

pub view Legend() {
  <div class="legend">
    <ol aria-label="The rocks: basalt, and then the beds from youngest to oldest">
      for rock in Rock.all.reversed() key rock {
        <li><Strip rocks={[some(rock)]}/>{rock.title}</li>
      }
    </ol>
  </div>
}

pub view Tray() {
  <ul class="tray" aria-label="Cores">
    for index, core in drilling.cores key core.name { <CoreCard core={core} index={index}/> }
  </ul>
}

view CoreCard(core: Core, index: Size) {
  live is_matched = core.is_matched_by(notebook.events)
  live is_open = logbook.open_index == index
  live logged = log.rows(core).map(row => words.rock_name(row.rock))
  live missing = beds.missing(core)
  live repeated = beds.repeated(core)

  <li class="core" class.matched={@is_matched}>
    <header>
      <button
        class="plain"
        aria-label="Log of {core.name}"
        aria-expanded={@is_open}
        on.click={if @is_open { logbook.close() } else { logbook.open(index) }}
      >
        <b>{core.name}</b>
        <Icon name={icons.scroll_text}/>
      </button>
      " "
      <span class="agreement">
        "{percent(core.agreement(notebook.events))}%"
        <Icon name={if @is_matched { icons.check } else { icons.equal_not }}/>
      </span>
    </header>
    <div class="strips" role="img" aria-label="{core.name} has {@logged.join(", ")}">
      <span>"real"</span>
      <Strip rocks={core.samples.map(sample => sample.rock)}/>
      <span>"yours"</span>
      <Strip rocks={core.samples.map(sample => rock_at(notebook.events, sample.at))}/>
    </div>
    if not @missing.is_empty() { <p>"Missing: {words.rock_names(@missing)}"</p> }
    if not @repeated.is_empty() { <p>"Repeated: {words.rock_names(@repeated)}"</p> }
  </li>
}

view Strip(rocks: List<Rock?>) {
  <svg viewBox="0 0 {rocks.size} 1" preserveAspectRatio="none" aria-hidden="true">
    for i, run in runs.of(rocks) key i {
      rock = run.value else continue
      (red, green, blue) = pigment.channels(rock)
      <rect x={run.start} width={run.size} height="1" fill="rgb({red} {green} {blue})"/>
    }
  </svg>
}
