// The open core's log: a tall column with a row for each rock, and a note at each contact.
import icons { Icon }
import ../art/pigment
import ../game/contact { Contact, Standing, contacts }
import ../game/core { Core }
import ../game/log
import ../state/logbook
import ../state/notebook
import ./tie_list { TieList }
import ./words

// A row is drawn to this scale, unless its words need more room.
const centimeters_per_pixel = 40

pub view LogSheet() {
  if logbook.opened is some(core) { <Sheet key={core.name} core={core}/> }
}

view Sheet(core: Core) {
  <section class="log" id="log" aria-labelledby="log-title" on.keydown.escape={put_away()}>
    <header>
      <h2 id="log-title" tabindex="-1" autofocus on.mount={Window.scroll_into_view("log")}>
        "{core.name}'s log"
      </h2>
      <button class="ghost icon small" aria-label="Close the log" on.click={put_away()}>
        <Icon name={icons.x}/>
      </button>
    </header>
    <div class="pages" tabindex="0" role="group" aria-labelledby="log-title">
      <TieList/>
      <Column core={core}/>
    </div>
  </section>
}

// The focus goes back to the core in the tray.
fn put_away() {
  if logbook.open_index is some(index) { Window.focus_match(".tray button", index) }
  logbook.close()
}

view Column(core: Core) {
  live rows = log.rows(core)
  live found = contacts(core)

  <ol class="column" aria-label="Rows, from the core's start">
    for row in @rows {
      <li style.min-height="{row.thickness / centimeters_per_pixel}px">
        if row.rock is some(rock) {
          (red, green, blue) = pigment.channels(rock)
          <span class="swatch" style.background-color="rgb({red} {green} {blue})"></span>
        }
        if @found.first_where(it => it.index == row.start) is some(top) {
          <ContactNote found={top}/>
        }
        <p class="bed">
          <b>{row.rock?.title else "Open air"}</b>
          " {words.thickness(row)} thick "
          <small>"Depth {words.tenths(row.depth)}, height {words.tenths(row.at.y)}"</small>
        </p>
      </li>
    }
  </ol>
  if @rows.last() is some(last) {
    <p class="ending">"Ends at depth {words.tenths(last.depth + last.thickness)}"</p>
  }
}

view ContactNote(found: Contact) {
  match found.nature() {
    :ordinary => <StandingNote standing={found.standing(notebook.events)}/>
    :fault => <p class="contact marked">"Fault"</p>
    :erosion_or_fault => <p class="contact marked">"Erosion or a fault"</p>
    :dike => <p class="contact marked">"Dike"</p>
  }
}

view StandingNote(standing: Standing) {
  <p class="contact" class.agreed={standing == :agrees}>
    match standing {
      :agrees => "Your theory agrees"
      :off(up) => "Your theory has it {words.meters(up.abs())} {words.higher_or_lower(up)}"
      :absent => "Your theory has none above or below"
    }
  </p>
}
