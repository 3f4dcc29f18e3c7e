import ../geology/dial { settings }
import ../geology/event { Event }
import ./words

// An event's settings in words. A line breaks between two settings, and never inside one.
pub view Details(happening: Event) {
  live all = settings(happening)

  <small>
    for i, setting in @all {
      <span class="unbroken">
        {words.reading(setting)} if i + 1 < @all.size { "," }
      </span>
      " "
    }
  </small>
}
