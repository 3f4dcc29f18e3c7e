// The title, and the ways to get to another cliff.
import browser
import icons { Icon }
import widgets/menus
import widgets/toasts
import ../game/chapter { Chapter }
import ../state/address
import ../state/session
import ./help

pub view Masthead() {
  <header class="masthead">
    <h1>"The Seam That Vanished"</h1>
    <menus.Menu class="ghost" aria-label="Chapters">
      view label() {
        <Icon name={icons.book_open}/> <span class="wide-only">"Chapters"</span>
      }
      for choice in Chapter.all key choice { <ChapterLink choice={choice}/> }
    </menus.Menu>
    <button
      class="ghost"
      aria-label="New cliff"
      data-tip="Another puzzle in this chapter"
      on.click={session.open_another_cliff(:usual)}
    >
      <Icon name={icons.dices}/>
      <span class="wide-only">"New cliff"</span>
    </button>
    <button
      class="ghost"
      aria-label="Hard cliff"
      data-tip="Another, with one borehole fewer and a shorter tunnel"
      on.click={session.open_another_cliff(:hard)}
    >
      <Icon name={icons.flame}/>
      <span class="wide-only">"Hard cliff"</span>
    </button>
    <button
      class="ghost"
      aria-label="Share"
      data-tip="Copy a link to this cliff"
      on.click={await share()}
    >
      <Icon name={icons.link}/>
      <span class="wide-only">"Share"</span>
    </button>
    <button class="ghost" aria-label="How to play" on.click={help.open()}>
      <Icon name={icons.circle_help}/>
      <span class="wide-only">"How to play"</span>
    </button>
  </header>
}

view ChapterLink(choice: Chapter) {
  live stars = session.career.stars_in(choice)

  <menus.MenuLink href={address.of(session.career.puzzle_in(choice))}>
    <span class.current-chapter={choice == session.chapter}>
      "{choice.number()}. {choice.title} "
    </span>
    <span class="best" role="img" aria-label={@stars.with_noun("star", "stars")}>
      "{"★".repeat(@stars)}{"☆".repeat(3 - @stars)}"
    </span>
  </menus.MenuLink>
}

fn share() {
  if await Clipboard.write(window.location.href) {
    toasts.show("Link copied. It opens this cliff, without your cores or your theory.")
  } else {
    toasts.show("This browser wouldn't copy the link. It's in the address bar.", kind: :warning)
  }
}
