// The title, and the ways to other villages.
import browser
import icons { Icon }
import widgets/menus
import widgets/toasts
import ../rules/first_village { first_village }
import ../rules/puzzles
import ../rules/sketch
import ../rules/village { Village }
import ../saved
import ../venue
import ../workshop
import ./help { Help }

fn copy_link() {
  here = window.location
  if await Clipboard.write(
    "{here.origin}{here.pathname}?village={sketch.write_for_link(workshop.built)}"
  ) {
    toasts.show("A link to this village is ready to paste.", kind: :success)
  } else {
    toasts.show("This browser wouldn’t copy the link.", kind: :error)
  }
}

pub view Masthead() {
  <header>
    <h1>"A Village for a Beagle"</h1>
    if venue.current == :own {
      <VillageMenu/>
    } else {
      <button class="ghost" on.click={venue.open(:own)}>
        <Icon name={icons.arrow_left}/>"Back to my village"
      </button>
    }
    <PuzzleMenu/>
    <button class="ghost" on.click={await copy_link()}><Icon name={icons.link}/>"Share"</button>
    <Help/>
  </header>
}

view VillageMenu() {
  live last_village = workshop.holding.to_bring_back()

  <menus.Menu class="ghost">
    view label() { <Icon name={icons.house}/>"My village" }
    <menus.MenuItem on.click={workshop.replace_with(Village(workshop.built.kennel))}>
      "Start from an empty field"
    </menus.MenuItem>
    <menus.MenuItem on.click={workshop.replace_with(first_village)}>
      "Start from the first village"
    </menus.MenuItem>
    <menus.MenuItem
      disabled={@last_village is none}
      on.click={if @last_village is some(last_village) { workshop.replace_with(last_village) }}
    >
      "Bring back my last village"
    </menus.MenuItem>
  </menus.Menu>
}

view PuzzleMenu() {
  live solved = puzzles.all.count(puzzle => saved.solved.has(puzzle.title))

  <menus.Menu class="ghost" id="puzzles">
    view label() {
      <Icon name={icons.puzzle}/>"Puzzles {@solved}/{puzzles.all.size}"
    }
    for i, puzzle in puzzles.all {
      <menus.MenuItem on.click={venue.open(:puzzle(puzzle))}>
        "{i + 1}. {puzzle.title}"
        if saved.solved.has(puzzle.title) { <span class="badge success">"solved"</span> }
      </menus.MenuItem>
    }
  </menus.Menu>
}
