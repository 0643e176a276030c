// The rules, in the player's words.
import icons { Icon }
import widgets/dialog
import widgets/shortcuts
import ../keys
import ../rules/nose { casting_range }
import ../rules/plan { earliest_hour, latest_hour, most_calls }
import ../rules/tally { points_per_source }
import ../rules/walk { paces_before_breakfast }

pub view Help() {
  var is_open = false

  <button class="ghost" on.click={@is_open = true}><Icon name={icons.book_open}/>"Rules"</button>
  if @is_open {
    <dialog.Dialog class="help" aria-label="Rules" on.close={@is_open = false}>
      <header>
        <h2>"How a beagle reads a village"</h2>
        <button on.click={@is_open = false}>"Close"</button>
      </header>
      <h3>"By day"</h3>
      <p>
        "Each resident picks up the scent of every door that they call at, and treads it along "
        "the rest of their way. They take the easiest route, so cobbles tempt them and streams "
        "put them off. Every step wears some scent off their shoes, and grass wears off more "
        "than stone."
      </p>
      <h3>"Planning the errands"</h3>
      <p>
        "In the Errands tab, pick a resident. Set when they leave, from {earliest_hour}:00 to "
        "{latest_hour}:00, and give them up to {most_calls} calls, at shops or other people’s homes. "
        "To move a call, drag it, or press Enter on its handle, then the arrow keys and Enter. A "
        "step takes five minutes, and a call fifteen. They skip a place that isn’t built, has no "
        "way through, or is too far to be home before 23:00, and try the next. Changes begin with "
        "the next new day, and “Usual errands” resets one resident. So does clearing their home. "
        "A puzzle’s errands can’t be changed."
      </p>
      <h3>"By night"</h3>
      <p>
        "Trails only fade. Grass holds one four times as long as stone does, and water holds none. "
        "A shower rinses the village as each new day begins."
      </p>
      <h3>"In the morning"</h3>
      <p>
        "Biscuit follows the strongest scent that he hasn’t yet traced, back the way it came. If "
        "there’s none, he makes for the richest spot within {casting_range} paces. If the open "
        "ground has nothing, he tries doors, and crosses his kennel. A door scores only when its "
        "own scent leads him there. He won’t swim, or follow a scent over the same ground twice "
        "with no find in between. After {paces_before_breakfast} paces it’s time for breakfast."
      </p>
      <h3>"The trot home"</h3>
      <p>
        "When he finds nothing more to follow, he trots back to his kennel by the shortest way "
        "that crosses no scent that he could follow, round streams, trees and buildings. Those "
        "paces count toward his {paces_before_breakfast}, and earn no points. If he missed a "
        "source, a “?” marks the spot that he left. If a scent lies across every way home, he "
        "waits to be fetched. If there’s no way home at all, he stays where he is too."
      </p>
      <h3>"The score"</h3>
      <p>
        "Each source scores once: {points_per_source} points, and one more for every scent under "
        "every pace of the trail that led there. Losing a trail loses those points. So build for "
        "long, unbroken ways that many people share."
      </p>
      <shortcuts.Sheet commands={keys.commands}/>
    </dialog.Dialog>
  }
}
