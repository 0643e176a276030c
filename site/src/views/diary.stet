// The story of the beagle's morning, as far as it has got.
import ../workshop
import ../rules/walk { Chapter, Walk }
import ../show
import ../words

live chapters: List<Chapter> = show.round.walk?.chapters else []

pub view Diary() {
  if workshop.is_changed_since_round {
    <p class="aside">
      "The dots show tomorrow’s routes. Start a new day to see what Biscuit makes of them."
    </p>
  } else if show.phase == :errands {
    <p class="aside">
      "The villagers are on their errands, and Biscuit is asleep. His turn comes at dawn."
    </p>
  } else if show.is_at_kennel {
    <p class="aside">
      "Yesterday’s errands are still on the ground. Let Biscuit out, and he’ll follow each scent "
      "back to where it began. Then change the village to give him a better story."
    </p>
  } else if @chapters.is_empty() and show.phase == :breakfast {
    <p class="aside">
      "He found nothing to follow. He needs a trail within three paces of his kennel."
    </p>
  }
  if show.phase == :breakfast and show.round.walk is some(walk) { <Missed walk={walk}/> }
  <ol class="chapters">
    for i, chapter in @chapters key i { <Entry chapter={chapter}/> }
  </ol>
}

view Entry(chapter: Chapter) {
  <li class.lost={chapter.ending is not :found(_)}>
    <span class="swatch" style.background-color={chapter.chase.scent.color}></span>
    <div><p>{words.headline(chapter)}</p><small>{words.detail(chapter)}</small></div>
    if chapter.ending is :found(points) { <b>"+{points}"</b> }
  </li>
}

view Missed(walk: Walk) {
  missed = walk.missed()

  if missed.is_empty() { return }

  <ul class="missed">
    for source in missed key source {
      <li><b>"Missed {source.place}:"</b>" {words.why_missed(walk, source)}."</li>
    }
  </ul>
}
