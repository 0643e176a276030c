// The story of the beagle's morning, as far as it has got.
import browser
import ../entries { Entry }
import ../paint/thumbnail
import ../rules/diary { Chapter }
import ../rules/walk { Walk }
import ../show
import ../venue
import ../words
import ../workshop

live chapters: List<Chapter> = show.round.walk?.diary.chapters else []

pub view Diary() {
  task show_latest {
    restart on @chapters.size, show.phase, workshop.is_changed_since_round

    await next_draw()
    leaf = document.element("div.leaf")
    leaf.scroll_top = if @chapters.is_empty() { 0 } else { leaf.scroll_height }
  }

  <ol class="chapters">
    for i, entry in entries.of(@chapters) key i { <EntryRow entry={entry}/> }
  </ol>
  if show.phase == :errands {
    <p class="aside">
      "The villagers are on their errands, and Biscuit is asleep. His turn comes at dawn."
    </p>
  } else if show.is_at_kennel {
    <Welcome/>
  } else if show.phase == :breakfast and show.round.walk is some(walk) {
    if walk.paces() == 0 {
      <p class="aside">
        "He found nothing to follow. He needs a trail within three paces of his kennel."
      </p>
    }
    if walk.trot() is some(trot) { <p class="trot">{words.trot_text(trot)}</p> }
    <Missed walk={walk}/>
  }
  if workshop.is_changed_since_round {
    <p class="aside">
      "The dots show the new routes. Start a new day to see what Biscuit makes of them."
    </p>
  }
}

view Welcome() {
  if venue.current == :own {
    <canvas
      class="portrait"
      role="img"
      aria-label="Biscuit the beagle"
      on.mount={thumbnail.show_portrait(element)}
    ></canvas>
    <p class="aside">"This is Biscuit. To him, a village is a record of who went where."</p>
  }
  <p class="aside">
    "The ribbons are what’s left of yesterday’s errands. Let him out, and he’ll follow them "
    "back to where they began. Then change the village to give him a better story."
  </p>
}

view EntryRow(entry: Entry) {
  chapter = entry.first()

  <li class.lost={chapter.ending is not :found(_)}>
    <span class="swatch" style.background-color={chapter.chase.scent.color}></span>
    <div><p>{entry.headline()}</p><small>{entry.detail()}</small></div>
    if chapter.ending is :found(_) { <b>"+{entry.points()}"</b> }
  </li>
}

view Missed(walk: Walk) {
  missed = walk.missed()

  if missed.is_empty() { return }

  <ul class="missed">
    for source in missed key source {
      <li><b>"Missed {source.place}:"</b>" {words.why_missed(walk, source)}."</li>
    }
  </ul>
}
