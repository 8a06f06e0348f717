// The season at a glance, with every episode drawn to the same scale.
import icons { Icon }
import ../rules/copying { Anchor }
import ../rules/episode { Episode }
import ../rules/standing { Standing }
import ../rules/timecode
import ../state/dialogs
import ../state/document
import ../state/preview
import ./outline { Outline }

pub view Episodes() {
  var anchor = Anchor.start
  live longest = document.season.episodes.map(episode => Int(episode.length)).max() else 1

  <section class="episodes panel" aria-label="Episodes">
    <header>
      <h2 class="eyebrow">"Episodes"</h2>
      <div class="chips" role="group" aria-label="Line up by">
        <button
          aria-pressed={@anchor == :start}
          on.click={@anchor = :start}
          data-tip="Line the episodes up by their starts"
        >
          "Starts"
        </button>
        <button
          aria-pressed={@anchor == :end}
          on.click={@anchor = :end}
          data-tip="Line the episodes up by their ends"
        >
          "Ends"
        </button>
      </div>
    </header>
    <ol>
      for episode in document.season.episodes key episode.number {
        <li>
          <button
            class="plain"
            aria-label="Episode {episode.number}: {episode.title}"
            aria-current={episode.number == preview.number}
            on.click={if episode.number != preview.number { preview.open(episode.number) }}
          >
            <span class="ordinal">"{episode.number}"</span>
            <b>{episode.title}</b>
            <Badge episode={episode}/>
            <span class="bar" class.from-end={@anchor == :end}>
              <Outline episode={episode} longest={@longest}/>
            </span>
            <time class="muted">{timecode.clock(episode.length)}</time>
          </button>
        </li>
      }
    </ol>
    <button class="ghost small add" on.click={dialogs.open(:add_episode)}>
      <Icon name={icons.plus}/>"Add an episode"
    </button>
  </section>
}

// How many problems the episode has, in the color of the worst.
view Badge(episode: Episode) {
  live standing = Standing(episode)

  match @standing.worst() {
    some(:problem(severity)) => <span class="standing count" data-severity={severity}>
      "{@standing.problems.size}"
    </span>
    some(:no_markers) => <span class="standing muted">"Unmarked"</span>
    some(:unchecked_skips) => <span class="standing muted">"Unchecked"</span>
    none => <span class="standing clean">"✓"</span>
  }
}
