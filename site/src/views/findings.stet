// What the checks have found, in this episode and then in the rest of the season.
import icons { Icon }
import ../rules/checks { Finding }
import ../rules/episode { Episode }
import ../rules/fixes
import ../rules/reasons
import ../rules/standing { Concern }
import ../rules/timecode
import ../state/document
import ../state/marking
import ../state/preview
import ./zoom

pub view Findings() {
  live here = checks.findings(preview.episode)
  live elsewhere = document.season.episodes.filter(episode => {
    episode.number != preview.number and not checks.problems(episode).is_empty()
  })

  <section class="findings panel" aria-label="Checks" tabindex="-1">
    <h2 class="eyebrow">"Checks for episode {preview.number}"</h2>
    <Verdict worst={preview.standing.worst()}/>
    <ul class="here">
      // A new finding gets a new button, so that a press that began on one fix can't make another.
      for i, finding in @here key (preview.number, i, finding) {
        <Row episode={preview.episode} finding={finding}/>
      }
    </ul>
    if not @elsewhere.is_empty() {
      <h2 class="eyebrow">"Elsewhere in the season"</h2>
      <ul class="elsewhere">
        for episode in @elsewhere key episode.number {
          for i, finding in checks.problems(episode) key i {
            <Row episode={episode} finding={finding}/>
          }
        }
      </ul>
    }
  </section>
}

// Without a scene log there's no telling whether story is lost, so this doesn't say that none is.
view Verdict(worst: Concern?) {
  match worst {
    some(:problem(_)) => {}
    some(:no_markers) => <p class="verdict">
      <Icon name={icons.circle_dashed}/>
      "No markers yet. Draw some, or copy them from another episode."
    </p>
    some(:unchecked_skips) => <p class="verdict clean">
      <Icon name={icons.circle_check}/>
      "No useless buttons. Where there's no scene log, only story that you mark is safe."
    </p>
    none => <p class="verdict clean">
      <Icon name={icons.circle_check}/>"No story is lost, and every button earns its place."
    </p>
  }
}

view Row(episode: Episode, finding: Finding) {
  live is_here = episode.number == preview.number
  live severity = finding.problem.severity

  <li data-severity={@severity}>
    <p class="heading">
      <b>{@severity.label}</b>
      <button class="link" on.click={show(episode.number, finding)}>
        if not @is_here { "Episode {episode.number}, " }
        {timecode.clock(finding.span.start)}
      </button>
    </p>
    if @is_here {
      <p class="explanation">{explain(episode, finding)}</p>
      if fixes.fix_for(episode, finding) is not none {
        // The second half of a double click would land on the next finding's button.
        <button class="small mend" on.click={if event.click_count < 2 { marking.mend(finding) }}>
          {remedy(finding)}
        </button>
      }
    }
  </li>
}

fn show(number: Int, finding: Finding) {
  if number != preview.number { preview.open(number) }
  preview.pause()
  preview.seek(finding.span.start)
  zoom.focus_on(finding.span)
}

fn explain(episode: Episode, finding: Finding) -> Text {
  length = timecode.duration(finding.span.length())
  match finding.problem {
    :lost_story(scene) =>
      "A skip jumps over {length} of {reasons.scene_name(scene)}, which nobody has marked as story."
    :unmarked_recap(scene) => "A skip takes in {length} of {reasons.scene_name(scene)} with no recap marker, so it doesn't ask what the viewer has seen."
    :incomplete_recap(_, missing) => "The log says that this recap also retells {reasons.episodes(missing)}, which its marker doesn't cover."
    :too_short => "This skip lasts only {length}, so its button is gone before anyone can press it."
    :two_buttons => "A gap of {length} splits one skip into two, so viewers have to press twice."
    :short_of_the_end => "This skip lands {length} before the end, with nothing left to watch."
    :lands_early(scene) => "This skip lands with {length} of the {scene.kind.name} still to go."
    :buried(index) => "Story covers this whole {episode.markers[index].kind.name} marker, so it never gets a button."
    :covers_nothing(_) =>
      "This recap doesn't say which episodes it covers, so it's never skipped automatically."
    :story_kept(index) =>
      "Every viewer gets the {length} of story inside the {episode.markers[index].kind.name}."
  }
}

fn remedy(finding: Finding) -> Str {
  match finding.problem {
    :lost_story(_) => "Mark the scene as story"
    :unmarked_recap(_) => "Mark it as a recap"
    :incomplete_recap(_, _) => "Cover what the log says"
    :too_short | :buried(_) => "Remove the marker"
    :two_buttons => "Close the gap"
    :short_of_the_end => "Extend it to the end"
    :lands_early(_) => "Extend the marker"
    :covers_nothing(_) => "Cover every earlier episode"
    :story_kept(_) => ""
  }
}
