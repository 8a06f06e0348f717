// Who the preview follows, and what each of the episode's skips will do for them.
import icons { Icon }
import ../rules/checks
import ../rules/frames
import ../rules/offers { Offer }
import ../rules/reasons
import ../rules/timecode
import ../rules/viewer { Persona, Viewer }
import ../state/document
import ../state/preview

pub view Audience() {
  <section class="audience panel" aria-label="Viewer">
    <header>
      <h2 class="eyebrow">"Watching as"</h2>
      <button
        class="ghost small"
        data-tip="Stop at this frame, and come back another day"
        on.click={preview.leave_and_resume()}
      >
        <Icon name={icons.history}/>"Leave and resume"
      </button>
    </header>
    <div class="personas" role="group" aria-label="Persona">
      for persona in Persona.all {
        <button
          class="small"
          aria-pressed={persona == preview.persona and preview.is_in_character}
          data-tip={persona.story}
          on.click={preview.choose(persona)}
        >
          {persona.label}
        </button>
      }
    </div>
    <History viewer={preview.viewer}/>
    <Journey/>
  </section>
}

view History(viewer: Viewer) {
  fn toggle_seen(number: Int) {
    var changed = copy viewer
    changed.set_seen(number, not viewer.seen.has(number))
    preview.set_viewer(changed)
  }

  <div class="history">
    <span class="muted">"Has seen"</span>
    <div class="chips seen" role="group" aria-label="Has seen">
      for number in 1..=document.season.episodes.size {
        <button
          aria-label="Has seen episode {number}"
          aria-pressed={viewer.seen.has(number)}
          on.click={toggle_seen(number)}
        >
          "{number}"
        </button>
      }
    </div>
    <span class="muted">"In a row"</span>
    <div class="chips streak" role="group" aria-label="Episodes in a row">
      for count, label in ["1st", "2nd", "3rd+"] key count {
        <button
          aria-pressed={min(viewer.in_a_row, 3) == count + 1}
          on.click={preview.set_viewer(Viewer { ..viewer, in_a_row: count + 1 })}
        >
          {label}
        </button>
      }
      <label class="autoplay">
        <input
          type="checkbox"
          role="switch"
          on.keydown.space={event.stop_propagation()}
          checked={viewer.autoplays}
          on.change={preview.set_viewer(Viewer { ..viewer, autoplays: checked })}
        />
        "Autoplay"
      </label>
    </div>
  </div>
}

view Journey() {
  live exact = preview.all_offers.sum(offer => Int(offer.span.length()))

  // This is in whole seconds, so that the two totals add up to the length that's shown.
  live skipped = @exact - @exact % frames.per_second
  live lost = checks.lost_frames(preview.episode)

  <ol class="journey" aria-label="Skips">
    for i, offer in preview.all_offers key i { <Stop offer={offer}/> }
    if preview.all_offers.is_empty() {
      <li class="nothing muted">"No skips here, so they watch every frame."</li>
    }
  </ol>
  <dl class="totals">
    <div><dt>"Watches"</dt><dd>{timecode.clock(preview.episode.length - @skipped)}</dd></div>
    <div><dt>"Can skip"</dt><dd>{timecode.clock(@skipped)}</dd></div>
    <div class.is-lost={@lost > 0}>
      <dt>"Story lost"</dt>
      <dd>
        if @lost > 0 {
          {timecode.duration(@lost)}
        } else if preview.standing.has(:unchecked_skips) {
          "Unknown"
        } else {
          "None"
        }
      </dd>
    </div>
  </dl>
}

view Stop(offer: Offer) {
  live icon = match offer.manner {
    :button => icons.mouse_pointer_click
    :automatic => icons.zap
    :countdown => icons.timer
  }

  <li>
    <button
      class="plain"
      aria-current={offer.span.has(preview.frame)}
      on.click={preview.seek(offer.span.start)}
    >
      <Icon name={@icon}/>
      <b>{reasons.headline(preview.episode, offer, preview.has_next)}</b>
      <time class="muted">{timecode.clock_range(offer.span)}</time>
      <small class="muted">{reasons.why(preview.episode, offer, preview.viewer)}</small>
      for i, finding in preview.lost_story key i {
        if finding.problem is :lost_story(scene) and finding.span.overlaps(offer.span) {
          <em>
            "Jumps over {timecode.duration(finding.span.length())} of {reasons.scene_name(scene)}."
          </em>
        }
      }
    </button>
  </li>
}
