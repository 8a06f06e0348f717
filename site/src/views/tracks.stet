// The rows of the timeline that only show things: the ruler, the footage and the viewer's path.
import icons { Icon }
import ../rules/checks
import ../rules/frames { Span }
import ../rules/reasons
import ../rules/timecode
import ../rules/viewport
import ../state/preview
import ../state/videos
import ./picture { Picture }
import ./zoom

// About this many pictures fit across the filmstrip.
const pictures_across = 11

// A box over as much of a span as is on the screen.
pub view Stretch(span: Span, children: view(), ...div) {
  if span.shared_with(zoom.visible) is some(shown) {
    left = viewport.percent(zoom.visible, shown.start)
    <div
      style.position="absolute"
      style.left="{left}%"
      style.width="{viewport.percent(zoom.visible, shown.end) - left}%"
      ...
    >
      children()
    </div>
  }
}

pub view Ruler() {
  <div class="ruler" aria-hidden="true">
    for tick in viewport.ticks(zoom.visible) {
      <span style.left="{viewport.percent(zoom.visible, tick)}%">{timecode.clock(tick)}</span>
    }
  </div>
}

pub view Filmstrip() {
  <div class="filmstrip">
    if not preview.episode.scenes.is_empty() {
      for i, scene in preview.episode.scenes key i {
        if scene.span.shared_with(zoom.visible) is some(shown) {
          <Clip name={scene.name} shown={shown}/>
        }
      }
    } else if videos.of(preview.episode) is not none {
      <Clip name="" shown={zoom.visible}/>
    } else {
      <p class="muted">"This episode has no video and no scene log."</p>
    }
  </div>
}

view Clip(name: Str, shown: Span) {
  live count = max(1, shown.length() * pictures_across / zoom.visible.length())

  <Stretch span={shown} class="clip" title={name}>
    for i in 0..@count {
      <Picture
        episode={preview.episode}
        frame={shown.start + shown.length() * (2 * i + 1) / (2 * @count)}
      />
    }
    if not name.is_empty() { <span>{name}</span> }
  </Stretch>
}

// The line is what the viewer watches, and each arch is a jump.
pub view ViewerPath() {
  <div class="path">
    for i, offer in preview.all_offers key i {
      <Stretch span={offer.span} class="jump" data-manner={offer.manner}>
        <span>
          if offer.manner == :automatic { <Icon name={icons.zap}/> }
          {reasons.headline(preview.episode, offer, preview.has_next)}
        </span>
      </Stretch>
    }
  </div>
}

// A band down through every row, wherever something is wrong.
pub view Warnings() {
  for i, finding in checks.problems(preview.episode) key i {
    <Stretch
      span={finding.span}
      class="warning-band"
      data-severity={finding.problem.severity}
    ></Stretch>
  }
}

pub view Playhead() {
  if zoom.shows(preview.frame) {
    <div class="playhead" style.left="{viewport.percent(zoom.visible, preview.frame)}%"></div>
  }
}
