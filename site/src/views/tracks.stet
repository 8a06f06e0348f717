// The rows of the timeline that only show things: the ruler, the footage and the viewer's path.
import icons { Icon }
import ../rules/frames { Span }
import ../rules/reasons
import ../rules/timecode
import ../rules/viewport
import ../state/preview
import ../state/videos
import ./picture { Picture }
import ./zoom

// About this many pictures fit across the filmstrip.
const pictures_across = 11

// Each picture from a video opens the file for itself, which is slow.
const most_videos = 15

// Any more scenes across would be too narrow to name, and their edges would hide the footage.
const most_names = 100

// A box over as much of a span as is on the screen.
pub view Stretch(span: Span, children: view(), ...div) {
  if span.shared_with(zoom.visible) is some(shown) {
    left = viewport.percent(zoom.visible, shown.start)
    <div
      style.position="absolute"
      style.left="{left}%"
      style.width="{viewport.percent(zoom.visible, shown.end) - left}%"
      ...
    >
      children()
    </div>
  }
}

pub view Ruler() {
  <div class="ruler" aria-hidden="true">
    for tick in viewport.ticks(zoom.visible) {
      <span style.left="{viewport.percent(zoom.visible, tick)}%">{timecode.clock(tick)}</span>
    }
  </div>
}

fn pictures_in(shown: Span) -> Int {
  max(1, shown.length() * pictures_across / zoom.visible.length())
}

pub view Filmstrip() {
  live scenes = preview.episode.scenes
  live has_video = videos.of(preview.episode) is not none
  live pictures_by_scene = @scenes
    .filter_map(scene => scene.span.shared_with(zoom.visible))
    .sum(shown => pictures_in(shown))

  <div class="filmstrip">
    if @has_video and (@scenes.is_empty() or @pictures_by_scene > most_videos) {
      <EvenStrip/>
    } else if @scenes.is_empty() {
      <p class="muted">"This episode has no video and no scene log."</p>
    } else {
      <SceneStrip/>
    }
  </div>
}

// Each scene has pictures of its own.
view SceneStrip() {
  for i, scene in preview.episode.scenes key i {
    shown = scene.span.shared_with(zoom.visible) else continue
    <SceneBox name={scene.name} shown={shown}>
      <Pictures shown={shown} count={pictures_in(shown)}/>
    </SceneBox>
  }
}

// The pictures are evenly spaced, and the scenes that are wide enough are drawn over them.
view EvenStrip() {
  <Stretch span={zoom.visible} class="clip">
    <Pictures shown={zoom.visible} count={pictures_across}/>
  </Stretch>
  for i, scene in preview.episode.scenes key i {
    shown = scene.span.shared_with(zoom.visible) else continue
    if shown.length() * most_names >= zoom.visible.length() {
      <SceneBox name={scene.name} shown={shown}></SceneBox>
    }
  }
}

view SceneBox(name: Str, shown: Span, children: view()) {
  <Stretch span={shown} class="clip" title={name}>
    children()
    if not name.is_empty() { <span>{name}</span> }
  </Stretch>
}

// Each picture is from the middle of its share of the span.
view Pictures(shown: Span, count: Int) {
  for i in 0..count {
    <Picture
      episode={preview.episode}
      frame={shown.start + shown.length() * (2 * i + 1) / (2 * count)}
    />
  }
}

// The line is what the viewer watches, and each arch is a jump.
pub view ViewerPath() {
  <div class="path">
    for i, offer in preview.all_offers key i {
      <Stretch span={offer.span} class="jump" data-manner={offer.manner}>
        <span>
          if offer.manner == :automatic { <Icon name={icons.zap}/> }
          {reasons.headline(preview.episode, offer, preview.has_next)}
        </span>
      </Stretch>
    }
  </div>
}

// A band down through every row, wherever something is wrong.
pub view Warnings() {
  for i, finding in preview.standing.problems key i {
    <Stretch
      span={finding.span}
      class="warning-band"
      data-severity={finding.problem.severity}
    ></Stretch>
  }
}

pub view Playhead() {
  if zoom.shows(preview.frame) {
    <div class="playhead" style.left="{viewport.percent(zoom.visible, preview.frame)}%"></div>
  }
}
