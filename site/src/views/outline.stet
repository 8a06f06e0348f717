import ../rules/checks
import ../rules/episode { Episode }
import ../rules/frames { Span }

// An episode as a thin bar, with its markers and any story that it loses. An episode of `longest`
// frames would fill the width.
pub view Outline(episode: Episode, longest: Int) {
  <span class="outline" style.width="{percent(episode.length, longest)}%">
    // Story is drawn last, since it wins.
    for i, marker in episode.markers.sorted_by(marker => marker.kind == :story) key i {
      <Patch span={marker.span} length={episode.length} data-kind={marker.kind}/>
    }
    for i, finding in checks.lost_story(episode) key i {
      <Patch span={finding.span} length={episode.length} data-severity="lost"/>
    }
  </span>
}

view Patch(span: Span, length: Int, ...i) {
  <i
    style.left="{percent(span.start, length)}%"
    style.width="{percent(span.length(), length)}%"
    ...
  ></i>
}

fn percent(part: Int, whole: Int) -> F64 { F64(part) * 100.0 / F64(whole) }
