// One frame of an episode, as the player, the filmstrip and the inspector show it.
import ../rules/episode { Episode, Scene }
import ../rules/frames { Frame }
import ../rules/timecode
import ../state/document
import ../state/videos
import ./backdrops { Painting }
import ./reel { Reel }

const crew_spacing = 28.0

const crew = [
  ("Directed by", "Ines Marlowe"), ("Written by", "Tobias Okonkwo"), ("Wren", "Maya Lindqvist"),
  ("Tamsin", "Ruth Adeyemi"), ("The keeper", "Alasdair Voss"), ("Backgrounds", "Noor Haddad"),
  ("Music", "The Skerry Quartet"), ("Edited by", "June Takahashi"),
]

// Only a video needs what comes after `frame`, which is passed on to its Reel.
pub view Picture(
  episode: Episode,
  frame: Frame,
  speed: Int = 0,
  jumps: Int = 0,
  while_late: view(),
  on.busy: Bool,
) {
  if videos.of(episode) is some(file) {
    <Reel file={file} frame={frame} speed={speed} jumps={jumps} on.busy={on.busy(value)} key={file}>
      view while_late() { while_late() }
    </Reel>
  } else {
    <Sketch episode={episode} frame={frame}/>
  }
}

view Sketch(episode: Episode, frame: Frame) {
  live scene = episode.scene_at(frame)
  live backdrop = if @scene?.has_artwork == true { @scene?.backdrop } else { none }

  <svg
    class="picture"
    viewBox="0 0 320 180"
    preserveAspectRatio="xMidYMid slice"
    aria-hidden="true"
    data-shows={@scene?.kind}
    data-kind={@scene?.kind}
    data-backdrop={@backdrop}
  >
    if @scene is some(scene) {
      if scene.has_artwork {
        <Shot scene={scene} time={F64(frame - scene.span.start) / F64(frames.per_second)}/>
      } else {
        <NameCard scene={scene}/>
      }
    } else if frame < episode.length {
      <circle class="leader" cx="160" cy="90" r="58"/>
      <path class="leader" d="M0 90h102M218 90h102M160 0v32M160 148v32"/>
      <text class="slate" x="160" y="96">{timecode.write(frame)}</text>
    }
  </svg>
}

// The name is in HTML, since SVG's text doesn't wrap.
view NameCard(scene: Scene) {
  <foreignObject width="320" height="180">
    <div class="name-card">
      <small>{scene.kind.label}</small>
      <p>{scene.name}</p>
    </div>
  </foreignObject>
}

view Shot(scene: Scene, time: F64) {
  if scene.kind == :credits {
    <CreditRoll time={time}/>
  } else {
    <Painting backdrop={scene.backdrop} time={time}/>
  }
  if scene.kind == :titles {
    <text class="show" x="132" y="100">{document.season.show}</text>
  } else if scene.kind == :recap {
    <text class="previously" x="160" y="24">"PREVIOUSLY"</text>
  }
}

// Each name that leaves at the top comes round again at the bottom.
view CreditRoll(time: F64) {
  height = crew_spacing * F64(crew.size)

  for i, (job, name) in crew key i {
    risen = F64(i) * crew_spacing - time * 9.0
    y = risen - (risen / height).floor() * height - 16.0
    <text class="job" x="154" y={y}>{job}</text>
    <text class="name" x="164" y={y}>{name}</text>
  }
}
