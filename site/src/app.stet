import widgets/tooltips
import ./state/dragging
import ./views/audience { Audience }
import ./views/episodes { Episodes }
import ./views/findings { Findings }
import ./views/player { Player }
import ./views/timeline { Timeline }
import ./views/top_bar { TopBar }

view Page() {
  <div class="app dark" on.keydown.escape={dragging.cancel()}>
    <TopBar/>
    <main>
      <Episodes/>
      <Player/>
      <Audience/>
      <Timeline/>
      <Findings/>
    </main>
    <tooltips.Tooltips/>
  </div>
}
