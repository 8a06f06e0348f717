import widgets/tooltips
import ./views/audience { Audience }
import ./views/episodes { Episodes }
import ./views/player { Player }
import ./views/timeline { Timeline }

view Page() {
  <div class="app dark">
    <main>
      <Episodes/>
      <Player/>
      <Audience/>
      <Timeline/>
    </main>
    <tooltips.Tooltips/>
  </div>
}
