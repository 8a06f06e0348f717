import widgets/tooltips
import ./views/audience { Audience }
import ./views/episodes { Episodes }
import ./views/player { Player }

view Page() {
  <div class="app dark">
    <main>
      <Episodes/>
      <Player/>
      <Audience/>
    </main>
    <tooltips.Tooltips/>
  </div>
}
