import widgets/tooltips
import ./views/player { Player }

view Page() {
  <div class="app dark">
    <main>
      <Player/>
    </main>
    <tooltips.Tooltips/>
  </div>
}
