import widgets/toasts
import widgets/tooltips
import ./state/brush
import ./views/board { Board }
import ./views/key_panel { KeyPanel }
import ./views/toolbar { Depths, Toolbar }

view Page() {
  <div class="app dark">
    <header class="masthead">
      <h1>"Salt Mine " <em>"Map Brush"</em></h1>
    </header>
    <main class="desk">
      <Toolbar/>
      <Depths/>
      <Board/>
      <p class="hint">{brush.tool.hint}</p>
    </main>
    <KeyPanel/>
    <toasts.ToastList/>
    <tooltips.Tooltips/>
  </div>
}
