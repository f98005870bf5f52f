import widgets/toasts
import widgets/tooltips
import ./state/brush
import ./state/keyboard
import ./views/board { Board }
import ./views/help { HelpButton }
import ./views/key_panel { KeyPanel }
import ./views/toolbar { Depths, Toolbar }

view Page() {
  <div class="app dark" on.keydown={keyboard.run_shortcut(event)}>
    <header class="masthead">
      <h1>"Salt Mine " <em>"Map Brush"</em></h1>
      <HelpButton/>
    </header>
    <main class="desk">
      <Toolbar/>
      <Depths/>
      <Board/>
      <p class="hint">{brush.tool.hint}</p>
    </main>
    <KeyPanel/>
    <toasts.ToastList/>
    <tooltips.Tooltips/>
  </div>
}
