import widgets/dialog
import widgets/toasts
import widgets/tooltips
import ./state/brush
import ./state/keyboard
import ./views/board { Board }
import ./views/key_panel { KeyPanel }
import ./views/masthead { Masthead }
import ./views/toolbar { Depths, Toolbar }

view Page() {
  <div class="app dark" on.keydown={keyboard.run_shortcut(event)}>
    <Masthead/>
    <main class="desk">
      <Toolbar/>
      <Depths/>
      <Board/>
      <p class="hint">{brush.tool.hint}</p>
    </main>
    <KeyPanel/>
    <dialog.ConfirmDialog/>
    <toasts.ToastList/>
    <tooltips.Tooltips/>
  </div>
}
