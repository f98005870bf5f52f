import widgets/dialog
import widgets/toasts
import widgets/tooltips
import ./state/brush
import ./state/keyboard
import ./state/store
import ./views/board { Board }
import ./views/key_panel { KeyPanel }
import ./views/masthead { Masthead }
import ./views/toolbar { Depths, Toolbar }

view Page() {
  <div
    class="app dark"
    class.for-players={store.is_for_players}
    on.keydown={keyboard.run_shortcut(event)}
  >
    <Masthead/>
    <main class="desk">
      <Toolbar/>
      <Depths/>
      <Board/>
      <p class="hint">
        if store.is_for_players {
          "This is the players' copy. It can be zoomed, moved, printed and saved, but not changed."
        } else {
          {brush.tool.hint}
        }
      </p>
    </main>
    if not store.is_for_players { <KeyPanel/> }
    <dialog.ConfirmDialog/>
    <toasts.ToastList/>
    <tooltips.Tooltips/>
  </div>
}
