import icons { Icon }
import widgets/dialog
import widgets/shortcuts
import ../state/keyboard

pub view HelpButton() {
  var is_open = false

  <button class="ghost icon" aria-label="Help" data-tip="Help" on.click={@is_open = true}>
    <Icon name={icons.circle_question_mark}/>
  </button>
  if @is_open {
    <dialog.Dialog class="help" aria-label="How to dig a mine" on.close={@is_open = false}>
      <h2 tabindex="-1" autofocus>"How to dig a mine"</h2>
      <ol>
        <li>
          <b>"Choose a depth and draw. "</b>
          "A stroke becomes a tunnel, and a stroke that loops becomes a chamber."
        </li>
        <li><b>"Run a tunnel off the edge "</b>"to make an entrance."</li>
        <li>
          <b>"Sink shafts. "</b>
          "They're the only way between levels. Where levels just cross, the lower one is dashed."
        </li>
        <li><b>"Hang doors "</b>"in chambers' doorways. They can be plain, locked or secret."</li>
        <li>
          <b>"Read the key. "</b>
          "It lists each chamber's exits. Point at one, or Tab to it, to see it on the map."
        </li>
        <li>
          <b>"Switch to the players' copy "</b>
          "to show, print or save just what they can reach without a secret door."
        </li>
      </ol>
      <p>
        "To draw with the keyboard, Tab to the map and steer with the arrows. Space starts a stroke and ends it, or clicks."
      </p>
      <shortcuts.Sheet commands={keyboard.commands}/>
      <footer><button on.click={@is_open = false}>"Close"</button></footer>
    </dialog.Dialog>
  }
}
