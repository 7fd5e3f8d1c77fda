// How to play.
import icons { Icon }
import widgets/dialog
import widgets/shortcuts
import ./commands
import ./rules/stroke { crumb }
import ./rules/thumb { thumb_reach }

pub view Help() {
  var is_open = false

  <button
    class="ghost icon"
    aria-label="How to play"
    data-tip="How to play"
    on.click={@is_open = true}
  >
    <Icon name={icons.circle_question_mark}/>
  </button>
  if @is_open {
    <dialog.Dialog class="help" aria-label="The apprentice's lesson" on.close={@is_open = false}>
      <h2 tabindex="-1" autofocus>"A circle only works if it has an opening"</h2>
      <p>
        "So you can't keep the imps out. You can only make their walk last from midnight until cockcrow."
      </p>
      <ul>
        <li>
          "Each imp takes the shortest way that it fits through, which its dots show. Thin imps slip through cracks, but fat ones are quicker."
        </li>
        <li>"Furniture is free wall. Run your strokes right onto it, to be sure of the join."</li>
        <li>
          "A stroke that would seal an imp out is refused. While you draw, a ring shows about how much room the fattest one needs."
        </li>
        <li>
          "A stroke costs its length on bare floor, and {crumb / 10} inches more. The rag gives all of that back."
        </li>
        <li>
          "The thumb rubs out just the bit of a stroke that's within {thumb_reach} inches, and gives back its length. If that splits the stroke, the new one costs its {crumb / 10} inches."
        </li>
        <li>
          "Your score is the minutes until the first imp gets to the bed. Once you can last the night, see how many you can have to spare."
        </li>
        <li>
          "The Spare Room is yours to furnish. Once it lasts until dawn, copy a dare, and send the link to a friend."
        </li>
      </ul>
      <details>
        <summary>"Keys"</summary>
        <p>
          "On the floor, the arrows move your hand, finely with Shift, and Space presses or lifts it."
        </p>
        <shortcuts.Sheet commands={commands.keyed}/>
      </details>
      <button class="primary" on.click={@is_open = false}>"Take up the chalk"</button>
    </dialog.Dialog>
  }
}
