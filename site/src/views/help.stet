// How the valley works, and what its marks mean.
import widgets/dialog { Dialog }
import widgets/shortcuts
import ../commands
import ../tastes { Grain }
import ./bars { keys_hint }
import ./labels { Swatch }

pub view Help(on.close) {
  <Dialog class="help" aria-label="How it works" on.close={on.close()}>
    // Otherwise the focus would go to Keys, and scroll a low window down to it.
    <h2 tabindex="-1" autofocus>"How it works"</h2>
    <p>
      "Each grower has one cart, and wants the nearest mill by road. Each mill wants near farms too, "
      "but will look a kilometer farther for its favorite grain, which is shown on its label."
    </p>
    <p class="row">
      for grain in Grain.all {
        <span class="grain"><Swatch grain={grain}/>{grain.name}</span>
      }
    </p>
    <p>
      "Growers send offers. A mill holds the ones it likes best, up to its number of places, and turns "
      "the rest away to try their next choice. Nothing is final until everyone has an answer, which is "
      "why this is called " <i>"deferred acceptance"</i> "."
    </p>
    <ul>
      <li>"An " <b>"envelope"</b> " is an offer, and a flying " <b>"cross"</b> " is a refusal."</li>
      <li>"A " <b>"diamond"</b> " is a mill with room, calling someone from its waiting list."</li>
      <li>"A " <b>"string of beads"</b> " runs from a grower to the one that it made move."</li>
      <li>
        "A " <b>"pale field"</b> " awaits an answer, and a " <b>"gray field"</b> " is unplaced."
      </li>
      <li>"A " <b>"white flag"</b> " marks a field whose grain you chose."</li>
    </ul>
    <p>
      "Click a field to choose its crop. On " <b>"Rotate"</b> ", it grows whatever each year sows "
      "in it. Choose a grain, and it grows that at once and in every later year, and the mills "
      "judge it by that. Go back to Rotate, and it has this year's crop again."
    </p>
    <p>
      "A load that's in is never taken back. Once the first has arrived, a change that would alter the "
      "haul ends the year instead, and carts on their way count as delivered. The next year begins at "
      "once with your change, the same crops and any leak. Undo and redo never turn the year back."
    </p>
    <p>
      "Once offers settle after a change or a leak, press " <b>"moved"</b> ", or M, to read "
      <b>"the story"</b>
      ": who moved, why, and whether it helped. The map shows each step as it then "
      "stood. Fields that moved have a white border, and a click on one finds it in the story. The "
      "step's own fields and mill are ringed in yellow, and beads trace the chain that led there."
    </p>
    <p>
      "Go through it with Back and Next, the arrow keys or a click on a step, or let Replay (R) do it. "
      "Time stands still and the map can't be edited until you close the story or press Escape."
    </p>
    <p>
      "Try taking one place from a mill, cutting a bridge, or building a mill on an island of color. Scroll or pinch to zoom."
    </p>
    <details>
      <summary>"Keys"</summary>
      <p>"Tab to the valley to work on it with the keyboard. {keys_hint}"</p>
      <p>"Once a card is open, Tab on past the bottom bar to reach its buttons."</p>
      <shortcuts.Sheet commands={commands.all}/>
    </details>
    <footer><button class="primary" on.click={on.close()}>"Back to the valley"</button></footer>
  </Dialog>
}
