// How to play, and the way out of a game that's going badly.
import widgets/dialog
import widgets/shortcuts
import ../game
import ../rules/cloth { threadbare_wear }
import ../rules/rent { prize }
import ../rules/shop { shop_price }
import ../words { pence }
import ./cutting_table
import ./open_at_top { OpenAtTop }

pub view Help(on.close) {
  action give_up() {
    skip if running

    if await game.ask_to_start_over(game.any_village()) { await on.close() }
  }

  <dialog.Dialog id="help" class="roomy wide" aria-labelledby="help-title" on.close={on.close()}>
    <OpenAtTop id="help"/>
    // This is for reading, so the focus starts at its title, where Enter presses nothing.
    <h2 id="help-title" tabindex="-1" autofocus>"Make every bolt last"</h2>
    <p>"Have {pence(shop_price)} in the purse after twelve seasons, and the shop is yours."</p>
    <div class="lessons">
      <Lesson title="Rent">
        "Choose a garment, and each customer says what they'd pay. It has to fit, and be warm "
        "enough for the season. If it isn't what they came for, they make do at half price."
      </Lesson>
      <Lesson title="Recut">
        "Shoulders and hems wear first. Pin smaller patterns over what's sound, and cut. Squares "
        "keep their wear, and at {threadbare_wear}% they're threadbare and can't be sewn."
      </Lesson>
      <Lesson title="Waste nothing">
        "Offcuts go in the scrap bag, to be sewn as patchwork. Dye hides fading, and people pay "
        "extra for their favorite color. Patches are sold, not rented."
      </Lesson>
      <Lesson title="Cloth only gets smaller">
        "A scrap can be sewn only into a pattern with fewer squares than the last garment that held "
        "it. So a bolt's offcuts can make a cloak, and a cloak's scraps can't. "
        "Nothing is smaller than a patch, so a patch can't be unpicked."
      </Lesson>
      <Lesson title="Take orders">
        "Rent out anything but an uncut wrap, and if that villager's next visit is within four "
        "seasons and for something smaller, they order it. They pay double if its every square was "
        "in the garment that they wore. It must still fit and be warm enough."
      </Lesson>
      <Lesson title="Fill them">
        "Choose an order to mark its squares, and cut from those, or have the scrap bag sew for it. "
        "If the customer takes something else or isn't served, the order lapses, at no cost."
      </Lesson>
      <Lesson title="Count the lives">
        "A garment lives a life each time that it, or anything cut from it, goes home with a "
        "customer, and a patchwork starts afresh. Whoever takes it for its ninth life pays "
        "{pence(prize)} more, after any doubling. An uncut wrap never wins that."
      </Lesson>
      <Lesson title="Change your mind">
        "Until the season ends, Take back refunds a rental or a patch, and keeps your other moves. "
        "It's refused if you needed that money for something since, or if it would move the "
        "ninth-life prize."
      </Lesson>
    </div>
    <details>
      <summary>"Keys at the cutting table"</summary>
      <shortcuts.Sheet commands={cutting_table.keys}/>
    </details>
    <footer>
      <button on.click={give_up()}>"New game"</button>
      <button class="primary" on.click={on.close()}>"Back to the shop"</button>
    </footer>
  </dialog.Dialog>
}

view Lesson(title: Str, children: view()) {
  <section><h3>{title}</h3><p>children()</p></section>
}
