// The selected garment's label: its condition, the dye pots and its story.
import ../art/fabric { Swatch }
import ../game
import ../rules/cloth { Dye }
import ../rules/rent
import ../rules/shop { dye_price }
import ../words { pence }
import ./pedigree { Pedigree }

pub view Label(id: Int) {
  live cloth = game.shop.stock.cloth_of(id)

  <section class="panel label" aria-label="The garment's label">
    <dl>
      <div><dt>"Warmth"</dt><dd>"{game.shop.warmth_of(id)}"</dd></div>
      <div><dt>"Worn"</dt><dd>"{rent.average_wear(@cloth)}%"</dd></div>
      <div><dt>"Faded"</dt><dd>"{rent.average_fade(@cloth)}%"</dd></div>
    </dl>
    <DyePots id={id}/>
    <h2>"Its story"</h2>
    <Pedigree id={id}/>
  </section>
}

view DyePots(id: Int) {
  live price = dye_price(game.shop.pattern_of(id))
  live can_dye = game.in_hand == id and @price <= game.shop.purse

  <div class="pots" role="group" aria-label="Dye pots">
    <span>"Dye for {pence(@price)}"</span>
    for dye in Dye.all {
      is_fresh = game.shop.stock.cloth_of(id).all(square => square.dye == dye and square.fade == 0)
      is_open = @can_dye and not is_fresh
      <button
        class="plain"
        aria-label="Dye it {dye.label}"
        data-tip="Dye it {dye.label}. That hides fading, but not wear."
        aria-disabled={not is_open}
        on.click={if is_open { game.play(:dye(id, dye)) }}
      >
        <Swatch dye={dye}/>
      </button>
    }
  </div>
}
