// The middle of the workshop, which holds whatever is selected.
import ../art/fabric { Swatch }
import ../game
import ../rules/cloth { Percent, condition_of }
import ../rules/prospects
import ../rules/shop { Shop }
import ../words { pence }
import ./cutting_table { CuttingTable }
import ./scrap_bag { ScrapBag }
import ./stage { Exhibit, Heap }

const sample_wears: List<Percent> = [0, 30, 60, 80, 100]

pub view Bench() {
  <section class="panel bench" aria-label="Cutting table" tabindex="-1">
    match game.selection {
      // Undo can give an id to a different garment, whose table has to start bare.
      :garment(id) => <GarmentOnBench id={id} key={(id, game.shop.pattern_of(id))}/>
      :scrap_bag => {
        <header>
          <h2>"The scrap bag"</h2>
          <p>
            "A scrap makes only something smaller than it came from. Thread is a penny a square."
          </p>
        </header>
        <ScrapBag/>
      }
      :waste_pile => {
        <header><h2>"The waste pile"</h2><p>"These squares were too worn to sew again."</p></header>
        <Heap cloth={game.shop.stock.waste()} if_empty="Nothing has been wasted yet."/>
      }
    }
  </section>
}

view GarmentOnBench(id: Int) {
  live garment = game.shop.stock.garments[id]
  live cloth = game.shop.stock.cloth_of(id)

  <header>
    <h2>{words.garment_name(game.shop, id)}</h2>
    <ul class="legend" aria-label="How wear is drawn">
      for wear in sample_wears {
        <li><Swatch dye={@cloth.first()?.dye else :woad} wear={wear}/>{condition_of(wear).name}</li>
      }
    </ul>
    <p id="outlook">{outlook(game.shop, id)}</p>
  </header>
  if game.in_hand == id {
    <CuttingTable id={id}/>
  } else {
    <Exhibit pattern={@garment.pattern} numbers={@garment.squares}/>
  }
}

// Says where the garment is, or what the player would give up by cutting it now.
fn outlook(shop: Shop, id: Int) -> Text {
  if shop.deal_for(id) is some(deal) {
    name = deal.villager.label
    if deal.pattern == :patch { return "Sold to {name}." }
    return "{name} has this until the end of the season."
  }

  if shop.is_closed { return "Folded away, now that the three years are over." }
  prospect =
    prospects.best_rent(shop, id) else return "Nobody who's expected would take this as it is."
  when = words.when(shop, prospect.turn)
  "Left whole, it could earn {pence(prospect.pence)} from {prospect.customer.villager.label} {when}."
}
