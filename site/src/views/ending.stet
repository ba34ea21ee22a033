// The reckoning after the last season.
import ../art/cat { Cat }
import ../art/scenery { Scenery }
import ../game
import ../rules/shop { Shop, shop_price }
import ../rules/story
import ../words { pence }
import ./pedigree { Lives }

pub view Ending() {
  live spare = game.shop.purse - shop_price
  live squares = game.shop.stock.squares.size
  live takings = game.shop.deals.sum(deal => deal.pence)

  <section class="panel ending" aria-labelledby="verdict">
    <div class="view">
      <Scenery season={if @spare >= 0 { :spring } else { :winter }}/>
    </div>
    <div class="cat"><Cat/></div>
    <h2 id="verdict">
      if @spare >= 0 { "The shop is yours" } else { "The landlord keeps the shop" }
    </h2>
    <p id="margin">
      if @spare >= 0 {
        "You pay the landlord {pence(shop_price)}, with {pence(@spare)} to spare."
      } else {
        "After three years, you're {pence(-@spare)} short of the {pence(shop_price)}."
      }
    </p>
    <dl>
      <div><dt>"Customers served"</dt><dd>"{game.shop.deals.size}"</dd></div>
      <div>
        <dt>"Earned per square"</dt><dd>"{(F64(@takings) / F64(@squares)).to_fixed(1)}p"</dd>
      </div>
      <div><dt>"Squares wasted"</dt><dd>"{game.shop.stock.waste().size} of {@squares}"</dd></div>
    </dl>
    <p>
      <span id="orders-filled">{orders_filled(game.shop)}</span>
      " "
      <span id="nine-lives">{nine_lives(game.shop)}</span>
    </p>
    if story.longest_lived(game.shop) is some(id) { <Lives id={id}/> }
    <div class="row">
      <button on.click={await game.ask_to_start_over(game.shop.seed)}>
        "Try this village again"
      </button>
      <button class="primary" on.click={await game.ask_to_start_over(game.any_village())}>
        "Open in a new village"
      </button>
    </div>
  </section>
}

fn orders_filled(shop: Shop) -> Text {
  if shop.orders.is_empty() { return "Nobody placed an order." }
  filled = shop.deals.count(deal => deal.filled is not none)
  verb = if filled == 1 { "was" } else { "were" }
  "{filled.with_noun("order", "orders")} of {shop.orders.size} {verb} filled."
}

fn nine_lives(shop: Shop) -> Text {
  names =
    shop.deals.filter(deal => deal.won_prize).map(deal => words.garment_name(shop, deal.founder))
  "{if names.is_empty() { "No garment" } else { words.listed(names, "and") }} reached nine lives."
}
