// The open orders. Choosing one marks its cloth throughout the workshop.
import ../art/fabric { MarkIcon }
import ../game
import ../rules/orders { Order }
import ../words

pub view OrderList() {
  live open = game.shop.open_orders().sorted_by(order => order.turn)

  <section class="panel orders" aria-labelledby="orders-title">
    <h2 id="orders-title">"Orders"</h2>
    if @open.is_empty() {
      <p class="muted">"None are open."</p>
    }
    <ul tabindex="-1">
      for order in @open key order.villager {
        <li><Slip order={order}/></li>
      }
    </ul>
  </section>
}

view Slip(order: Order) {
  live is_chosen = game.order == order

  <button
    id="order-{order.villager.name}"
    class="plain slip"
    aria-pressed={@is_chosen}
    on.click={game.choose_order(if @is_chosen { none } else { order })}
  >
    <span><b>{order.villager.label}</b> ", {words.when(game.shop, order.turn)}"</span>
    " "
    <small>{words.ordered(order)}</small>
    if @is_chosen { <MarkIcon/> }
  </button>
}
