// The tabs under the street.
import widgets/tabs
import ../game
import ./advice { Advice }
import ./almanac { Almanac }
import ./bench { Bench }
import ./cloth_book { ClothBook }
import ./label { Label }
import ./ledger { Ledger }
import ./order_list { OrderList }
import ./rail { Rail }
import ./tally { Stocktaking }

pub view Rooms() {
  <div class="doorway">
    <tabs.Tabs
      id="rooms"
      aria-label="Rooms"
      items={game.Room.all}
      selected={game.room}
      on.select={game.enter(value)}
    >
      view label(room) { {room.label} }
    </tabs.Tabs>
    <Advice/>
  </div>
  <tabs.Panel id="rooms" class="room">
    // The workshop is only hidden, so that a look at the almanac doesn't drop the held piece.
    <div class="workshop" hidden={game.room != :workshop}>
      <Rail/>
      <OrderList/>
      <Bench/>
      if game.selection is :garment(id) { <Label id={id}/> } else { <Stocktaking/> }
    </div>
    match game.room {
      :workshop => {}
      :almanac => <Almanac/>
      :cloth_book => <ClothBook/>
      :ledger => <Ledger/>
    }
  </tabs.Panel>
}
