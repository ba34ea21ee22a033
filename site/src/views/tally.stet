// Where the squares are: in garments, in the scrap bag or on the waste pile.
import ../game
import ../rules/cloth { Square }

pub view Stocktaking() {
  <section class="panel stack" aria-labelledby="tally-title">
    <h2 id="tally-title">"Stocktaking"</h2>
    <p>"The shop has had {game.shop.stock.squares.size} squares of wool, and each is somewhere."</p>
    <Tally cloth={game.shop.stock.squares}/>
  </section>
}

pub view Tally(cloth: [Square]) {
  live in_garments = cloth.count(square => square.place is :garment(_, _))
  live scraps = cloth.count(square => square.place == :scrap_bag)
  live waste = cloth.count(square => square.place == :waste_pile)

  <div class="tally">
    <div class="bar">
      <span class="garments" style.flex-grow={@in_garments}></span>
      <span class="scraps" style.flex-grow={@scraps}></span>
      <span class="waste" style.flex-grow={@waste}></span>
    </div>
    <ul>
      <li><i class="garments"></i>"{@in_garments} in garments"</li>
      <li><i class="scraps"></i>"{@scraps} in the scrap bag"</li>
      <li><i class="waste"></i>"{@waste} on the waste pile"</li>
    </ul>
  </div>
}
