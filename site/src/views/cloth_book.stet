// A page for each bolt: its squares put back where they were woven, and its family tree.
import extra/tree_view { Item }
import ../art/fabric { Squares }
import ../art/paths
import ../game
import ../rules/patterns { Pattern, Point }
import ../rules/shop { Shop, bolt_price }
import ../rules/story { Chapter, Family }
import ../words { garment_name, pence }
import ./pedigree { Pedigree }
import ./tally { Tally }

pub view ClothBook() {
  <div class="stack">
    for position, family in story.families(game.shop) {
      <BoltPage number={position + 1} family={family}/>
    }
  </div>
}

view BoltPage(number: Int, family: Family) {
  var chosen: Int? = none

  live chosen_row: Text? = @chosen.map(id => "{id}")
  live ids = family.members.map(member => member.id)
  live shown = @ids.first_where(id => id == @chosen) else @ids.last() else family.bolt

  <section class="panel bolt" id="bolt-{number}" aria-label="Bolt {number}">
    <div>
      <h2>"Bolt {number} has earned {pence(family.earned)}"</h2>
      <p class="muted">"That's {family.earned * 100 / bolt_price}% of the price of a bolt."</p>
      <BoltMap family={family} shown={@shown} on.choose={@chosen = value}/>
      <Tally cloth={game.shop.stock.cloth_of(family.bolt)}/>
    </div>
    <div>
      <h3>"Family tree"</h3>
      // A tree scrolls the page to its selection, so it has none until the player chooses.
      <tree_view.Tree
        items={family_tree(game.shop, family)}
        label="Family tree of bolt {number}"
        selected={@chosen_row}
        selects_branches={true}
        on.select={@chosen = value.to_int()}
        style.max-height="20rem"
      >
        view text(row) {
          <span class="name">{row.label}</span>
          " "
          <span class="part muted">{row.detail}</span>
        }
      </tree_view.Tree>
    </div>
    <div class="story">
      <h3>{garment_name(game.shop, @shown)}</h3>
      <Pedigree id={@shown}/>
    </div>
  </section>
}

// Each garment's cut is chalked on the bolt, and can be clicked. Later garments lie on top.
view BoltMap(family: Family, shown: Int, on.choose: Int) {
  <svg viewBox="-4 -4 128 78" role="img" aria-label="The bolt's squares as they are today">
    <Squares points={Pattern.bolt.shape().points()} cloth={game.shop.stock.cloth_of(family.bolt)}/>
    for member in family.members {
      id = member.id
      points = points_on_bolt(game.shop, family.bolt, id)
      <path class="piece" role="presentation" d={paths.filled(points)} on.click={on.choose(id)}/>
      <path class="cut" d={paths.outline(points)}/>
    }
    <path class="cut shown" d={paths.outline(points_on_bolt(game.shop, family.bolt, shown))}/>
  </svg>
}

fn points_on_bolt(shop: Shop, bolt: Int, id: Int) -> List<Point> {
  story.shared_slots(shop, bolt, id).map(slot => Pattern.bolt.shape().cells[slot].at)
}

fn family_tree(shop: Shop, family: Family) -> List<Item> {
  branches(shop, family.members.map(member => (story.parent_in_family(shop, member), member)), none)
}

// The rows that hang from this parent. Each link is a parent and a member.
fn branches(shop: Shop, links: [(Int?, Chapter)], parent: Int?) -> List<Item> {
  links.filter(link => link.0 == parent).map(((_, child)) => Item {
    id: "{child.id}",
    label: garment_name(shop, child.id),
    detail: detail(shop, child),
    children: branches(shop, links, child.id),
    starts_open: true,
  })
}

fn detail(shop: Shop, member: Chapter) -> Text {
  var text = pence(member.share)
  if member.share != member.earned { text.add(" of {pence(member.earned)}") }
  if shop.stock.garments[member.id].origin == :patchwork { text.add(", patchwork") }
  text
}
