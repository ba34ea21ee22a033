// A garment's ancestry, with what its cloth earned in each of its earlier shapes.
import ../art/fabric { Picture }
import ../art/paths
import ../game
import ../rules/calendar { date_of }
import ../rules/shop { Deal, lives_of_a_cat }
import ../rules/stock { Origin }
import ../rules/story { Chapter }
import ../words { garment_name, pence }

pub view Pedigree(id: Int) {
  live chapters = story.ancestry(game.shop, id)
  live square_count = game.shop.pattern_of(id).square_count()
  live total = story.earned_by_cloth(game.shop, id)
  live since_cut = @total - @chapters.sum(chapter => chapter.share)

  <p class="total">
    "These {@square_count} squares have earned "
    <strong>{pence(@total)}</strong>
  </p>
  if @since_cut > 0 {
    <p class="since muted">"{pence(@since_cut)} of that came after it was cut up."</p>
  }
  if game.shop.pattern_of(id) != :bolt { <Lives id={id}/> }
  <ol aria-label="Ancestry" tabindex="0">
    for position, chapter in @chapters {
      <Ancestor chapter={chapter} above={@chapters[..position].last()?.id}/>
    }
  </ol>
}

// The ancestor is drawn as it was when it was made, with all but the heir's squares veiled.
view Ancestor(chapter: Chapter, above: Int?) {
  live garment = game.shop.stock.garments[chapter.id]
  live parents = story.parents(game.shop, chapter.id)
  live points = @garment.pattern.shape().points()
  live passed_on = chapter.slots.filter_map(slot => @points.get(slot))

  <li class.descended={@parents.any(parent => parent == above)}>
    <span class="thumb">
      <Picture pattern={@garment.pattern} cloth={@garment.as_made}>
        <path class="veil" d={paths.filled(@points.filter(at => not @passed_on.has(at)))}/>
      </Picture>
    </span>
    <div>
      <strong>{garment_name(game.shop, chapter.id)}</strong>
      <small>{describe_origin(@garment.origin, @parents)}</small>
      for deal in chapter.deals key deal.turn { <small>{describe_deal(deal)}</small> }
    </div>
    <span class="share" data-tip="These squares' part of the {pence(chapter.earned)} that it took">
      "+{pence(chapter.share)}"
    </span>
  </li>
}

fn describe_origin(origin: Origin, parents: [Int]) -> Text {
  match origin {
    :bought => "A new bolt"
    :cut_from(parent) => "Cut from {words.garment_number(parent)}"
    :patchwork => "Sewn from scraps of {words.garment_numbers(parents)}"
  }
}

fn describe_deal(deal: Deal) -> Text {
  "{deal.villager.label}, {date_of(deal.turn).lower_ascii()}: {pence(deal.pence)}"
}

// A cat's head for each life of the garment that this one was cut down from.
pub view Lives(id: Int) {
  live count = game.shop.lives_of(id).size
  live founder = garment_name(game.shop, story.founder_of(game.shop, id))

  <div class="lives" class.all-nine={@count >= lives_of_a_cat}>
    for life in 0..lives_of_a_cat {
      <svg viewBox="0 0 20 18" class.lived={life < @count} aria-hidden="true">
        <path d="M2 1l5 4h6l5-4v9q0 7-8 7t-8-7zM6 9v2.5h1.6V9zm6.4 0v2.5H14V9z"/>
      </svg>
    }
    <small>"{@founder} and its heirs: {@count.with_noun("life", "lives")}"</small>
  </div>
}
