// Every rental, sale and purchase so far.
import fields
import extra/data_table { DataTable, column }
import ../game
import ../rules/calendar { Turn, date_of }
import ../rules/shop { Deal, Purchase, Shop, opening_purse }
import ../words { garment_name, pence }

// `season` and `amount` are for sorting, and their texts are what's shown and searched. `season` is
// text, because the table sets a column of numbers to the right. A purchase has no customer, and a
// negative amount.
data Entry {
  id: Text,
  season: Text,
  season_text: Text,
  customer: Text,
  garment: Text,
  reason: Text,
  amount: Int,
  amount_text: Text,
}

Entry is fields.Fields

fn Entry.new(id: Str, turn: Turn, customer: Str, garment: Str, reason: Str, amount: Int) -> Entry {
  Entry {
    id,
    season: turn.zero_pad(2),
    season_text: date_of(turn),
    customer,
    garment,
    reason,
    amount,
    amount_text: if amount < 0 { "−{pence(-amount)}" } else { pence(amount) },
  }
}

pub view Ledger() {
  live entries = entries_of(game.shop).reversed()
  live taken = game.shop.deals.sum(deal => deal.pence)
  live spent = game.shop.purchases.sum(purchase => purchase.pence)

  live columns = [
    column("season", "Season", searchable: false, also_shows: ["season_text"]),
    column("customer", "Customer", filter: true),
    column("garment", "Garment"),
    column("reason", "For"),
    column("amount", "Amount", numeric: true, also_shows: ["amount_text"]),
  ]
  live table = data_table.table(@entries, entry => entry.id, @columns)

  <section class="panel stack" aria-label="Ledger">
    <p id="accounts">
      "You began with {pence(opening_purse)}, took {pence(@taken)}, "
      "and spent {pence(@spent)} on wool, dye and thread."
    </p>
    if @entries.is_empty() {
      <p class="muted">"Your first rental or purchase will be written here."</p>
    } else {
      <DataTable table={@table} label="Rentals, sales and purchases">
        view cell(entry, field) {
          match field {
            "season" => "{entry.season_text}"
            "amount" => <span class.spent={entry.amount < 0}>{entry.amount_text}</span>
            else => "{@table.cell_text(entry, field)}"
          }
        }
      </DataTable>
    }
  </section>
}

// The deals and the purchases, in the order that they were made.
fn entries_of(shop: Shop) -> List<Entry> {
  var entries = List<Entry>()
  for position in 0..=shop.deals.size {
    for number, purchase in shop.purchases {
      if purchase.deals_before == position { entries.push(purchase_entry(shop, number, purchase)) }
    }

    if shop.deals.get(position) is some(deal) { entries.push(deal_entry(shop, position, deal)) }
  }

  entries
}

fn deal_entry(shop: Shop, number: Int, deal: Deal) -> Entry {
  var reason: Text = if deal.pattern == :patch { "Sale" } else { "Rent" }
  if deal.filled is not none { reason.add(", order filled") }
  if deal.won_prize { reason.add(", ninth-life prize") }
  garment = garment_name(shop, deal.garment)
  Entry("deal {number}", deal.turn, deal.villager.label, garment, reason, deal.pence)
}

fn purchase_entry(shop: Shop, number: Int, purchase: Purchase) -> Entry {
  garment = garment_name(shop, purchase.garment)
  Entry("purchase {number}", purchase.turn, "—", garment, purchase.goods.label, -purchase.pence)
}
