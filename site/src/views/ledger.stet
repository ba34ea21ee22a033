// Every rental and sale so far.
import fields
import extra/data_table { DataTable, column }
import ../game
import ../rules/calendar { Turn, date_of }
import ../rules/shop { opening_purse }
import ../words { garment_name, pence }

// `season` is only for sorting. It's text, because the table sets a column of numbers to the right.
data Entry { turn: Turn, season: Text, customer: Text, garment: Text, paid: Int }
Entry is fields.Fields

pub view Ledger() {
  live entries = game.shop.deals.reversed().map(deal => Entry {
    turn: deal.turn,
    season: deal.turn.zero_pad(2),
    customer: deal.villager.label,
    garment: garment_name(game.shop, deal.garment),
    paid: deal.pence,
  })

  live columns = [
    column("season", "Season", searchable: false),
    column("customer", "Customer", filter: true),
    column("garment", "Garment"),
    column("paid", "Paid", numeric: true),
  ]
  live table = data_table.table(@entries, entry => "{entry.turn} {entry.customer}", @columns)

  <section class="panel stack" aria-label="Ledger">
    <p id="accounts">
      "You began with {pence(opening_purse)}, took {pence(@entries.sum(entry => entry.paid))}, "
      "and spent {pence(game.shop.spent)} on wool, dye and thread."
    </p>
    if @entries.is_empty() {
      <p class="muted">"Your first rental will be written here."</p>
    } else {
      <DataTable table={@table} label="Rentals and sales">
        view cell(entry, field) {
          match field {
            "season" => "{date_of(entry.turn)}"
            "paid" => "{pence(entry.paid)}"
            else => "{@table.cell_text(entry, field)}"
          }
        }
      </DataTable>
    }
  </section>
}
