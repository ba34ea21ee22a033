# Nine Lives of a Cloak

This is a game about making cloth last. You run a village rental shop for twelve seasons, and need 1,400p at the end to buy it. Wool is dear, so winter's cloaks have to become spring's vests, summer's caps and autumn's patches.

It's a page of HTML and SVG, written in Stet. The first command here runs it, and the page's "How to play" has the controls.

    stet run --watch    # serves it at http://127.0.0.1:8080
    stet test           # needs Node 22.15 or later, and Chromium
    stet prove
    stet release        # writes the site to site/dist

## A first recut

Everyone's first game opens in the same village, with 30p in the purse and Cloak no. 2 on the table.

1. Press **Rent for 80p** on Maud's card. The purse is 110p, and she orders a vest for spring.
2. Press **End winter**, **End it anyway** and **Open for spring**. The cloak comes back worn at the shoulders and hem.
3. Press the **Vest** pattern, which lands on the soundest cloth, and then **Pin** and **Cut 1 piece**. Vest no. 5 is on the table, and the purse is still 110p.
4. Press **Rent for 68p** on Maud's card. That's double, since it's what she ordered, and the purse is 178p.

## What's proved

These rules must always hold. They're proved for every game, except where a sentence says otherwise. The names after each lead to its claims in site/src/rules. `Stock` and `Shop` have theirs below the type, and those of `Shop.play` follow these headings. A name such as `is_allowed` is a definition that they use, in promises.stet or earnings.stet.

### Moves

A move is buying, cutting, sewing, dyeing, serving a customer or ending a season. Undo and taking back each erase a move, and the rules hold as if it had never been made.

- The shop can make any move that it has the money, the cloth and the customer for. A refused move changes nothing, and nothing is rented, cut or dyed while it's out. (`is_allowed`, `Shop.play`)
- Only ending a season moves the calendar, and after the twelfth, every move is refused. (`is_next_season`, `is_allowed`)

### Cloth

- **Every square belongs to exactly one garment, the scrap bag or the waste pile.** An uncut bolt is a garment, called a wrap, and a sold patch keeps its squares. No square vanishes, and after the opening stock, new ones come only from buying a bolt. (`Stock`, `Shop.play`)
- Scraps are always under 70% worn, and waste never is. Waste and sold patches never change again. (`Stock`, `is_wasted_or_sold`)
- **Every garment is smaller than each garment that held any of its squares before it.** So a bolt's offcuts can make a cloak, a cloak's scraps can't, and a patch can't be unpicked. (`Stock`)
- Any other garment on the rail can be cut just when every piece is smaller than it, lies wholly on cloth that's under 70% worn, and overlaps no other. Each new garment gets the very squares that lay under its pattern, and no other cloth is touched. (`can_cut`, `is_cut`)
- A patchwork takes the soundest scraps that last belonged to something larger, and of equals, those that came first on the oldest bolt. (`is_patchwork`)
- **A square keeps its wear when it's recut,** sewn or dyed. Cutting and sewing keep its color and fading too. Dye changes one garment's color, and clears its fading. (`is_remade`)
- Only the end of a season changes wear, and never for the better. It leaves all but the rented garments alone. Each of their squares gains that season's fading, and wear within a range that's set by its part of the garment and the renter's habit. Only a villager who snags can wear it more. Both stop at 100%. (`is_worn`, `village.rubs`)

### Customers

- **Customers rent only garments that fit them and are warm enough for the season,** and they take any such garment. There are two sizes, child's and adult's, and a wrap fits anyone. A garment loses warmth as it wears. (`Shop`, `can_serve`)
- Patches are sold, not rented, and needn't be warm. Someone who came for a patch takes any patch and nothing else. (`suits`)
- No garment is rented twice in a season, no patch is sold twice, and nobody is served twice in a season. (`Shop`)
- Everyone asks for something in their size. The usual rent starts at its price, or at half of that if they make do with something else. Wear takes off up to a third, fading takes off up to a half, and their favorite color adds 15%. It never comes to nothing. (`village.customers`, `rent.usual`)
- The rent that the cutting table says you'd give up is the best offer from anyone who's waiting or is in the almanac. Working out each of those offers is only tested. (`prospects.best_rent`)

### Orders and the prize

- Renting anything but a wrap places an order just when that villager's next visit is within four seasons, and is for fewer squares than they rented. So someone who makes do with a cloak can order a vest. No other move places or changes an order, and nobody has two open at once. (`is_order_placed`, `Shop`)
- An order stays open until its season, even if its cloth has all been sold or wasted. It lapses at no cost if its customer then takes something else, or isn't served. (`is_open`)
- A garment fills an order if it has that visit's pattern, and every one of its squares was in the garment that was rented. It must still fit and be warm enough. The scrap bag can sew for any open order, early or not, from the soundest scraps of that cloth that will do. (`fills`, `is_allowed`, `is_remade`)
- **A customer pays exactly twice the usual rent just when the garment fills their open order, and no order is filled twice.** (`is_right_price`, `Shop`)
- A garment is in the line of the one that it was cut from, but a patchwork starts a new line, and so does each garment that's cut from a bolt. A line lives a life each time that one of its garments goes home with a customer. (`Stock`, `lives_in`)
- **A line wins the prize just once, for its ninth life,** and a wrap never does. The customer pays 90p more, after any doubling, and nothing else is ever added to a rent. (`Shop`, `is_right_price`)

### Money and ancestry

- The purse is the opening money plus the takings less the purchases, and is never negative. Only wool, thread and dye cost anything. None is ever free, and each purchase is recorded with its price, season and garment. (`Shop`, `is_paid_for`)
- **Each payment, with any double and prize, goes to that garment's squares alone.** Their shares are whole pence, add up to it exactly, and differ by a penny at most. (`is_fair_share`, `story.shares`)
- Nothing else changes what a square has earned, so a recut neither loses nor doubles a penny. The squares' earnings add up to the ledger, and so do the bolts'. (`Shop.play`, `squares_account_for_ledger`, `story.families`)
- **A garment's ancestry has just the garments that held any of its squares before it,** oldest first, and then itself. Each comes with its rentals, and those squares' share of them. Its parents are just those that held its squares last. (`story.ancestry`, `story.parents`)
- **A garment's total is all that its squares have ever earned.** While it's whole, the shares in its ancestry add up to that. Once it's cut up, the total also counts what they earn later. (`story.earned_by_cloth`, `story.ancestry`)
- **The rows of a bolt's family tree add up to what the bolt has earned.** Each garment that has held its cloth has one, with what the bolt's squares earned there. A row hangs only from one of its garment's parents. (`story.families`, `story.parent_in_family`)

### The saved game

- Saving a move adds just that move. Undo removes just the last one, and never the end of a season. (`Diary.record`, `Diary.undo`)
- **Nothing from an earlier season can be taken back.** Taking back removes just the move that served that customer, what's left can still be played, and a refusal changes nothing. (`Diary.take_back`)
- **Taking back returns exactly what that customer paid, and everyone else keeps what they took, at the price that they paid.** The cloth and the garments' numbers stay too. This is checked at every take-back, and what's proved is that one that fails the check isn't saved. (`is_taken_back`)
- A move, an Undo, a take-back or a fresh start does nothing if the save isn't the one that it was meant for, as when another tab has moved on. That it's meant for the game on the screen is only tested. (diary.stet)
- **No season ends with a customer waiting unless the player has said yes,** and starting over needs a yes too. These two proofs rest on Stet's experimental model of pages. (site/src/app.stet)

### Where the proofs stop

They say nothing about what's drawn, or about code that stops with a panic. What the compiler can't prove safe is checked as the game runs. No proof would stop new code from overwriting the save without going through diary.stet.

The claims take the village's facts from the same places as the code: each pattern's shape and warmth, each season's cold, each villager's size and habit, who comes, how far the almanac looks, the dice and the prices. A mistake there would change both.

## What's only tested

These are rules of the game too.

- **Saving.** The browser keeps every legal move and no refused one, and a save gives back the shop that was played. A tab that has fallen behind catches up, and asks you to look again before it changes anything, even a pin.
- **Taking back.** Until the season ends, the customer waits again, with their order as it was, and the garment is on the rail and the table. Every other move stays, and Undo goes back through those alone. It's refused in just two cases, and the page says what to do first.
  - The money was needed for something that was bought since. That holds even if the purse has filled again, since Undo would go back into debt.
  - The prize would move, because this life or a later one won it, and this isn't the line's latest.
- **Pins.** A garment has only the pins that you put in that very garment, and they stay until it's cut or worn. Undoing a cut gives its pins back. A garment that has just been cut, sewn or bought has none, even if you've made the same move again, and nor has any in a new game.
- **Previews.** The table and the bag show what would really be made, and don't say that it would fill an order that it's too cold for. Choosing an order marks its squares. A dimmed pattern in the bag says how many scraps it needs, and how many will do.
- **Labels.** A label counts its line's lives, and draws each ancestor as it was made. A thread joins two garments only if one is the other's parent, and a patchwork names its parents.
- **The cloth book.** A garment is drawn once in a bolt's tree, under the oldest parent that gave it any of that bolt. If other bolts earned some of its takings, the row gives the whole too.
- **The ledger.** It has every payment and purchase. Searching for any word that a row shows finds that row, in capitals or not. Seasons sort by the calendar, and amounts by value.
- **The ending.** It counts every order that was placed, and names a line that reached nine lives by its first garment, as a label does.
- **Windows.** The customers, the almanac and the workshop fit a window of 1366 by 768. From 320 to 1920px wide, the rail shows a whole row and scrolls to the rest, and a short window scrolls to make room for it. Every dialog opens at its top.
- **The balance.** In eight villages, a simple robot wins the shop if it recuts, dyes and minds the orders. Robots that never recut lose, even if they dye and buy up to three bolts. A cleverer player hasn't been ruled out.

Tests also cover the example above, the opening stock, what dye and thread cost, the snags, the hints and questions, starting over, an old save, ending a season at once when everyone's served, and the mouse, touch and keys. Whole games are played at random and by the robot, to check that no move panics and no take-back fails its own check.

## Limits

- Stet's pages are experimental. This one has been tried only in Chromium, and touch only in its emulation.
- A save may not outlast a change of rules, prices or villagers. It's a seed and a list of moves, which are played again under today's rules, even if that gives a different shop. If one is refused, the page says so and starts a new game, with no way back to the old one.
- A game that stands in for an unreadable save loses its pins on a reload, until its first move.
- If the browser crashes, the last minute of play can be lost.
- At 320px wide, the page scrolls sideways.

## The code

| In site/src | What it has |
|-|-|
| rules/ | This is the game, with no vars or views. shop.stet has the moves, stock.stet the squares, and diary.stet the save. |
| rules/promises.stet, rules/earnings.stet | These define the claims' words. They repeat the rules on purpose, as the tests' models do, so never merge them with the code. |
| rules/proofs/, rules/sums.stet | These are the lemmas. |
| game.stet, pins.stet | These hold the page's state. |
| views/, art/, words.stet | These are the parts of the page, its drawings and its shared wording. |
| helpers.tests, rules/fixtures.tests | These have the helpers and games that tests share. |

The page uses Stet's look, icons, dialog, toasts, tabs, tooltips, shortcuts, data_table and tree_view. It leaves out extra/undo, since dropping the last saved move also works after a reload; extra/sortable, since patterns are placed on a grid; and extra/zoomable and extra/panes, since a whole bolt fits on a phone. The open orders aren't a data_table, since they have nothing to sort or search.
