# Nine Lives of a Cloak

A game about making cloth last. You run a village rental shop for twelve seasons, and need 1,400p at the end to buy it. Wool is dear, so winter's cloaks have to become spring's vests, summer's caps and autumn's patches.

It's a page of HTML and SVG, written in Stet. Stet's pages are experimental, and this one has been tried only in Chromium.

    stet run --watch    # serves it at http://127.0.0.1:8080
    stet test           # needs Node 22.15 or later, and Chromium
    stet prove
    stet release        # writes the site to site/dist

## How to play

1. **Rent.** Choose a garment on the rail, and each customer says what they'd pay, or why they won't. In any window at least 320px wide, the rail shows a whole row and scrolls to the rest. A short window scrolls down to make room.
2. **End the season,** and see what comes back worn. A miller ruins shoulders, and a shepherd hems. That can't be undone, so the game asks first if anyone is still waiting.
3. **Recut.** Choose a pattern, move it over sound cloth, click to pin it, and cut. R turns it, and the arrow keys and Enter work too. The table says what rent you're giving up, and the almanac says who's coming, with their habits and orders.
4. **Waste nothing.** Offcuts go in the scrap bag, to be sewn as patchwork. Dye hides fading, at a price.

**Cloth only gets smaller.** A scrap can be sewn only into a pattern with fewer squares than the last garment that held it. So a bolt's offcuts can make a cloak, and a cloak's scraps can't. Sewing takes the soundest of the scraps that will do, and of equals, those that came first on the oldest bolt. Press a dimmed pattern in the bag to see how many scraps it needs, and how many will do. Nothing is smaller than a patch, so a patch can't be unpicked.

**Pins.** A garment has only the pins that you put in that very garment, and they stay until it's cut or worn. Undoing a cut gives back the pins that it was made with. A garment that has just been cut, sewn or bought has none, even if you've made the same move again. Nor has any garment in a new game, including one that stands in for an unreadable save.

**Orders.** Renting any garment but an uncut wrap places an order, if that villager's next visit is within four seasons and is for a pattern with fewer squares. A garment fills the order if it has that pattern, and every one of its squares was in the garment that they rented. It must still fit and be warm enough, and they pay exactly twice what they otherwise would. If they take something else, or their season ends with them unserved, the order lapses at no cost. Choose an order in the workshop to mark its squares. The scrap bag can then sew for it, early or not, from the soundest scraps of that cloth that will do.

**Nine lives.** Whoever takes a garment home for its line's ninth life pays 90p more, added after any doubling. An uncut wrap never wins this. The double and the prize are part of the payment, in the ledger, the ancestry and the cloth book.

**Taking back.** Until the season ends, "Take back" beside a payment returns all of it. The customer waits again, and the garment is on the rail and the table. The season stands as if that rental or sale had never happened, orders included. Every other move stays, and Undo goes back through those alone. It's refused, and the page says what to do first, in two cases:

- **The money was needed.** Without it, some wool, thread or dye that was bought since couldn't have been paid for. That holds even if later rentals have filled the purse again, since Undo would go back through them into debt.
- **The prize would move.** This life or a later one won its line's prize, and this isn't the line's latest. Someone else's price would have to change, or the prize would no longer be for the ninth life. Take back the later ones first.

Each garment's label shows its ancestry and what its squares have earned. A thread joins two garments there only if squares passed from one to the other, and a patchwork names the garments that last held its scraps. The cloth book puts each bolt back together, beside its family tree, whose rows give what that bolt's squares earned in each garment.

Searching the ledger for any word that a row shows finds that row, in capitals or not. Seasons sort by the calendar, and amounts by value.

The game is saved in the browser, and Undo goes back to the start of the season. A tab that has fallen behind another catches up, and asks you to look again before it changes anything.

The game has four limits:

- **A save may not outlast a change of rules.** Its moves are played again under today's rules, even if that gives a different shop. If one of them is refused, the page says so and starts a new game. There's no way back to the old one.
- **A save may not outlast a crash.** If the browser crashes, the last minute of play can be lost.
- **A game that stands in for an unreadable save loses its pins on a reload,** until its first move.
- **At 320px wide, the page scrolls sideways.**

## Where the brief was silent

- An uncut bolt is a garment: a wrap that fits anyone. So even new cloth is in one of the three places.
- There are two sizes, child's and adult's. A garment loses warmth as it wears.
- A customer takes any garment that fits and is warm enough, at half price if it isn't what they came for.
- Patches are sold, not rented, so they needn't be warm. A sold patch still owns its squares.
- A square that's 70% worn can't be sewn again, and goes to waste when its garment is cut.
- Each payment is shared evenly among the garment's squares, in whole pence.
- A garment has one row in a bolt's family tree, under the oldest garment that handed it any of that bolt. The row also gives all that the garment took, if other bolts earned some of that.
- A garment lives a life each time that it, or anything cut from it, goes home with a customer. A patchwork starts a new count, and so does each garment that's cut from a bolt.
- An order is for fewer squares than the garment that was rented, so someone who makes do with a cloak can order the vest that they'd come for.
- The table and the bag don't say that a piece would fill an order if it would be too cold for that order's season.
- An order stays open until its season, even if its cloth has all been sold or wasted. The ending counts every order that was placed.
- The ending names a line that reached nine lives by its first garment, as the label does.

## The rules that it keeps

These are proved for every game, except where a line says otherwise. A move is buying, cutting, sewing, dyeing, serving a customer or ending a season. Undo and taking back each erase a move, and the rules hold as if it had never been made.

**Cloth**

- **Every square belongs to exactly one garment, the scrap bag or the waste pile.** No square vanishes, and after the opening stock, new ones come only from buying a bolt. Scraps are always under 70% worn, and waste never is. Waste and sold patches never change again.
- **Every garment is smaller than each garment that held any of its squares before it.** A patch is never unpicked.
- A patchwork takes the soundest scraps that last belonged to something larger. One for an open order takes only scraps of the garment that was rented. Until the game ends, either can be sewn whenever there are enough such scraps, and money for the thread.
- **A square keeps its wear when it's recut,** sewn or dyed. Cutting and sewing keep its color and fading too. Dye changes just the color and fading of one garment.
- A cut gives each new garment the very squares that lay under its pattern, however that was turned, and touches no cloth outside the garment that's cut.
- Any garment on the rail but a patch can be cut just when every piece is smaller than it, lies wholly on cloth that's under 70% worn, and overlaps no other.
- Only the end of a season changes wear, and never for the better. Each square of a rented garment gains that season's fading, and wear within a range that's set by its part of the garment and the renter's habit. Only a villager who snags can wear it more. Wear and fading each stop at 100%. All other cloth is left alone.

**Customers**

- **Customers rent only garments that fit them and are warm enough for the season,** by the wear that the cloth has that day. Someone who's waiting to rent always takes such a garment from the rail, and someone who came for a patch takes any patch and nothing else.
- No garment is rented twice in a season, or cut or dyed while it's out. No patch is sold twice, and nobody is served twice in a season.
- Everyone asks for something in their size. The usual rent starts at the price of what they asked for, or half of that if they're making do. Wear takes off up to a third, fading takes off up to a half, and their favorite color adds 15%. It never comes to nothing.
- The rent that the cutting table warns of is the best offer from anyone who's waiting or is in the almanac. Working out each offer, with its double and prize, is only tested.

**Orders and the prize**

- A rental places an order just when it isn't an uncut wrap, and that villager's next visit is within four seasons and is for fewer squares. The order is for that visit's pattern and that garment's cloth. No other move places, changes or removes an order, and nobody has two open at once.
- **A customer pays exactly twice the usual rent just when the garment fills their open order, and no order is filled twice.**
- A garment is in the line of the one that it was cut from. A patchwork starts a new line, and so does each garment that's cut from a bolt.
- **A line wins the prize once at most, and only for its ninth life.** It always wins it then, though an uncut wrap never does. The prize is 90p, added after any doubling, and nothing else is ever added to a rent.

**Money and ancestry**

- **A garment's ancestry has just the garments that held any of its squares before it,** oldest first, and then itself. Each comes with its own rentals, and those squares' share of them.
- A garment's parents are just the garments that last held its squares before it. That the page draws its threads from those is only tested.
- **A garment's total is all that its squares have ever earned.** While it's whole, the shares in its ancestry add up to that. Once it's cut up, the total goes on to count what its squares earn in later garments.
- Only serving a customer changes what any square has earned, so a recut neither loses nor doubles a penny. The squares' earnings add up to the ledger, and so do the bolts'.
- **The rows of a bolt's family tree add up to what the bolt has earned.** There's one for each garment that has held its cloth, with what the bolt's squares earned there. A row hangs only from one of its garment's parents. That each row is drawn once, under a parent that gave it some of that bolt, is only tested.
- **Each payment, with any double and prize, goes to that garment's squares alone.** Their shares add up to it exactly, and differ by a penny at most. What a square has earned never goes down.
- The purse is the opening money plus the takings less the purchases, and is never negative. Only wool, thread and dye cost anything, and each purchase is recorded with its price, its season and its garment. None is ever free. Until the game ends, the shop can have them whenever it has the money and the cloth.
- A move that's refused changes nothing in the shop. Only ending a season moves the calendar, and after the twelfth, every move is refused.

**The saved game**

- Saving a move adds just that move to the save. Undo removes just the last one, and never the end of a season.
- **Nothing from an earlier season can be taken back.** Taking back removes just the move that served that customer this season. What's left can still be played, and a refusal changes nothing.
- **Taking back returns exactly what that customer paid, and every other customer keeps what they took, at the price that they paid.** The cloth and the garments' numbers stay too. The game checks this at every take-back. What's proved is that a take-back that fails the check isn't saved.
- A move, an Undo, a take-back or a fresh start does nothing if the saved game isn't the one that it was meant for, as when another tab has moved on. That it's meant for the game on the screen is only tested.
- **No season ends with a customer waiting unless the player has said yes** to a question, and starting over needs a yes too. These two proofs rest on Stet's experimental model of pages. The questions' words and counts are only tested, and so is ending at once when everyone's served.

### Where the proofs stop

They cover every move (`Shop.play`), the changes to the save (diary.stet), ancestry and earnings (story.stet), and the cutting table's best rent (prospects.stet). They say nothing about what's drawn, or about code that stops with a panic. What the compiler can't prove safe, such as that the page names a real garment, is checked as the game runs.

The rules for the saved game hold only for changes that go through diary.stet. Today they all do, but no proof would stop new code from overwriting the save directly.

The claims take the village's facts from the same places as the code: each pattern's shape and warmth, each season's cold, each villager's size and habit, who comes, how far the almanac looks, the dice and the prices. A mistake there would change both.

These are only tested:

- No move panics. Whole games are played at random, and by a robot.
- **A save gives back the shop that was played.** Every legal move is saved, a refused one isn't, and starting over gives a new shop. One old save is kept, and has to give the same shop.
- Taking back works unless the money was needed or the prize would move. It never fails its own check, it puts the customer's orders back as they were, and it keeps every purchase. Each deal of forty whole games is tried, on its season's last day.
- The amounts that dye and thread cost, and the number and size of snags.
- The opening stock.
- That the previews agree with the cut and the sewing, and the hints about where to cut, what to offer and whose order a piece would fill.
- The ledger's rows, search and sorting, the ending's counts and the marks for an order.
- The count of lives that a label shows, and the record of how each ancestor looked when it was made.
- What the page shows, and its handling of the mouse, touch, keys, pins, Undo, Take back, saving and two tabs.
- That the customers, the almanac and the workshop's orders, cloth and buttons fit a window of 1366 by 768.
- That each dialog, such as a season's returns, opens at its top in a window that's too short for it.
- That the rail shows a whole row. It's tried in windows from 320 to 1920px wide, by mouse and by Chromium's emulation of touch.
- The balance. In eight villages, a simple robot wins the shop if it recuts, dyes and minds the orders. Robots that never recut lose, even if they dye and buy up to three bolts. A cleverer player hasn't been ruled out.

## The code

| In site/src | What it has |
|-|-|
| rules/ | The game, with no vars or views. stock.stet keeps the squares, orders.stet says what's ordered, and shop.stet has the moves |
| rules/promises.stet, rules/earnings.stet | The definitions that the claims use. They repeat the rules on purpose, so don't merge them with the code |
| rules/proofs/, rules/sums.stet | Lemmas |
| game.stet, pins.stet | The page's state |
| art/ | The SVG for cloth, people, the village and the cat |
| views/ | The parts of the page, with their styles and tests |

A save is a seed and a list of moves, which are played again on loading. So a change to the rules, the prices or the villagers changes saved games too.

The page uses Stet's look, icons, dialog, toasts, tabs, tooltips, shortcuts, data_table and tree_view. It leaves out extra/undo, since dropping the last saved move also works after a reload; extra/sortable, since patterns are placed on a grid and not put in order; and extra/zoomable and extra/panes, since a whole bolt fits on a phone. The open orders are a few buttons, like the rail, and not a data_table, since they have no columns to sort or search.
