# Nine Lives of a Cloak

A game about making cloth last. You run a village rental shop for twelve seasons, and need 1,400p at the end to buy it. Wool is dear, so winter's cloaks have to become spring's vests, summer's caps and autumn's patches.

It's a page of HTML and SVG, written in Stet. Stet's pages are experimental, and this one has been tried only in Chromium.

    stet run --watch    # serves it at http://127.0.0.1:8080
    stet test           # needs Node 22.15 or later, and Chromium
    stet prove
    stet release        # writes the site to site/dist

## How to play

1. **Rent.** Choose a garment on the rail, and each customer says what they'd pay, or why they won't.
2. **End the season,** and see what comes back worn. A miller ruins shoulders, and a shepherd hems. That can't be undone, so the game asks first if anyone is still waiting.
3. **Recut.** Choose a pattern, move it over sound cloth, click to pin it, and cut. R turns it, and the arrow keys and Enter work too. The table says what rent you're giving up, and the almanac says who's coming, with their habits and orders. Pins stay in a garment until it's cut or worn.
4. **Waste nothing.** Offcuts go in the scrap bag, to be sewn as patchwork. Dye hides fading, at a price.

**Cloth only gets smaller.** A scrap can be sewn only into a pattern with fewer squares than the last garment that held it. So a bolt's offcuts can make a cloak, and a cloak's scraps can't. Sewing takes the soundest of the scraps that will do, and of equals, those that came first on the oldest bolt. Press a dimmed pattern in the bag to see how many scraps it needs, and how many will do. Nothing is smaller than a patch, so a patch can't be unpicked.

**Orders.** Renting any garment but an uncut wrap places an order, if that villager's next visit is within four seasons and is for a pattern with fewer squares. A garment fills the order if it has that pattern, and every one of its squares was in the garment that they rented. It must still fit and be warm enough, and they pay exactly twice what they otherwise would. If they take something else, or their season ends with them unserved, the order lapses at no cost. Choose an order in the workshop to mark its squares. The scrap bag can then sew for it, early or not, from the soundest scraps of that cloth that will do.

**Nine lives.** Whoever takes a garment home for its line's ninth life pays 90p more, added after any doubling. An uncut wrap never wins this. The double and the prize are part of the payment, in the ledger, the ancestry and the cloth book.

**Taking back.** Until the season ends, "Take back" beside a payment returns all of it. The customer waits again, and the garment is on the rail and the table. The season stands as if that rental or sale had never happened, orders included. Every other move stays, and Undo goes back through those alone. It's refused, and the page says what to do first, in two cases:

- **The money was needed.** Without it, some wool, thread or dye that was bought since couldn't have been paid for. That holds even if later rentals have filled the purse again, since Undo would go back through them into debt.
- **The prize would move.** This life or a later one won its line's prize, and this isn't the line's latest. Someone else's price would have to change, or the prize would no longer be for the ninth life. Take back the later ones first.

Each garment's label shows its ancestry and what its squares have earned. A thread joins two garments there only if squares passed from one to the other, and a patchwork names the garments that last held its scraps. The cloth book puts each bolt back together, beside its family tree, whose rows give what that bolt's squares earned in each garment.

The game is saved in the browser, and Undo goes back to the start of the season. A tab that has fallen behind another catches up, and asks you to look again before it changes anything.

A save has two limits:

- **It may not outlast a change of rules.** Its moves are played again under today's rules, even if that gives a different shop. If one of them is refused, the page says so and starts a new game.
- **It may not outlast a crash.** If the browser crashes, the last minute of play can be lost.

## Where the brief was silent

- An uncut bolt is a garment: a wrap that fits anyone. So even new cloth is in one of the three places.
- There are two sizes, child's and adult's. A garment loses warmth as it wears.
- A customer takes any garment that fits and is warm enough, at half price if it isn't what they came for.
- Patches are sold, not rented, so they needn't be warm. A sold patch still owns its squares.
- A square that's 70% worn can't be sewn again, and goes to waste when its garment is cut.
- Each payment is shared evenly among the garment's squares, in whole pence.
- A garment has one row in a bolt's family tree, under the oldest garment that handed it any of that bolt. The row also gives all that the garment took, if other bolts earned some of that.
- A garment lives a life each time that it, or anything cut from it, goes home with a customer. A patchwork starts a new count, and so does each garment that's cut from a bolt.
- An order is for fewer squares than the garment that was rented, so someone who makes do with a cloak can order the vest that they'd come for.
- The table and the bag don't say that a piece would fill an order if it would be too cold for that order's season.
- An order stays open until its season, even if its cloth has all been sold or wasted. The ending counts every order that was placed.
- The ending names a line that reached nine lives by its first garment, as the label does.

## The rules that it keeps

These are proved, for every sequence of moves. Undo and taking back aren't moves: each drops one, and the rules hold of the moves that are left.

**Cloth**

- **Every square belongs to exactly one garment, the scrap bag or the waste pile.** No square vanishes, and after the opening stock, new ones come only from buying a bolt. Scraps are always usable, and waste never is. Waste and sold patches never change again.
- **Every garment is smaller than each garment that held any of its squares before it.** A patch is never unpicked.
- A patchwork is made of the soundest scraps whose last garment had more squares than its pattern. For an order, they're the soundest of those that were in the garment that was rented. An open shop that can pay for the thread can sew one just when there are enough of those, and for an order, just while that's open.
- **A square keeps its wear when it's recut,** sewn or dyed. Cutting and sewing keep its color and fading too. Dye changes just the color and fading of one garment.
- A cut gives each new garment the very squares that lay under its pattern, however that was turned, and touches no cloth outside the garment that's cut.
- Any garment on the rail but a patch can be cut just when every piece is smaller than it, lies wholly on cloth that's under 70% worn, and overlaps no other.
- Only the end of a season changes wear, and never for the better. Each rental gains wear within the range for its renter's habit and that part of the garment, or more from a villager who snags. It gains that season's fading too, and both add up as far as 100%. All other cloth is left alone.

**Customers**

- **Customers rent only garments that fit them and are warm enough for the season,** by the wear that the cloth has that day. Someone who's waiting to rent always takes such a garment from the rail, and someone who came for a patch takes any patch and nothing else.
- No garment is rented twice in a season, or cut or dyed while it's out. No patch is sold twice, and nobody is served twice in a season.
- Everyone asks for something in their size. The usual rent is its price, or half if they're making do, less up to a third for that day's wear and up to a half for fading, plus 15% for their favorite color. That never comes to nothing.
- The rent that the cutting table warns of is the best offer from anyone who's waiting or is due in the next four seasons. Which cloth and which season's cold each offer is worked out from, and that it counts the double and the prize, is only tested.

**Orders and the prize**

- A rental places an order just when it isn't an uncut wrap, and that villager's next visit is within four seasons and is for fewer squares. The order is for that visit's pattern and that garment's cloth. No other move places, changes or removes an order, and nobody has two open at once.
- **A customer pays exactly twice the usual rent just when the garment fills their open order, and no order is filled twice.**
- **A garment and its heirs win the prize once at most, and only for their ninth life.** They always win it then, unless the garment is an uncut wrap. It's 90p, added after any doubling, and nothing else is ever added to a rent.
- A garment is in the line of the one that it was cut from, unless that was a bolt. Any other starts a line of its own.

**Money and ancestry**

- **A garment's ancestry has just the garments that held any of its squares before it,** oldest first, and then itself. Each comes with its own rentals, and those squares' share of them.
- A garment's parents are just the garments that last held its squares before it. That the page draws its threads from those is only tested.
- **Its total is all that its squares have ever earned.** While it's whole, the shares in its ancestry add up to that. Once it's cut up, the total goes on to count what its squares earn in later garments.
- Only serving a customer changes what any square has earned, so a recut neither loses nor doubles a penny. The squares' earnings add up to the ledger, and so do the bolts'.
- **The rows of a bolt's family tree add up to what the bolt has earned.** There's one for each garment that has held its cloth, with what the bolt's squares earned there. A row hangs only from one of its parents. That each is drawn once, under a parent that gave it some of that bolt, is only tested.
- **Each payment, with any double and prize, goes to that garment's squares alone.** Their shares add up to it exactly, and differ by a penny at most. What a square has earned never goes down.
- The purse is the opening money plus the takings less the purchases, and is never negative. Only wool, thread and dye cost anything, and each purchase is recorded with its price, its season and its garment. None is ever free, and an open shop can have them whenever it has the money and the cloth.
- A move that's refused changes nothing. Only ending a season moves the calendar, and after the twelfth, every move is refused.

**The saved game**

- A move adds just itself to the saved moves. Undo removes just the last one, and never the end of a season.
- **Nothing from an earlier season can be taken back.** Taking back removes just one move, which served that customer after the last season ended. What's left can still be played, and a refusal changes nothing.
- **Taking back returns exactly what that customer paid, and every other customer keeps what they took, at the price that they paid.** The cloth and the garments' numbers stay too. These are checked on every call, before anything is saved, and the proof is that nothing gets past that check.
- A move, an Undo, a take-back or a fresh start does nothing if the saved game differs from the one that it was meant for. That the page names the one that was on the screen is only tested.
- **No season ends with a customer waiting unless the player has said yes** to a question, and no button starts over without a yes. These two proofs rest on Stet's experimental model of pages. The questions' words and counts are only tested, and so is ending at once when everyone's served.

### Where the proofs stop

They cover `Shop.play`, through which every move goes, the changes in diary.stet, and the figures that story.stet and prospects.stet give the page. They say nothing about a call that panics, or about what's drawn. An index or a `require` that the compiler can't prove, such as that a view names a real garment, is checked at run time.

The claims take the village's facts from the same places as the code: each pattern's shape and warmth, each season's cold, each villager's size and habit, who comes, the dice and the prices. A mistake there would change both.

These are only tested:

- No move panics, though all that the prover leaves open there is overflow. Whole games are played at random, and by a robot.
- Taking back is refused only for the money or the prize, never trips its own check, and leaves the orders and purchases as they should be. Each deal of forty whole games is tried, on its season's last day.
- The amounts that dye and thread cost, and the number and size of snags.
- The opening stock.
- That the previews agree with the cut and the sewing, and the hints about where to cut, what to offer and whose order a piece would fill.
- The ledger's rows, the ending's counts and the marks for an order.
- The count of lives that a label shows, and the record of how each ancestor looked when it was made.
- What the page shows, and its handling of the mouse, touch, keys, pins, Undo, Take back, saving and two tabs. One old save is kept, and has to give the same shop.
- That the customers, the almanac and the workshop's orders, cloth and buttons fit a window of 1366 by 768.
- The balance. In eight villages, a simple robot wins the shop if it recuts, dyes and minds the orders. Robots that never recut lose, even if they dye and buy up to three bolts. A cleverer player hasn't been ruled out.

## The code

| In site/src | What it has |
|-|-|
| rules/ | The game, with no vars or views. stock.stet keeps the squares, orders.stet says what's ordered, and shop.stet has the moves |
| rules/promises.stet, rules/earnings.stet | The definitions that the claims use. They repeat the rules on purpose, so don't merge them with the code |
| rules/proofs/, rules/sums.stet | Lemmas |
| game.stet, pins.stet | The page's state |
| art/ | The SVG for cloth, people, the village and the cat |
| views/ | The parts of the page, with their styles and tests |

A save is a seed and a list of moves, which are played again on loading. So a change to the rules, the prices or the villagers changes saved games too.

The page uses Stet's look, icons, dialog, toasts, tabs, tooltips, shortcuts, data_table and tree_view. It leaves out extra/undo, since dropping the last saved move also works after a reload; extra/sortable, since patterns are placed on a grid and not put in order; and extra/zoomable and extra/panes, since a whole bolt fits on a phone. The open orders are a few buttons, like the rail, and not a data_table, since they have no columns to sort or search.
