# Reviews

## 2027-01-08, at 3c6b6bf (a second look)

**One bug found.**

### 1. On a tablet held sideways, the rail shows no garments

- **Input.** Open a new game on a touch screen, in a window of 1133 by 650, about what a small tablet leaves for the page. Rent Cloak no. 2 to Tobias. I used Chromium's touch emulation, not a real tablet.
- **The right answer.** The rail shows its three garments, or at least one whole row that scrolls. README.md's first step is "Choose a garment on the rail", and here the cat says "Choose the child's cloak on the rail". The same screen held upright shows them, and so does a phone.
- **What it did.** Between "The rail" and "Scrap bag" there's a strip 9px high, and 6px after the rental. A garment is 113px high, so no picture or name can be seen, and scrolling the page doesn't help. Late in a game, 50 garments were in that strip. "Find one" still reaches a waiting customer's best garment, but the player can't see the others to choose what to rent, cut or dye.

It happens in short windows from about 1021 to 1250px wide, and less badly with a mouse. These are the list's heights, in pixels:

| Window | Touch, new game | Touch, after the rental | Mouse, after the rental |
|-|-|-|-|
| 1020 by 650 | 119 | 119 | 119 |
| 1024 by 690 | 146 | 19 | 55 |
| 1093 by 500 | 9 | 6 | 31 |
| 1133 by 650 | 9 | 6 | 31 |
| 1180 by 720 | 53 | 40 | 76 |
| 1250 by 650 | 9 | 6 | 31 |
| 1251 by 650 | 156 | 142 | 178 |

Opening the scrap bag or the waste pile leaves it as short as the rental does.

### What I tried

I looked where the review below didn't, on the built site in Chromium. Nothing else failed, and the page logged no error.

- Pinning by tap and by drag, cutting, and ending a season, at eight touch sizes from 320 to 1280px wide. The rail's height at sixteen sizes. Cutting by keyboard, and dark mode.
- Twelve whole random games, comparing what the page promised with what happened. For 313 cuts and 259 patchworks, that was the preview's squares, warmth, leftovers, cost and orders. I also checked 667 rentals against "Would order", an order's marks, "Left whole" against that day's offers, "Find one", the almanac, and the counts as a season and the game end. None of these games reached the prize.
- A new game in another tab while the returns, almanac, cloth book or ledger were open. Buying after another tab had ended the game, pinning the same spot in two tabs, Back to a cached page after another tab had played, and blocked storage, which the page reports.
- Undo of the only row on the ledger's last page, or under its filter. The family tree by keyboard and by the bolt's map, and "Try this village again".
- Double clicks on "Find one", "End it anyway" and "Open for spring". None reached the button that came next.
- The tests' best robot in 300 villages, outside the browser. It won 299, and its worst purse was 1,337p.

The two questions for the owner, below, are still open.

### Too small to call bugs

- On a phone, a long list of returns opens at its foot, with the heading and the takings out of view.
- At 320px wide, the page scrolls sideways by 16px, and the Ledger tab is cut off.
- A double click on the cloth pins the pattern and lifts it again. Shift+R doesn't turn it, though R with Caps Lock does.

## 2027-01-08, at e590371 (after "Take a rental back")

**No bug found.**

### What I tried

All of it was on the built site, in Chromium.

- Nine whole games in nine villages, by random presses, with 327 take-backs. Each refunded what was paid, left the other payments alone, and gave the same purse, rail and orders as a reload. Offers matched payments, and the ledger, labels and family trees added up. The workshop's buttons stayed in view at 1366 by 768. Each save gave the same purse outside the browser.
- Both refusals, and taking back the ninth life and then an earlier one. Those random games never reached the prize, so I set it up by hand.
- Double clicks, double taps and a held Enter on Rent or Take back. Double clicks and a held Enter on Cut, Unpick and End winter, and a held Enter on Sew, Buy and a new game. None acted twice, though two taps 0.35 s apart count as two presses.
- Two tabs taking back at the same moment, and a take-back while another tab asked about ending the season. One change won, and the other was dropped.
- Full storage, which the page reports, and an unreadable save. I also killed the browser once, a few seconds after a take-back, and lost nothing.
- Pinning by mouse at four window sizes, pins across a take-back, and sorting and searching the ledger.
- A last season with 316 garments and 243 moves. No press took over half a second.

### For the owner to decide

README.md names both of these.

1. **Should a take-back be refused when the purse can pay it?** In a new game, rent no. 2 to Tobias. Dye no. 4 and no. 3 moss green, and rent them to Maud and Ned. The purse is 165p, but taking back Tobias's 80p is refused, since the dye was bought with it. The page says "Undo that purchase first", without naming it, and that undoes Maud's and Ned's rentals too. The ticket set out to spare the player that. Allowing it would need a rule for Undo, which could then reach a purse below nothing.
2. **Should a player be able to get back a save that today's rules refuse?** I loaded one that sews a cloak from a cloak's scraps, as an earlier version allowed. The page says that it couldn't be read, and the first move of the new game replaces it. The browser keeps the old text, but the page has no way to reach it.

### Too small to call bugs

- How to play says "Patches are sold for good", and the table says "Sewn onto Tobias's clothes for good" while his Take back button is showing.
- The ledger's search finds nothing for "80p" or "winter", though its rows show both. "80" works.
- Pins can turn up on another garment. Cut a vest from no. 4, pin a cap to that no. 5, Undo, and sew a vest from the bag. The new no. 5 has the cap pinned to it.
