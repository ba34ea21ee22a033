# Reviews

## 2027-01-08, at e590371 (after "Take a rental back")

**No bug found.**

### What I tried

All of it was on the built site, in Chromium.

- Nine whole games in nine villages, by random presses, with 327 take-backs. Each refunded what was paid, left the other payments alone, and gave the same purse, rail and orders as a reload. Offers matched payments, and the ledger, labels and family trees added up. The workshop's buttons stayed in view at 1366 by 768. Each save gave the same purse outside the browser.
- Both refusals, and taking back the ninth life and then an earlier one. Those random games never reached the prize, so I set it up by hand.
- Double clicks, double taps and a held Enter on Rent or Take back. Double clicks and a held Enter on Cut, Unpick and End winter, and a held Enter on Sew, Buy and a new game. None acted twice, though two taps 0.35 s apart count as two presses.
- Two tabs taking back at the same moment, and a take-back while another tab asked about ending the season. One change won, and the other was dropped.
- Full storage, which the page reports, and an unreadable save. I also killed the browser once, a few seconds after a take-back, and lost nothing.
- Pinning by mouse at four window sizes, pins across a take-back, and sorting and searching the ledger.
- A last season with 316 garments and 243 moves. No press took over half a second.

### For the owner to decide

README.md names both of these.

1. **Should a take-back be refused when the purse can pay it?** In a new game, rent no. 2 to Tobias. Dye no. 4 and no. 3 moss green, and rent them to Maud and Ned. The purse is 165p, but taking back Tobias's 80p is refused, since the dye was bought with it. The page says "Undo that purchase first", without naming it, and that undoes Maud's and Ned's rentals too. The ticket set out to spare the player that. Allowing it would need a rule for Undo, which could then reach a purse below nothing.
2. **Should a player be able to get back a save that today's rules refuse?** I loaded one that sews a cloak from a cloak's scraps, as an earlier version allowed. The page says that it couldn't be read, and the first move of the new game replaces it. The browser keeps the old text, but the page has no way to reach it.

### Too small to call bugs

- How to play says "Patches are sold for good", and the table says "Sewn onto Tobias's clothes for good" while his Take back button is showing.
- The ledger's search finds nothing for "80p" or "winter", though its rows show both. "80" works.
- Pins can turn up on another garment. Cut a vest from no. 4, pin a cap to that no. 5, Undo, and sew a vest from the bag. The new no. 5 has the cap pinned to it.
