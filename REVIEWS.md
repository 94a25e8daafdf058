# Reviews

## 2027-01-09, at 6f093e6

**No bug found.** Four things that README.md allows could still hurt a player, and the first two depart from the ticket's words.

### What was tried

The built page was driven in Chromium, by mouse, keys and simulated touch. No real phone or printer was used.

- 120 random games of up to 11 folds, with 168 removals made and 192 refused, against a separate model. The colors, measures, turns, saved moves and reasons for refusing all agreed.
- Hints from 840 starts on the twelve cards, with moves swapped, dropped, turned or added. They always reached the picture, and came on the promised press of Undo. These ran as a test, outside the browser.
- Remove on every step of every card. A double click, a double tap and a held Enter never got past the question.
- Coming back to a page after another tab had folded, which lost nothing, and full storage, which gets a notice.
- Broken and extreme links, sizes at and past each limit, the print styles, and windows from 320 to 2,560 pixels wide.

### For the owner to decide

1. **A removal can give a different paper from skipping the step, with no warning.** On Blank square, choose Lift 2 and leave it there. Fold the left edge in along the line two squares from it. Fold to the right along the line where that edge landed. Fold the right edge in along the line one square from it. Remove step 1.
   - The page then says "Lift the top layer" for the last fold, and "measures 75 by 150 mm".
   - Making just the last two drags on a fresh sheet, with Lift 2, gives "Lift the top 2 layers" and "measures 56 by 150 mm".
   - The ticket says "as if I had skipped it", and that each fold keeps "its Lift". README.md takes that to be the number of layers that the fold pinched, which was 1 here. Should it be the Lift that was chosen?
2. **After a removal, a new challenge link can still have the removed folds.** Open `/?card=square_e.0_w.0.1.2.0.left_s.0`, and make its three folds: the left half onto the right, open again with Lift 1, and the top half down. Remove step 2, and then step 1.
   - The sheet says "A friend’s card, in 1 fold". Challenge a friend copies the old link, which has Par 3, and whose first hint is the removed "Fold to the right."
   - The ticket says that the diagrams and a new link "all show the same folding". README.md says that a paper that matches its card is shared as that card. The picture is the same, but the shorter way can't be sent.
3. **A design of one's own that's made on a card is lost without a question.** On the Fox, make any three folds, so that the opened sheet says "Your own design, in 3 folds". At the table, press Start over and then Turn over. The folds are gone, from Redo too. Only a blank sheet asks first.
4. **Some steps can't be removed,** which the ticket doesn't provide for. That's so for 9 of the 59 steps in the cards' own solutions, such as the Mountain's step 2, and for about half of the tries in the random games. A notice names the later fold that's in the way, and nothing is lost.
