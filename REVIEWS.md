# Reviews

## 2027-01-09, at 6f093e6

**No bug found.** Four things that README.md allows could still hurt a player, and the first two depart from the ticket's words.

### What was tried

The built page was driven in Chromium, by mouse, keys and simulated touch. No real phone or printer was used.

- 120 random games of up to 11 folds, with 168 removals made and 192 refused, against a separate model. The colors, measures, turns, saved moves and reasons for refusing all agreed.
- Hints from 840 starts on the twelve cards, with moves swapped, dropped, turned or added. They always reached the picture, and came on the promised press of Undo. These ran as a test, outside the browser.
- Remove on every step of every card. A double click, a double tap and a held Enter never got past the question.
- Coming back to a page after another tab had folded, which lost nothing, and full storage, which gets a notice.
- Broken and extreme links, sizes at and past each limit, the print styles, and windows from 320 to 2,560 pixels wide.

### For the owner to decide

1. **A removal can give a different paper from skipping the step, with no warning.** On Blank square, choose Lift 2 and leave it there. Fold the left edge in along the line two squares from it. Fold to the right along the line where that edge landed. Fold the right edge in along the line one square from it. Remove step 1.
   - The page then says "Lift the top layer" for the last fold, and "measures 75 by 150 mm".
   - Making just the last two drags on a fresh sheet, with Lift 2, gives "Lift the top 2 layers" and "measures 56 by 150 mm".
   - The ticket says "as if I had skipped it", and that each fold keeps "its Lift". README.md takes that to be the number of layers that the fold pinched, which was 1 here. Should it be the Lift that was chosen?
2. **After a removal, a new challenge link can still have the removed folds.** Open `/?card=square_e.0_w.0.1.2.0.left_s.0`, and make its three folds: the left half onto the right, open again with Lift 1, and the top half down. Remove step 2, and then step 1.
   - The sheet says "A friend’s card, in 1 fold". Challenge a friend copies the old link, which has Par 3, and whose first hint is the removed "Fold to the right."
   - The ticket says that the diagrams and a new link "all show the same folding". README.md says that a paper that matches its card is shared as that card. The picture is the same, but the shorter way can't be sent.
3. **A design of one's own that's made on a card is lost without a question.** On the Fox, make any three folds, so that the opened sheet says "Your own design, in 3 folds". At the table, press Start over and then Turn over. The folds are gone, from Redo too. Only a blank sheet asks first.
4. **Some steps can't be removed,** which the ticket doesn't provide for. That's so for 9 of the 59 steps in the cards' own solutions, such as the Mountain's step 2, and for about half of the tries in the random games. A notice names the later fold that's in the way, and nothing is lost.

## 2027-01-09, a second review, at b213894

**One bug, a small one:** hints can take a right start over par on a friend's card. No work is lost by it.

### The bug

**On a friend's card, hints can repeat a fold and its opening, and finish over par.**

- **Input.** Open `/?card=square_se.-2_nw.2.1.1.1.right_s.0_ne.-4_sw.4.2.-3.0.bottom_turn_nw.0`, which says Par 6. Challenge a friend gave that link for six folds that were dragged on Blank square. Drag the bottom right corner to the point two squares from the top and two from the left, which is the card's own first fold at a half turn. Then follow Hint to the end.
- **The right answer** is the picture in at most 6 folds. README.md says that hints follow the solution "at any quarter turn and from either side, so a right start is finished in par", and that they do so on friends' cards too.
- **What it did.** Folds 3 and 4 were "Fold all the layers up and to the right." and "Lift the top 2 layers at the dot, and fold them down and to the left.", which opens it again. Folds 5 and 6 were the same two hints over again. It ended with "That’s the picture, in 7 folds."
- **A second case.** Open `/?card=square_n.2_se.0.2.0.-4.left_nw.0.1.7.1.bottom_turn_e.3_w.-3.2.3.-3.bottom_s.-5`, also Par 6. Fold the right edge to the left along the line two squares from the left edge, and follow Hint. It repeats a fold and its opening in the same way, and takes 7.

It's rare, as two of more than 10,000 generated cards showed it. Both open a fold again, and both were begun at another quarter turn. The second case is one of them, cut down.

### What was tried

The built page was driven in Chromium, on what the first review doesn't list. No real phone or printer was used.

- Hints on those generated friends' cards, many with folds that are opened again, from right and stray starts. They never gave out or went on for ever. These ran as a test, outside the browser.
- Long games. With 31 folds on a friend's card of par 31, a hint took under a second. A paper with 900 turns loaded in half a second.
- About 4,200 random drags, keys, removals, resizes and presses of Back and Forward, with animations on. There was no error, and at 70 checks a fresh tab showed the same paper, captions and Redo.
- A drag that ends off the table, or is interrupted by Back or a second button. Keys with nothing focused, and in the Lift list. A size that's typed and then printed without Enter.
- Blocked storage, which gets a notice, and a tab that was frozen while another folded.
- PDFs of an 18-fold design and its sheet to fold, with dark mode, headers and backgrounds on. High-contrast colors on the screen.

### For the owner to decide

1. **Printing the diagrams in landscape cuts the crease pattern in two.** On US Letter, the Fox's bottom corner and the legend go onto a fourth page. README.md names no orientation, and portrait is fine.
2. **A save that's damaged as a whole starts every card afresh, with no notice.** With the saved text cut short, or one best that isn't a number, all papers and bests are gone from the page. The old text is kept in the browser as `both-sides.unread`, but the page offers no way back to it. README.md covers only a paper or a Redo that can't be replayed. I had to damage the save by hand, and found no way for the page to do it.
