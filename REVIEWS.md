# Reviews

## 2027-01-08, at 80ad4d2

**Tried.** Over 300,000 generated shapes on the buildings' own stones, some bred to be nearly stuck,
through a native build of the verdict's code. None panicked, and no fold that was measured went below
the grass. In Chromium: double clicks, Undo behind a dialog, a drag that ends off the grid, accented
and odd text, full storage, saves that were cut short or edited, another tab's unheard save, a missing
worker, and three phone sizes. A Great Barn of 36 beams, 12 kept lines and a trade took 2 s to try,
and 3.5 s to raise. The slowest sketch that was timed took 6 s. I found nothing wrong with trades.

Everything below was seen in Chromium. The bugs each start from a new game.

### Bugs

**1. A frame that plainly folds is "Too close to call", and no fold is shown.**

- *Input.* In the Stable, lay PORCHES C7 C1, PYLON C7 G7, YIELDED D7 D1, DAB D1 F1, CLAUSE C4 H4,
  SET G4 I4 and BARING F1 K1. Raised, that rightly folds. Go back to work, add TSK I4 I2, and raise it.
- *Right answer.* "It folds!", with a motion. TSK has one peg, at I4, so it swings freely, and it can't
  brace the rest, which falls to the grass without it. SPEC.md says that the verdict follows from
  whether the frame can move, and README.md that a frame fails if it can really move. This was neither
  of the misses that README.md named, as the frame isn't stuck and has plenty of play.
- *What it did.* "Too close to call! Nobody can make it fold, but nobody dares let go of the ropes."
  Keeping those eight lines and trying the sketch is too close to call as well.
- *Another,* in the Stable, with no hanging beam: PORCHES C7 C1, PONY C7 F7, OBLIGED D7 D1,
  CISTERN C4 I4, DIM D1 F1, FURL F6 I3, LAD I3 I1 and MEAD F1 I1. Its two posts can sway to the right.

**2. BIDDED is accepted as a word.** This one is small.

- *Input.* In the Cart Porch, lay BIDDED on A8 F8.
- *Right answer.* It's refused, as the past of BID is BID or BADE.
- *What it did.* It laid the beam.

### For the owner to decide

README.md names each of these gaps, or now does.

- **A sketch that can't move is told that it would fold.** In the Cart Porch, keep B3 B1, C5 C1, H4 H1,
  I5 I1, C1 I1, A2 E2, B3 G3 and F2 I5. That "would hold". Keep A5 A1 and A3 D6 too, which only add a
  triangle, with its corners at A2, A3 and C5. Now it "would fold": C5 C1 is blamed, though it was just
  proved stuck, and A5 A1 is drawn leaning by half a square. You've accepted a check to a billionth of a
  square, and this passes it. But a player can see this fold, and SPEC.md promises a real one. I found
  about 120 such sketches. All took more letters than the pile has, so none could be raised.
- **Two tabs that save in the same instant can lose a beam or a trade, with no message.** In the Hen
  Coop, another tab saves CURL C1 F4, and before hearing of it this one lays SOFT I4 I1. CURL is gone.
  In the same way, this tab's C for W replaces the other's U for B.
- **A beam that an older tab's save has left out doesn't come back.** In the Hen Coop, trade U for B,
  and lay BARN C1 F4 and NEST F4 I1. Once the save is written without its trades, as an older build
  would write it, BARN goes with no message. Trading U for B again doesn't restore it.
- **A save that's cut short starts the game afresh, ribbons and all, with no message.** Its text is
  kept in the browser, but the page doesn't say so.
- **LIED isn't in the word list.**

## 2027-01-08, a second review, at ca40cc9

**Tried.** I looked where the review above didn't. Its bugs are still open, as no code has changed.

- *How folds go on and end,* for about 550,000 generated shapes, through a native build. In 187,000 of
  them, about half made to nearly jam, I looked between the poses for a jump to a shape that the frame
  can't reach. Only one step was in doubt, by 0.004 of a square, and I didn't follow it up.
- *Hints,* for 356 random sketches in Chromium, with beams, trades and overlapping lines, against a
  separate solver. 333 were right, and none was wrong. The solver ran out of time on the other 23, one
  of which was the neighbor's only "I'm not sure". No worker was left after 60 quick questions.
- *The page,* in Chromium: the focus and shortcuts, coming Back to a tab after another has saved, a
  frozen tab, cleared storage, dark and forced colors, phones held sideways, and two fingers.

I found no wrong verdict, and lost no saved work. Each bug was seen in Chromium, from a new game.

### Bugs

**1. A fold can freeze partway, and leave a beam hanging in the sky.**

- *Input.* In the Hen Coop, lay REFINES B2 H2, FINEST D2 I2, COUPON F7 F2 and LAD A8 C8, and raise it.
- *Right answer.* It all comes down, as it does without FINEST. LAD is pegged to nothing, and COUPON
  has one peg. SPEC.md says that any loose parts fold, and README.md that beams stop at the grass.
- *What it did.* It rightly said "It folds!", but everything stopped dead in under a second, with the
  slider at its end. LAD stays in midair, about six squares up, and COUPON stays upright on its peg.
- *Another,* as a sketch in the Corn Crib: keep D8 J2, D1 G1, G1 J1, I3 K1, J5 J2, J3 J1 and A8 C8, and
  try it. It stops in half a second, when A8 C8 has dropped half a square.
- *How often.* Of 168,695 generated shapes that reach the stars and fold, 384 stopped early while
  still moving. That takes no account of whether they can be spelled, and some look nearly finished.

**2. Pinching to zoom in on the grid rubs out the marked line and its word.** This one is small.

- *Input.* On a 390 by 800 touch screen, in the Hen Coop, mark C1 F4 and pick S, O and I. Put two
  fingers on D6 and G5, and spread them.
- *Right answer.* The page zooms, and the line and SOI stay. The player only asked for a closer look.
- *What it did.* It zoomed, emptied the word, dropped the line, and said "Now pick the beam's other
  end." There's nothing to undo. With the fingers on D6 and H6, it marks a new line between them.

**3. "Take back a letter" takes back more than one.** This one is small too.

- *Input.* In the Hen Coop, mark C1 F4 and type SOILS. It says "The line has 4 squares, and SOILS has 5
  letters." Press "Take back a letter".
- *Right answer.* SOIL, which fits. The line is empty, so there's no laid letter to skip over.
- *What it did.* It left SOI. With no line marked, one press takes back the whole of SOIL.

### For the owner to decide

- **A fold is cut off after eight seconds, even if it's still falling.** In the Hen Coop, raise AUDIO
  F4 J8 and INSPECT I7 I1. They stop just short of lying down. About 1 in 70 of the shapes above was
  still moving when its time ran out. It looks deliberate, but README.md doesn't mention it.
