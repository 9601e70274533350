# Raise a Barn of Words

This is a word game about making a frame that stands up. You spell wooden beams from a pile of letters
and lay them on a grid, level, upright or diagonal. Beams are pegged together where they share a
letter. Pegs swivel, so a rectangle sags where a triangle holds. When your frame is ready, the neighbors
haul it up and let go, and you see whether it stands or folds. There are nine buildings to raise, from a
woodshed to the great barn, and each has its own pile of letters.

## How to run it

The game is a web page with no server. It's written in Stet, whose pages are experimental, and it has
been tried only in Chromium. You need `stet` and Node 22.15 or later. Run these in this folder:

    stet run --watch    # serves the game at http://127.0.0.1:8080
    stet test           # runs the tests, some of which need Chromium
    stet prove          # checks the proofs

## A first building

Squares are named as on a chessboard. The columns run from A to K and the rows from 1 to 8, so A1 is at
the bottom left. A line is named by its two ends, as in F5 H3.

A new game opens on the Woodshed, where three beams are already laid. The posts BOARD and STRAW stand on
the two stones, and BEAMS lies across their tops, where the two stars are.

    5  B E A M S
    4  O . . . T
    3  A . . . R
    2  R . . . A
    1  D . . . W
       D E F G H

1. Press "Raise the frame". The neighbors haul it up and let go, and the rectangle sags to the grass.
   The page says "It folds!"
2. Press "Back to work", and drag from F5, the A of BEAMS, to H3, the R of STRAW.
3. Type AIR, and press "Lay beam". That makes a triangle of the corner, and takes only an I from the pile.
4. Press "Raise the frame" again. The page says "It holds!" and "14 letters. That wins the blue ribbon!"

## How to play

Build from the stones up to every star, so that no beam can move. The page also calls the stars roof
points.

1. Mark a line by dragging on the grid, or by picking its two ends. The arrow keys and Enter work too.
2. Type a word or pick tiles, and lay the beam. If you can't think of one, ask a neighbor for a hint.
3. When there's a beam on every star, raise the frame. If anything can move, it folds, and you can
   wind the fold back and forth to see where a brace should go. If it stands on few enough letters, it
   wins a blue ribbon.

You can plan a shape in chalk before you spell it, and that's called the sketch. Press "Keep this line"
for each of its lines, and then "Try the sketch" to hold a trial of it. Pick a line from the sketch's
list to spell it. Point at an entry in a list, focus it or rest a finger on it, to pick out its line or
beam in the picture.

If you're a letter short, press "Trade a tile", and choose a tile to give and a letter to get.

## The rules

Of these rules, the ones in bold must always hold, whatever else is changed.

### Beams

- A beam is a listed word of 3 to 7 letters, and reads from left to right or straight down. It can't
  lie wholly along one beam that's already there.
- Beams join where they have the same letter in the same square, and nowhere else. A peg swivels, so
  two beams in a line need two shared squares to be stiff. A stone pegs any beam that lies on it.
- Each letter comes out of the pile once. Taking a beam down gives back those that it alone used.
- "Take back a letter" takes back the last letter that isn't already in a beam, and any after it. If
  the word is longer than its line, or no line is marked, it takes back just the last letter.
- **Pinching to look closer changes nothing that's marked or spelled.** The word, and the marked line or
  the one end of it, are left as they were before the first finger touched.

### Verdicts

A frame is *braced* if it can't even begin to move, like a triangle on two stones. A part of a frame is
*stuck* if it can begin to move, but can't go on without pulling a peg apart. Two beams that are pulled
straight between two stones are stuck, because their joint can't sag unless they stretch. A frame is
*taut* if it isn't braced, but would be if its stuck parts were solid. A part that can really move is
*loose*.

- A braced or taut frame stands. One with a loose part fails, and folds. **A frame or sketch that can't
  move is never shown to fold, and one that can move never stands.**
- A frame that the page can neither prove to stand nor find a motion for is "too close to call". It
  doesn't fail, it isn't recorded as raised, and the player is asked for another brace.
- **A fold shows only a motion that the frame really allows, and ends with no beam left in midair
  that's held by nothing.** Beams pass in front of each other and of the stones, and stop at the grass.
  Loose parts keep falling until they come to rest, or the fold's time is up.

### The sketch

- **Chalk holds nothing up and wins nothing. No sketch or trial changes the pile, a raised frame's
  verdict, or an award.**
- A kept line has no word. It's refused if it lies wholly along one kept line or one beam, or would leave
  more than 12. It replaces the kept lines that it wholly covers.
- A kept line is *open* unless it lies wholly along one beam. Only open lines are drawn, tried and
  looked ahead to. "Take all down" leaves the sketch.
- A trial judges the beams and the open lines together, pegged in every shared square and on stones,
  whether or not they reach the stars. It doesn't ask whether there are words for them. **If you spell
  just those lines, in any order, the frame gets the trial's verdict, on the letters that it stated.**
- The parts that moved stay marked until a beam or an open line changes, or something else is tried or
  raised. If they moved in a raising and not a trial, a change to the sketch leaves them marked.
- **A hint never leads to a dead end, and a neighbor never calls something impossible on a guess.** While
  lines are open, he offers up to six words for the marked line, after each of which every line that's
  still open can be spelled. After two seconds he offers what he has found, or says that he isn't sure.
  With no line open, he offers up to six of the words that fit.

### The trade

- **A building has one trade at most, and its pile always has as many tiles as the neighbors brought.** A
  tile that's left in the pile can be given for any other letter from A to Z. One that's in a beam can't.
- **A trade changes no beam, no other building, no sketch, and no award that's already won.**
- The pile stays in alphabetical order. The new tile is marked, and is otherwise like any other. Of
  several tiles with its letter, it's the last to be used up.
- "Trade back" restores the neighbors' pile, and allows another trade. It's refused while every tile
  with the new letter is in a beam, and the player is asked to take down a beam that has that letter.
- Trading and trading back are each one step of Undo. They leave this tab's marked line and word, and
  another tab's verdict. "Take all down" and rubbing out the sketch leave the trade.
- If two tabs act in the same instant, a trade that would take a tile from the other's new beam isn't
  made, and a beam that needs a tile which the other has just traded away isn't laid.

### Saving and Undo

- Frames, sketches, trades, ribbons and the chosen building are saved in the browser, and shared by its
  tabs.
- Each building has one Undo for its beams, its sketch and its trade. It lasts until the page is
  reloaded, or another tab changes any of them.

## What's proved

Stet proves the claims that are written in the code, for every input, where a test only tries some. The
proofs are about the rules. That the buttons use the right rule, that the picture shows its answer,
and that beams and sketches come back from a save as they went in, are only tested. So is counting the
tiles of a letter that are left in the pile, where a slip could refuse a fair trade.

### Beams and pegs

- A beam is accepted exactly when it's a listed word, has the same letter as each beam that it
  crosses, doesn't lie wholly along one that's there, and the pile has a letter for each empty square
  that it fills. Every frame keeps those rules, however it was made (frame.stet).
- There's a peg wherever two beams share a square, or a beam lies on a stone, and there are no others
  (pegs.stet). In a frame that's judged, each joins the same letter in both beams (judgment.stet).

### Sketches and trials

- A line is kept exactly when it's 3 to 7 squares long, lies wholly along no kept line and no beam,
  and leaves at most 12. It replaces just the lines that it covers. A kept line is open exactly when
  it lies wholly along no beam (sketch.stet).
- Putting a sketch in a save leaves the beams and the best counts as they were (progress.stet). The
  compiler checks that trying one saves nothing.
- A frame that's raised with just the lines that were tried gets the very same verdict as the trial,
  and uses the letters that the trial counted, whatever its words and their order (trial.stet). So a
  trial is right or wrong exactly when the raising would be. Counting its stars is only tested.

### Trades

- A trade is accepted exactly when the pile has had none, the letters differ, and a tile with the
  given letter is left. The pile is then in order, and is the neighbors' but for that one tile. So it
  always has as many tiles as they brought (piles.stet).
- Trading back is refused exactly when no tile with the new letter is left, and otherwise restores the
  neighbors' pile. Neither step leaves a beam without its tiles (piles.stet).
- A building with no trade saved has the neighbors' pile (progress.stet). That those piles are in
  alphabetical order is only tested.
- Saving a trade changes no other building, no sketch and no award, and saving anything else changes no
  trade (progress.stet). That it leaves the building's own beams as they were is only tested.

### Frames that stand

A frame only stands with a proof, which is worked out exactly, in whole numbers (verdict.stet).

- A braced frame can't even begin to move without pulling a peg apart (bracing.stet).
- A taut frame is braced once its stuck parts are treated as solid. Each such part is stuck by its own
  pegs and the parts that were found before it (welding.stet). Either every way that it could begin to
  move pulls its pegs apart at once (locking.stet), or it has just one way to go, and that pulls them
  apart more slowly (stalling.stet).

These proofs stop at the equations for the pegs, and are stated for whole numbers. That they carry over
to real numbers, and that a frame then can't really move, is the usual theory, and isn't proved here.
Nor is it proved that a frame which can't move stands, or that one which can is shown to fold.

### From the verdict to the page

- A frame is judged exactly when it has a beam on every roof point, and it's judged with exactly its
  own beams and pegs, on its building's stones (judgment.stet).
- A verdict lasts only while the beams and the building are the ones that were judged, and its fold
  is of that frame's own pegs. A trial lasts only while the open lines are the same too (stages.stet).
- Recording a result changes nothing unless that frame stood. If it did, only its own building's best
  count of letters changes, and the award follows from that (progress.stet). A save that's edited by
  hand can give any award, but its beams and trades still have to keep the rules.

The compiler also checks that no handler judges a frame in any other way, or saves except through
three functions in yard.stet. Reading each building's stones and roof points from their names is only
tested.

## What's checked on every call

A frame only fails with a motion that passes a check in floating point (motion.stet). The motion
starts as the frame was laid, goes in small steps, moves some beam by a tenth of a square or more,
stretches none, and keeps every peg together to a trillionth of a square. The check uses the same
transforms that are drawn (transform.stet), and the compiler keeps it from using the search's
geometry. Those transforms are only tested.

While lines are open, a word is only offered once it, and then a word on each line that it leaves
open, have all been laid on a copy of the frame by the proved rules (hints.stet).

## What's only tested

- **That a frame gets a verdict at all is only tested.** Stuck parts and motions are found by searches,
  and a miss makes a frame too close to call. That happens to none of the 3,000 random frames that the
  tests try. It can happen to a part that would be proved stuck but for a joint in one strut, or whose
  numbers grow too large. The tests also build frames that must sway, and frames that must stand with
  triangles added.
- **That a frame which can't move is never failed, and a fold only moves loose beams, is only tested.** A
  stuck part gives a hair within that trillionth of a square, and a taut line can magnify it. So parts are
  first held still if they're proved stuck, or don't give when they're leaned on, alone or with the beams
  that bear on them. So are joints that are pulled tight, if their part still gives once they are.
- **That a fold ends at rest or after eight seconds, with nothing in midair, is only tested.** Beams that
  jam a fold are kept from turning for a moment, while the rest goes on. The tests look at the ends of
  over 200 folds.
- **That a neighbor finds the good words, and is right when he says that there are none, is only tested.**
  He only says so after a search that has tried everything. The tests compare his advice with trying
  every word, on 240 small sketches, and follow his hints in random orders to the end of every building.
- The tests also check that a fold stays above ground, and that every building's ribbon can be won.
- They check the word list's endings and lengths, the hints with no line open, saving, Undo, pinching,
  taking back a letter and everything that's drawn. They read every building's pegs back from the
  picture. They also leave out each beam that the roof points can spare, and read back that the fold
  keeps its pegs together and its beams whole.

## Limits

- **The word list lacks some real words, and has the odd false form, such as BIDDED.** It has about
  16,000 words, which are made from the stems in site/src/words/. To add a word, put its stem in one of
  those files. Removing a word drops it from saved frames too.
- **A rare frame is "Too close to call",** if the page can neither prove that it stands nor find a
  motion. Nearly all such frames can't move, like the Bank Barn in raising.tests. A very few can, if
  several joints stay pulled straight as they go, like this sketch of the Covered Bridge: A2 D2, C7 H7,
  C7 C2, C4 F7, C3 G3, F7 F5, F5 F3, G7 I5, G3 K3, H7 K7, I5 K3 and K7 K2.
- **A fold is checked to a trillionth of a square,** in floating point, and not exactly. So it isn't
  proved that a frame which can't move is never shown to fold, though no such frame is known.
- **A fold shows one way of falling,** which may not move every loose beam. A joint that starts out
  pulled tight stays stiff, even if it could bend later on.
- **A fold lasts eight seconds at most,** so a part that's toppling slowly may stop short of the grass.
- **A neighbor may be unsure** of a sketch that's very crowded, or takes nearly the whole pile. He
  thinks in a worker, so he's also unsure if the browser can't load one.
- **An older build of the page drops the trades when it saves,** as from a tab that was left open. A
  beam that needed the new tile is then left out.
- **A change can be lost, with no message,** if two tabs save in the same instant. A save that can't be
  read starts the game afresh.

## The code

Everything is in site/src.

| | |
|-|-|
| Words and beams | words, grid, frame, pegs, plans, piles, marking, spelling, progress |
| The sketch and its hints | sketch, hints, lookahead, crossword |
| The verdict | judgment, trial, verdict |
| Proving that it stands | bracing, welding, locking, stalling, equations, quadratics |
| Looking for stuck parts | parts, stresses, hinges |
| Finding how it falls | pose, doubts, sway, fold, settle, least_squares |
| Checking the fall | motion, transform |
| The page's state | yard, draft, raising, stages |
| The picture | scene, board, timber, sketched, pointing, neighbors, finished, scenery, drawing |
| The controls | app, plan_tabs, bench, trading, suggestions, sketch_list, beam_list, undoing, outcome, help |

A file's tests are beside it, and phone.tests checks the layout on a phone. The tests share helpers.tests
for writing beams and lines, shapes.tests for generated frames, and steps.tests and fingers.tests for
what a player does.

The page uses Stet's look, icons, tabs, dialog, tooltips, shortcuts and extra/undo. It leaves out the
combobox, since hints should come only when asked for, and work on a phone without its keyboard. For
that last reason, a trade's letters are radio buttons too. It leaves out toasts, since the reason for
refusing a word or a trade should stay beside it.
