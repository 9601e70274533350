# Raise a Barn of Words

Cross words as level, upright and diagonal beams, pegged at shared letters. Then let the neighbors
haul up the frame, and see whether it holds. There are nine buildings, from a woodshed to the great
barn, each with its own pile of letters.

It's written in Stet, whose pages are experimental. It has been tried only in Chromium.

    stet run --watch    # serves the page, and needs Node 22.15 or later
    stet test           # some tests need Chromium
    stet prove

## Limits

- **A rare frame is "Too close to call",** if the page can neither prove that it stands nor find a
  motion. Nearly all such frames can't move, like the Bank Barn in raising.tests. A very few can, if
  several joints stay pulled straight as they go, like this sketch of the Covered Bridge: A2 D2, C7 H7,
  C7 C2, C4 F7, C3 G3, F7 F5, F5 F3, G7 I5, G3 K3, H7 K7, I5 K3 and K7 K2.
- **A fold is checked to a trillionth of a square,** in floating point, and not exactly. So it isn't
  proved that a frame which can't move is never shown to fold, though no such frame is known.
- **A fold shows one way of falling,** which may not move every loose beam. A joint that starts out
  pulled tight stays stiff, even if it could bend later on.
- **A fold lasts eight seconds at most,** so a part that's toppling slowly may stop short of the grass.
- **A neighbor may be unsure** of a sketch that's very crowded, or takes nearly the whole pile. He
  thinks in a worker, so he's also unsure if the browser can't load one.
- **An older build of the page drops the trades when it saves,** as from a tab that was left open. A
  beam that needed the new tile is then left out.
- **A change can be lost, with no message,** if two tabs save in the same instant. A save that can't be
  read starts the game afresh.

## How to play

1. Drag a line on the grid, or pick its two ends. The arrow keys and Enter work too.
2. Type a word or pick tiles, and lay the beam. If you're stuck, ask a neighbor for a word.
3. When there's a beam on every star, raise the frame. If anything can move, it folds, and you can
   wind the fold back and forth to see where a brace should go.

To plan a shape before spelling it, press "Keep this line" for each of its lines, and then "Try the
sketch". Pick a line from the sketch's list to spell it. Point at an entry, focus it or rest a finger
on it, to pick out its line or beam in the picture.

Pinch to look closer. That leaves the word, and the marked line or the one end of it, as they were
before the first finger touched.

If you're a letter short, press "Trade a tile", and choose a tile to give and a letter to get.

A frame that stands on few enough letters wins a blue ribbon. Frames, sketches, trades, ribbons and
the chosen building are kept in the browser, and shared by its tabs. Each building has one Undo for
its beams, its sketch and its trade, which lasts until the page is reloaded, or another tab changes
any of them.

## The rules

- A beam is a listed word of 3 to 7 letters, and reads from left to right or straight down. It can't
  lie wholly along one beam that's already there.
- Beams join where they have the same letter in the same square, and nowhere else. A peg swivels, so
  two beams in a line need two shared squares to be stiff. A stone pegs any beam that lies on it.
- "Take back a letter" takes back the last letter that isn't already in a beam, and any after it. If
  the word is longer than its line, or no line is marked, it takes back just the last letter.
- Each letter comes out of the pile once. Taking a beam down gives back those that it alone used.
- A frame fails if it can really move, and that motion is shown. One that can only *begin* to move,
  like two beams pulled straight between stones, is called taut, and stands.
- A frame that the page can neither prove to stand nor find a motion for is "too close to call". It
  doesn't fail, it isn't recorded as raised, and the player is asked for another brace.
- As they fold, beams pass in front of each other and of the stones, and stop at the grass. Loose parts
  keep falling until they come to rest, or the fold's time is up.

**The sketch**

- A kept line has no word, and takes nothing from the pile. It's refused if it lies wholly along one
  kept line or one beam, or would leave more than 12. It replaces the kept lines that it wholly covers.
- A kept line is *open* unless it lies wholly along one beam. Only open lines are drawn, tried and
  looked ahead to. "Take all down" leaves the sketch.
- A trial judges the beams and the open lines together, pegged in every shared square and on stones,
  whether or not they reach the stars. It doesn't ask whether there are words for them. The parts that
  moved stay marked until a beam or an open line changes, or something else is tried or raised.
- While lines are open, a neighbor offers up to six words for the marked line, and only those after
  which every line that's still open can be spelled. After two seconds he offers what he has found, or
  says that he isn't sure. With no line open, he offers up to six of the words that fit.

**The trade**

- Each building has one trade: a tile that's left in its pile, for any other letter from A to Z. A
  tile that's in a beam can't be given.
- The pile stays in alphabetical order. The new tile is marked, and is otherwise like any other. Of
  several tiles with its letter, it's the last to be used up.
- "Trade back" restores the neighbors' pile, and allows another trade. It's refused while every tile
  with the new letter is in a beam, and the player is asked to take down a beam that has that letter.
- Trading and trading back are each one step of Undo. They leave this tab's marked line and word, and
  another tab's verdict. "Take all down" and rubbing out the sketch leave the trade.
- If two tabs act in the same instant, a trade that would take a tile from the other's new beam isn't
  made, and a beam that needs a tile which the other has just traded away isn't laid.

These must always hold:

1. Chalk holds nothing up and wins nothing. No sketch or trial changes the pile, a raised frame's
   verdict, or an award.
2. A trial tells the truth. Spell just those lines, in any order, and the frame gets the same verdict,
   on the letters stated.
3. A hint never leads to a dead end, and a neighbor never calls something impossible on a guess.
4. A building has one trade at most, and its pile always has as many tiles as the neighbors brought.
5. A trade changes no beam, no other building, no sketch, and no award that's already won.
6. For a player who never trades, every answer is as it was before there were trades.
7. A frame or sketch that can't move is never shown to fold, and one that can move never stands.
8. A fold shows only a motion that the frame really allows, and ends with no beam left in midair
   that's held by nothing.
9. Looking closer changes nothing that's marked or spelled.

The list has about 16,000 words and was written for this page, so it lacks some real ones. To add
one, put its stem in a file in site/src/words/. Removing a word drops it from saved frames too.

## What's proved

The proofs are about the rules. That the buttons use the right rule, that the picture shows its answer,
and that beams and sketches come back from a save as they went in, are only tested. So is counting the
tiles of a letter that are left in the pile, where a slip could refuse a fair trade.

**Beams and pegs**

- A beam is accepted exactly when it's a listed word, has the same letter as each beam that it
  crosses, doesn't lie wholly along one that's there, and the pile has a letter for each empty square
  that it fills. Every frame keeps those rules, however it was made (frame.stet).
- There's a peg wherever two beams share a square, or a beam lies on a stone, and there are no others
  (pegs.stet). In a frame that's judged, each joins the same letter in both beams (judgment.stet).

**Sketches and trials**

- A line is kept exactly when it's 3 to 7 squares long, lies wholly along no kept line and no beam,
  and leaves at most 12. It replaces just the lines that it covers. A kept line is open exactly when
  it lies wholly along no beam (sketch.stet).
- Putting a sketch in a save leaves the beams and the best counts as they were (progress.stet). The
  compiler checks that trying one saves nothing.
- A frame that's raised with just the lines that were tried gets the very same verdict as the trial,
  and uses the letters that the trial counted, whatever its words and their order (trial.stet). So a
  trial is right or wrong exactly when the raising would be. Counting its stars is only tested.

**Trades**

- A trade is accepted exactly when the pile has had none, the letters differ, and a tile with the
  given letter is left. The pile is then in order, and is the neighbors' but for that one tile. So it
  always has as many tiles as they brought (piles.stet).
- Trading back is refused exactly when no tile with the new letter is left, and otherwise restores the
  neighbors' pile. Neither step leaves a beam without its tiles (piles.stet).
- A building with no trade saved has the neighbors' pile (progress.stet). That those piles are in
  alphabetical order is only tested.
- Saving a trade changes no other building, no sketch and no award, and saving anything else changes no
  trade (progress.stet). That it leaves the building's own beams as they were is only tested.

**A frame only stands with a proof** (verdict.stet). It's worked out exactly, in whole numbers.

- A braced frame can't even begin to move without pulling a peg apart (bracing.stet).
- A taut frame is braced once its stuck parts are treated as solid. Each such part is stuck by its own
  pegs and the parts that were found before it (welding.stet). Either every way that it could begin to
  move pulls its pegs apart at once (locking.stet), or it has just one way to go, and that pulls them
  apart more slowly (stalling.stet).

These proofs stop at the equations for the pegs, and are stated for whole numbers. That they carry over
to real numbers, and that a frame then can't really move, is the usual theory, and isn't proved here.
Nor is it proved that a frame which can't move stands, or that one which can is shown to fold.

**From the verdict to the page**

- A frame is judged exactly when it has a beam on every roof point, and it's judged with exactly its
  own beams and pegs, on its building's stones (judgment.stet).
- A verdict lasts only while the beams and the building are the ones that were judged, and its fold
  is of that frame's own pegs. A trial lasts only while the open lines are the same too (stages.stet).
- Recording a result changes nothing unless that frame stood. If it did, only its own building's best
  count of letters changes, and the award follows from that (progress.stet). A save that's edited by
  hand can give any award, but its beams and trades still have to keep the rules.

The compiler also checks that no handler judges a frame in any other way, or saves except through
three functions in yard.stet. Reading each building's stones and roof points from their names is only
tested.

## What's checked on every call

A frame only fails with a motion that passes a check in floating point (motion.stet). The motion
starts as the frame was laid, goes in small steps, moves some beam by a tenth of a square or more,
stretches none, and keeps every peg together to a trillionth of a square. The check uses the same
transforms that are drawn (transform.stet), and the compiler keeps it from using the search's
geometry. Those transforms are only tested.

While lines are open, a word is only offered once it, and then a word on each line that it leaves
open, have all been laid on a copy of the frame by the proved rules (hints.stet).

## What's only tested

- **That a frame gets a verdict at all.** Stuck parts and motions are found by searches, and a miss
  makes a frame too close to call. That happens to none of the 3,000 random frames that the tests try.
  It can happen to a part that would stall but for a joint in one strut, or whose numbers grow too
  large. The tests also build frames that must sway, and frames that must stand with triangles added.
- **That a frame which can't move is never failed, and a fold only moves loose beams.** A stuck part
  gives a hair within that trillionth of a square, and a taut line can magnify it. So parts are first
  held still if they're proved stuck, or don't give when they're leaned on, alone or with the beams
  that bear on them. So are tight hinges, if their part still gives once they are.
- **That a fold ends at rest or after eight seconds, with nothing in midair.** Beams that jam a fold are
  kept from turning for a moment, while the rest goes on. The tests look at the ends of over 200 folds.
- **That a neighbor finds the good words, and is right when he says that there are none.** He only says
  so after a search that has tried everything. The tests compare his advice with trying every word, on
  240 small sketches, and follow his hints in random orders to the end of every building.
- That a fold stays above ground, and that every building can be raised within par.
- The word list's endings and lengths, the hints with no line open, saving, Undo, pinching, taking back
  a letter and everything that's drawn. The tests read every building's pegs back from the picture.
  They also leave out each beam that the roof points can spare, and read back that the fold keeps its
  pegs together and its beams whole.

## The code

Everything is in site/src.

| | |
|-|-|
| Words and beams | words, grid, frame, pegs, plans, piles, chalk, spelling, progress |
| The sketch and its hints | sketch, hints, lookahead, crossword |
| The verdict | judgment, trial, verdict |
| Proving that it stands | bracing, welding, locking, stalling, hinges, equations, quadratics |
| Finding how it falls | pose, doubts, sway, fold, settle, least_squares |
| Checking the fall | motion, transform |
| The page's state | yard, draft, raising, stages |
| The picture | scene, board, timber, sketched, pointing, neighbors, finished, scenery, drawing |
| The controls | app, plan_tabs, bench, trading, suggestions, outcome, help |

The page uses Stet's look, icons, tabs, dialog, tooltips, shortcuts and extra/undo. It leaves out the
combobox, since hints should come only when asked for, and work on a phone without its keyboard. For
that last reason, a trade's letters are radio buttons too. It leaves out toasts, since the reason for
refusing a word or a trade should stay beside it.
