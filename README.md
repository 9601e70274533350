# Raise a Barn of Words

Cross words as level, upright and diagonal beams, pegged at shared letters. Then let the neighbors
haul up the frame, and see whether it holds. There are nine buildings, from a woodshed to the great
barn, each with its own pile of letters.

It's written in Stet, whose pages are experimental. It has been tried only in Chromium.

    stet run --watch    # serves the page, and needs Node 22.15 or later
    stet test           # some tests need Chromium
    stet prove

## How to play

1. Drag a line on the grid, or pick its two ends. The arrow keys and Enter work too.
2. Type a word or pick tiles, and lay the beam. If you're stuck, ask a neighbor for a word.
3. When there's a beam on every star, raise the frame. If anything can move, it folds, and you can
   wind the fold back and forth to see where a brace should go.

A frame that stands on few enough letters wins a blue ribbon. Frames, ribbons and the chosen
building are kept in the browser, and shared by its tabs.

## The rules

- A beam is a listed word of 3 to 7 letters, and reads from left to right or straight down. It can't
  lie wholly along one beam that's already there.
- Beams join where they have the same letter in the same square, and nowhere else. A peg swivels, so
  two beams in a line need two shared squares to be stiff. A stone pegs any beam that lies on it.
- Each letter comes out of the pile once. Taking a beam down gives back those that it alone used.
- A frame fails if it can really move, and that motion is shown. One that can only *begin* to move,
  like two beams pulled straight between stones, is called taut, and stands.
- As they fold, beams pass in front of each other and of the stones, and stop at the grass.

The list has about 16,000 words and was written for this page, so it lacks some real ones. To add
one, put its stem in a file in site/src/words/.

## What's proved

- In any frame, every beam is a listed word, beams that share a square have the same letter there,
  and no letter fills more squares than the pile had of it (frame.stet).
- There's a peg wherever two beams share a letter in a square, or a beam lies on a stone, and there
  are no others (pegs.stet).
- A frame that's judged braced can't even begin to move: the only velocities that keep all of its
  pegs together are zero. This is worked out and stated in whole numbers (bracing.stet).
- A frame only fails with a motion of that same frame (verdict.stet). The motion starts as the frame
  was laid, goes in small steps, moves some beam by a tenth of a square or more, and keeps every peg
  together to a billionth of a square. That holds because it's checked on every call, in floating
  point (motion.stet). The geometry that the check uses is only tested.

## What's only tested

- **That a frame which can move is always caught.** If a frame isn't braced, a numerical search
  tries to turn each beam by 0.15 radians, and the frame is taut if none will go (sway.stet). So a
  frame with less play than that would stand, though none has been found. The tests have frames that
  fool simpler methods, such as three equal posts and three unequal ones, and random frames.
- That a beam which keeps the rules is accepted, that a well braced frame is judged so, and that
  every building can be raised within par.
- That a frame is only raised once it reaches its roof points, and that a fold stays above ground.
- The word list's endings, the hints, saving, Undo and everything that's drawn. One test reads the
  folding beams back from the picture, and checks that their pegs stay together.

## The code

Everything is in site/src.

| | |
|-|-|
| Words and beams | words, grid, frame, pegs, plans, chalk, spelling, progress |
| The verdict | verdict, bracing, equations, pose, motion, sway, fold, settle, least_squares |
| The page's state | yard, draft, raising |
| The picture | scene, board, timber, neighbors, finished, scenery, drawing |
| The controls | app, plan_tabs, bench, outcome, help |

The page uses Stet's look, icons, tabs, dialog, tooltips, shortcuts and extra/undo. It leaves out the
combobox, since hints should come only when asked for, and work on a phone without its keyboard. It
leaves out toasts, since the reason for refusing a word should stay beside the word.
