# Unpicked by Night

A patience game for the terminal. You must marry when your cloth is done, so each night you undo
what you can. But each evening every suitor memorizes one feature of the cloth, and he looks again
in the morning.

    stet build
    tmp/main             # a random game
    tmp/main --seed 7    # game number 7

It needs a UTF-8 terminal of at least 80 by 24, and looks best in 256 colors. It saves nothing.

## Playing
- Each day weaves new strips over the old ones, at a pace that slowly rises. At 24 strips, the cloth
  is done.
- At night, lift any strips that no other lies across. Those are bright, with capital letters.
- Relay up to three of them, anywhere and either way, to disguise the loss. The rest are gone by
  morning.
- The panel shows what each suitor memorized, and what he would see now. If those differ in the
  morning, he complains. At five complaints in all, you are discovered.
- Your score is the number of days before either end. Doing nothing lasts 5, careful lifting about
  14, and cunning 20 or more.

| Key | At night | With a strip in hand |
|-|-|-|
| Arrows, or h j k l | move | move it |
| Tab | go to the next strip that can be lifted | take another from the basket |
| Space | lift | lay it |
| r | take a strip from the basket | take another |
| t | | turn it |
| u | undo | put it back, as Esc does |
| Enter | sleep | lay it |

`?` shows the rules, and `q` quits.

## What's proved
These are proved of the rules' code, for every cloth and every move.
- The strip that shows at a square can be lifted just when no later strip shares a square with it.
- No strip appears, vanishes or changes its color or length in the night. Each relay uses up one of
  the night's three, and none is allowed after that.
- A refused move changes nothing, and undo restores exactly what was there before the last move.
- A suitor's suspicion grows just when his feature's value has changed, and his complaint holds the
  evening and morning values. A cloth that's left as it was draws no complaint. Working out a
  feature's value is only tested, against a plain painted grid.
- The day only adds strips over those that were left.
- The game is over just when an evening's cloth has 24 strips or there have been five complaints.
  The score starts at 0, and rises by one for each night slept.

## What's only tested
The screen and the keys, including the values that the panel prints and the warnings before sleep.
So are where new strips fall, what the suitors choose to memorize, and the game's balance. That a
strip fits on the loom, and that moves are made only at night, are checked at run time.

## The code
- The rules are in src/: `cloth`, `weaving`, `night`, `features`, `suitors` and `game`.
- `app` is the interface's state, and `keys` changes it.
- `view` lays out the screen from `loom_view`, `hall_view`, `help_view`, `story` and `ink`.
- src/balance.tests has three simple players, and test/run.stet plays the built program.
