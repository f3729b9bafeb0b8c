# Unpicked by Night

A patience game for the terminal. You must marry when your cloth is done, so each night you undo
what you can. But each evening every suitor memorizes one feature of the cloth, and he looks again
in the morning.

    stet build
    tmp/main             # a random game
    tmp/main --seed 7    # game number 7

It needs a UTF-8 terminal of at least 80 by 24, and looks best in 256 colors. It saves nothing.

## Playing
- Each day weaves new strips over the old ones, at a pace that slowly rises. At 24 strips, the cloth
  is done.
- At night, lift any strips that no other lies across. Those are bright, with capital letters.
- Relay up to three of them, anywhere and either way, to disguise the loss. The rest are gone by
  morning.
- The panel shows what each suitor memorized, and what he would see now. If those differ in the
  morning, he complains. At five complaints in all, you are discovered.
- Sleeping asks first if it would bring a complaint or the end, or if you have made no move.
- Your score is the number of days before either end. Doing nothing lasts 5, careful lifting about
  14, and cunning 20 or more.

| Key | At night | With a strip in hand |
|-|-|-|
| Arrows, or h j k l | move | move it |
| Tab | go to the next strip that can be lifted | take another from the basket |
| Space | lift | lay it |
| r | take a strip from the basket | take another |
| t | | turn it |
| u, or Backspace | undo | put it back, as Esc does |
| Enter | sleep | lay it |

In the morning, Enter or Space weaves. At the ending, `n` starts a new game and `a` the same one
again. A question takes `y` for yes, and `n` or Esc for no. `?` shows the rules, and `q` quits.

## What's proved
These are proved of the game's rules, for every cloth and every move.
- The strip that shows at a square can be lifted just when no later strip shares a square with it.
  That strip goes to the basket, and no other moves.
- A night starts with three relays, an empty basket and nothing to undo. A strip from the basket can
  be relaid just while a relay is left, and uses one up. So at most three lie in new places.
- No strip appears, vanishes or changes its color or length in the night.
- A refused move changes nothing. Undo restores exactly what was there before the last move, and
  reaches back to the evening and no further.
- Each evening, each suitor who has arrived memorizes exactly one feature. Its value comes from the
  colors that show on its own row, column, corner or square, or on the whole loom.
- A suitor's suspicion grows, by one, just when that value has changed, and his complaint holds the
  evening and morning values. A cloth that's left as it was draws no complaint.
- The day only adds strips over those that were left.
- The game is over just when an evening's cloth has 24 strips or there have been five complaints,
  and no game goes past day 126. The score starts at 0, and rises by one for each night slept.

These are proved of the interface's state. They stop short of what's drawn.
- No key brings a complaint, or ends the last night of a game, except `y` to the question before
  sleep. Nothing in the game changes while that question is open.
- No key takes you past a night with nothing to undo, except `y` to that question, and one `y` is
  enough. No step of the weaving does either. With no strip in hand, Enter sleeps without asking
  just when there's a move to undo and neither a complaint nor the end would follow.
- Until a game is over, no key quits except `y` to the question before quitting, and no key changes
  the game's number or takes it back to an earlier day. Ctrl-C is handled outside this.
- A key that isn't listed for the moment changes nothing, beyond clearing a notice, skipping the
  weaving or closing the rules. The listed keys are those under "Playing".
- At night, Space lifts the strip at the cursor just when it's free. Space or Enter lays a strip in
  hand where it was being tried.
- No key lowers the best score, even by starting a new game.
- No key can make the rules or the interface's state panic.

## What's only tested
- **All that's drawn,** including the values in a complaint and the words of each warning. Every
  feature's name, badge and values are checked against the loom as it's drawn. In random games, a
  plain model of the rules reads the screen after each key, and checks the panel, the forecasts, the
  warnings and the scores. The strip-by-strip weaving is checked on generated days, and the strips'
  colors on generated cloths, as a terminal with 16 colors shows them. Other styles have only a few
  fixed cases.
- Which of the other listed keys makes which move, and passing keys and the weaving's clock from the
  terminal to the game. That includes treating a key with a modifier, such as Ctrl-A, as unlisted.
- That a seed gives the game that it gave in earlier versions, by one recorded game and the simple
  players' exact scores.
- That dismissing a question or the rules leaves the cursor and the strip in hand as they were.
- How many strips a day weaves and where they fall, the day on which each suitor arrives, which
  feature he chooses, and the game's balance.

## What's checked at run time
The panel checks that a feature's evening and morning values take the same number of rows, and would
panic if they didn't. The rest of the drawing code is proved to keep its indexes and sums in range,
but that proof doesn't cover the terminal library that it calls.

## The code
- The rules are in src/: `cloth`, `weaving`, `night`, `features`, `suitors` and `game`.
- `app` is the interface's state, and `keys` changes it.
- `view` lays out the screen from `loom_view`, `hall_view`, `help_view`, `story` and `ink`.
- src/balance.tests has three simple players, and test/run.stet plays the built program.
- src/reader.tests reads a screen's text, and src/onlooker.tests is the model that judges it. Keep
  both apart from the game's code, so that one slip can't change the game and its check.
