# Unpicked by Night

A patience game for the terminal. You must marry when your cloth is done, so each night you undo
what you can. But each evening every suitor memorizes one feature of the cloth, and he looks again
in the morning.

    stet build
    tmp/main             # your unfinished game, or else a random one
    tmp/main --seed 7    # game number 7
    tmp/main --no-save   # a sitting that reads and writes nothing

It needs a UTF-8 terminal of at least 80 by 24, and looks best in 256 colors.

Your game and a book of your scores are saved after every change, in the file `unpicked/progress`
under `$XDG_DATA_HOME` if that begins with `/`, or else under `~/.local/share`. A second copy won't
start while one is open, unless the folder has been replaced meanwhile. If the file is damaged, the
game won't start without `--no-save` until you restore or remove it. No backup is kept. The file
can't be a symbolic link, but the whole folder can.

An open game checks the file at every key:
- If it holds anything that this copy neither read at its start nor wrote, such as a restored book
  or another copy's scores, it's left untouched. The screen says "Not saved", and you can play on.
  Books are never merged.
- If it's missing, your game and your whole book are written again.
- If the folder is missing, the screen says "Not saved" until there is one.

A change in the very instant of a save, or after the last screen, may go unnoticed. **To take up a
restored file,** quit, answering `y` to "Quit without saving?", and start again. To keep the open
game and its book instead, move the file away and press a key. It's safest to quit before you
restore, since a file that the open copy did read or write is overwritten by its next key.

## Playing
- Each day weaves new strips over the old ones, at a pace that slowly rises. At 24 strips, the cloth
  is done.
- At night, lift any strips that no other lies across. Those are bright, with capital letters.
- Relay up to three of them, anywhere and either way, to disguise the loss. The rest are gone by
  morning.
- The panel shows what each suitor memorized, and what he would see now. If those differ in the
  morning, he complains. At five complaints in all, you are discovered.
- Sleeping asks first if it would bring a complaint or the end, or if you have made no move.
- Your score is the number of days before either end. Doing nothing lasts 5, careful lifting about
  14, and cunning 20 or more.
- You can give up, and keep the score as it stands. Every game that ends with a score above 0 is
  entered in the book, which lists your ten best game numbers.

| Key | At night | With a strip in hand |
|-|-|-|
| Arrows, or h j k l | move | move it |
| Tab | go to the next strip that can be lifted | take another from the basket |
| Space | lift | lay it |
| r | take a strip from the basket | take another |
| t | | turn it |
| u, or Backspace | undo | put it back, as Esc does |
| Enter | sleep | lay it |
| g | give up | |

In the morning, Enter or Space weaves, and `g` gives up. At the ending, `n` starts a new game and
`a` the same one again. A question takes `y` for yes, and `n` or Esc for no. `?` shows the rules,
`b` shows the book, and `q` quits, though in the rules or the book it only closes the page.

Each line of the book begins with its key: `1` to `9`, and `0` for the tenth. That key starts the
line's game afresh, and any other closes the book. If your unfinished game has a move to undo or a
night slept, it asks before giving that up.

## What's proved
These are proved of the game's rules, for every cloth and every move.
- The strip that shows at a square can be lifted just when no later strip shares a square with it.
  That strip goes to the basket, and no other moves.
- A night starts with three relays, an empty basket and nothing to undo. A strip from the basket can
  be relaid just while a relay is left, and uses one up. So at most three lie in new places.
- No strip appears, vanishes or changes its color or length in the night.
- A refused move changes nothing. Undo restores exactly what was there before the last move, and
  reaches back to the evening and no further.
- Each evening, each suitor who has arrived memorizes exactly one feature. Its value comes from the
  colors that show on its own row, column, corner or square, or on the whole loom.
- A suitor's suspicion grows, by one, just when that value has changed, and his complaint holds the
  evening and morning values. A cloth that's left as it was draws no complaint.
- The day only adds strips over those that were left.
- Unless you give up, the game is over just when an evening's cloth has 24 strips or there have been
  five complaints, and no game goes past day 126. The score starts at 0, and rises by one for each
  night slept.

These are proved of what the keys do, but not of what's drawn. They leave out Ctrl-C, which always
quits. Alt and a key count as Esc and then that key, so Alt-Enter can sleep.
- No key brings a complaint, except `y` to the question before sleep. A game's last night ends only
  by that `y`, or by giving up. Nothing in the game changes while that question stays open.
- "You gave up." comes only from `y` to "Give up this game?", and leaves the score as it stood.
- A night with nothing to undo passes only if you answer `y` to the question before sleep, and one
  `y` is enough. The weaving never takes a night from you.
- With no strip in hand, Enter sleeps without asking just when there's a move to undo and neither a
  complaint nor the end would follow.
- If the game is unfinished, or the last save failed, no key quits except `y` to the question before
  quitting.
- No key changes an unfinished game's number or takes it back to an earlier day, except `y` to "Give
  up game 7 and start game 9?", or a line's digit in the book on night 1 with nothing to undo.
- A line's digit in the book starts that number's game afresh. If your unfinished game has a move to
  undo or a night slept, it asks first, and `y` starts the game that it asked about. Only a line's
  digit can change that number. Which numbers the book lists, and that each is drawn beside its
  digit, is only tested.
- A key that isn't listed for the moment changes nothing, beyond clearing a notice, skipping the
  weaving or closing the rules or the book. The listed keys are those under "Playing".
- Any key but a line's digit closes the rules or the book, and leaves all else as it was, apart from
  clearing a notice.
- At night, Space lifts the strip at the cursor just when it's free. Space or Enter lays a strip in
  hand where it was being tried.
- No key lowers the best score, even by starting a new game. A score counts as a new best just when
  it's above 0 and beats every earlier entry.
- A key adds one entry to the book when it ends a game with a score above 0, with that game's
  number, score and ending. No key changes the book in any other way.
- No key can crash the code for the rules or the keys.

These are proved of saving and resuming, but not of the file on the disk.
- The bytes of a game and its book read back as just that game and that book.
- Starting the program resumes your unfinished game as it was kept. If `--seed` gives another
  number, it asks before replacing that game, unless it's on night 1 with nothing to undo. No start
  changes the book or the best score that was read.
- A save counts as done only if the game and the book have just been written, or just been read back
  from the file, and otherwise as failed. That one is tried at every key, on the right file, is only
  tested.
- A save only ever asks to write the file if it's still missing, or still has bytes that this copy
  read at its start or tried to save. Those are known by their SHA-256. That the library keeps to
  that condition is only tested.
- The folder that's chosen is an absolute path, or else the one under `HOME`.

## What's only tested
- **That stopping never changes a game, and never loses or repeats an entry in the book.** That
  rests on saving before each screen is drawn, on the file being replaced whole, and on the lock.
  The real `main` is run on a simulated machine with kills, power cuts, failing disks and copies
  that race, and a script kills the built program. Finding the folder, noticing damage, refusing a
  link and the messages have fixed cases.
- **That an open game wipes no other's scores, and says "Not saved" just when it should.** In random
  runs, several copies play while the file and the folder are removed, replaced and restored, and
  the file is checked after every key.
- The book's ten best, their order and their tries, against a table that's kept by hand, and the
  entry for a game whose last weaving ends with no key pressed.
- **All that's drawn,** including the values in a complaint and the words of each warning. Every
  feature's name, badge and values are checked against the loom as it's drawn. In random games, a
  plain model of the rules reads the screen after each key, and checks the panel, the forecasts, the
  warnings, the scores and the game that a digit starts. The strip-by-strip weaving is checked on
  generated days, and the strips' colors on generated cloths, as a terminal with 16 colors shows
  them. Other styles have only a few fixed cases.
- Which of the other listed keys makes which move, and passing keys and the weaving's clock from the
  terminal to the game. That includes treating a key with a modifier, such as Ctrl-A, as unlisted.
- That a seed gives the game that it gave in earlier versions, by one recorded game and the simple
  players' exact scores.
- That dismissing a question, or opening the rules or the book, leaves the cursor and the strip in
  hand as they were.
- How many strips a day weaves and where they fall, the day on which each suitor arrives, which
  feature he chooses, and the game's balance.

## What's checked at run time
The panel checks that a feature's evening and morning values take the same number of rows, and would
panic if they didn't. The rest of the drawing code is proved to keep its indexes and sums in range,
but that proof doesn't cover the terminal library that it calls.

## The code
- The rules are in src/: `cloth`, `weaving`, `night`, `features`, `suitors`, `game` and `book`.
- `app` is the interface's state, and `keys` changes it.
- `progress` is what's kept and its bytes, and `keeper` is the folder. saved/ records the types in
  that file, so run `stet accept` after you change one.
- `view` lays out the screen from `loom_view`, `hall_view`, `help_view`, `book_view`, `story` and
  `ink`.
- src/balance.tests has three simple players, and test/run.stet plays the built program.
- src/reader.tests reads a screen's text, and src/onlooker.tests is the model that judges it. Keep
  both apart from the game's code, so that one slip can't change the game and its check.
