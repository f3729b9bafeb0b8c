# Unpicked by Night

Unpicked by Night is a patience game for the terminal. You are a weaver who must marry when her
cloth is done, so each night you undo what you can. But each evening every suitor memorizes one
feature of the cloth, and he looks again in the morning.

## Building and starting
Build the game with `stet build`, and then start it in one of these ways.

    tmp/main             # Go on with your unfinished game, or else start a random one.
    tmp/main --seed 7    # Play game number 7.
    tmp/main --no-save   # Play without reading or writing anything.

It needs a UTF-8 terminal of at least 80 by 24, and looks best in 256 colors.

## A first night
Start game 7 like this, so that no saved game gets in the way.

    stet build
    tmp/main --seed 7 --no-save

The rules appear first. Press Space to close them, and you see the loom.

```text
 Unpicked by Night  game 7             Night 1               Score 0
     A   B   C   D   E   F   G   H
   ╭────────────────────━━━━━━━━━━━━2  Cloth      ██████████▒▒▒···········
 1 │ ·   ·   ·   ·   ·   ·   ·   ·  ┃             10 of 24 strips, +3 tomorrow
   │                                ┃  Suspicion  ○ ○ ○ ○ ○  0 of 5
 2 │ ·   ·   ·   ·  ╭Y─╮ ·   ·   ·  ┃
   │                │  │            ┃  1 Antinous   red in row 4
 3 │ ·   ·   ·   ·  │Y │╭b┄╮╭R─╮╭B─╮┃    evening 1      now 1      ✓
   │                │  │┊  ┊│  ││  │┃
 4 │ ·   ·   ·   ·  │Y │┊b ┊│R ││B │1  2 Eurymachus top right outline
   │             ▲▲ │  │┊  ┊│  ││  ││    evening · · ·  now · · ·  ✓
 5 │╭Y───Y───Y───Y─╮│Y │┊b ┊│R ││B ││            · · ·      · · ·
   │╰──────────────╯╰──╯┊  ┊│  ││  ││            ■ ■ ■      ■ ■ ■
 6 │┊b ┊╭R───R───R───R───R─╮│R ││B ││
   │╰┄┄╯╰──────────────────╯╰──╯│  ││
 7 │ ·  ┊g ┊ ·   ·   ·   ·   ·  │B ││
   │    ╰┄┄╯                    ╰──╯│
 8 │ ·  ╭b┄┄┄b┄┄╭R───R─╮┄b┄╮ ·   ·  │
   │    ╰┄┄┄┄┄┄┄╰──────╯┄┄┄╯        │
   ╰────────────────────────────────╯
 At D4   bare
 Relays left 3   Basket  empty

 ←↑↓→ move  Tab next  Space lift  r relay  u undo  Enter sleep  ? help  q quit
```

The cloth has 10 strips, and the letters give their colors. The cursor is the `▲▲`. The panel on the
right says that Antinous has counted the red squares in row 4, and that Eurymachus remembers which
squares of the top right corner are covered.

1. Press Tab three times. Each press goes to the next strip that can be lifted, and the line under
   the loom now says `red 2 D8-E8 over blue 5 B8-F8`.
2. Press Space to lift that strip into your basket. Nobody was watching it, so both suitors keep
   their `✓`.
3. Press Tab twice to reach `red 4 G3-G6`, and press Space to lift that too. Now both suitors show
   `✗ will see`, and the suspicion reads `0 of 5, +2 at dawn`. Antinous counted 1 red square in the
   evening, and would find 0.
4. Hide the loss with the shorter strip. Press `r` to take a strip from the basket, and Tab to
   change it for the other one, which shows as `[red 2]`.
5. Press `t` to turn it, and Space to lay it on G3 and G4. Both suitors have their `✓` again.
6. Press Enter to sleep. The morning says `You unpicked 1 strip in the night. Nobody suspects a
   thing.`
7. Press Enter to weave. Three strips appear, and night 2 begins with `12 of 24 strips` and
   `Amphinomus has joined the suitors.`

Play on from there, or press `q` and then `y` to quit.

## Playing
- Each day weaves new strips over the old ones, at a pace that slowly rises. At 24 strips, the cloth
  is done.
- At night, you may lift any strips that no other lies across. Those are bright, with capital
  letters.
- You may relay up to three of them, anywhere and either way, to disguise the loss. The rest are
  gone by morning.
- The panel shows what each suitor memorized, and what he would see now. If those differ in the
  morning, he complains. At five complaints in all, you are discovered.
- The game asks before you sleep if that would bring a complaint or the end, or if you have made no
  move.
- Your score is the number of days before either end. Doing nothing lasts 5, careful lifting about
  14, and cunning 20 or more.
- You can give up, and keep the score as it stands. Every game that ends with a score above 0 is
  entered in the book, which lists your ten best game numbers.

| Key | At night | With a strip in hand |
|-|-|-|
| Arrows, or h j k l | move | move it |
| Tab | go to the next strip that can be lifted | take another from the basket |
| Space | lift | lay it |
| r | take a strip from the basket | take another |
| t | | turn it |
| u, or Backspace | undo | put it back, as Esc does |
| Enter | sleep | lay it |
| g | give up | |

In the morning, Enter or Space weaves, and `g` gives up. At the ending, `n` starts a new game and
`a` the same one again. A question takes `y` for yes, and `n` or Esc for no. `?` shows the rules,
`b` shows the book, and `q` quits, though in the rules or the book it only closes the page.

Each line of the book begins with its key: `1` to `9`, and `0` for the tenth. That key starts the
line's game afresh, and any other closes the book. If your unfinished game has a move to undo or a
night slept, it asks before giving that up.

## Saving
Your game and the book are saved after every change, so you can quit at any time and go on later.
They're in the file `unpicked/progress`, under `$XDG_DATA_HOME` if that begins with `/`, or else
under `~/.local/share`.

### The limits on saving
No backup is kept. If the file is damaged, the game won't start without `--no-save` until you
restore or remove it. The file can't be a symbolic link, but the whole folder can. A second copy of
the game won't start while one is open, unless the folder has been replaced meanwhile.

An open game checks the file at every key.
- If the file holds anything that this copy neither read at its start nor wrote, such as a restored
  book or another copy's scores, it's left untouched. The screen says "Not saved", and you can play
  on. Books are never merged.
- If the file is missing, your game and your whole book are written again.
- If the folder is missing, the screen says "Not saved" until there is one.

A change in the very instant of a save, or after the last screen, may go unnoticed.

### Taking up a restored file
It's safest to quit before you restore the file, since a file that the open copy did read or write
is overwritten by its next key. If you have restored it under an open game, quit, answer `y` to
"Quit without saving?", and start again. To keep the open game and its book instead, move the file
away and press a key.

## What's proved
`stet prove` proves these for every cloth, move and key. They say nothing of what's drawn, or of the
file on the disk. What they say of keys leaves out Ctrl-C, which always quits. Alt and a key count
as Esc and then that key, so Alt-Enter can sleep.

### Lifting, relaying and undoing
- The strip that shows at a square can be lifted just when no later strip shares a square with it.
  That strip goes to the basket, and no other moves. At night, Space lifts the strip at the cursor
  in just that case.
- A night starts with three relays, an empty basket and nothing to undo. A strip from the basket can
  be relaid just while a relay is left, and uses one up. So at most three lie in new places.
- Space or Enter lays a strip in hand where it was being tried.
- No strip appears, vanishes or changes its color or length in the night.
- A refused move changes nothing. Undo restores exactly what was there before the last move, and
  reaches back to the evening and no further.

### The suitors
- Each evening, each suitor who has arrived memorizes exactly one feature. Its value comes from the
  colors that show on its own row, column, corner or square, or on the whole loom.
- A suitor's suspicion grows, by one, just when that value has changed, and his complaint holds the
  evening and morning values. A cloth that's left as it was draws no complaint.

### Sleeping
- No key brings a complaint, except `y` to the question before sleep. A game's last night ends only
  by that `y`, or by giving up. Nothing in the game changes while that question stays open.
- A night with nothing to undo passes only if you answer `y` to that question, and one `y` is
  enough. The weaving never takes a night from you.
- With no strip in hand, Enter sleeps without asking just when there's a move to undo and neither a
  complaint nor the end would follow.

### The days and the ending
- The day only adds strips over those that were left.
- Unless you give up, the game is over just when an evening's cloth has 24 strips or there have been
  five complaints. No game goes past day 126.
- A game stops at "You gave up." only after `y` to "Give up this game?", which leaves the score as
  it stood.
- If the game is unfinished, or the last save failed, no key quits except `y` to the question before
  quitting.

### Starting another game
- No key changes an unfinished game's number or takes it back to an earlier day, except `y` to "Give
  up game 7 and start game 9?", or a line's digit in the book on night 1 with nothing to undo.
- A line's digit starts that number's game afresh. If your unfinished game has a move to undo or a
  night slept, it asks first, and `y` starts the game that it asked about. Only a line's digit can
  change that number.
- A start that has read an unfinished game resumes it as it was. If `--seed` gives another number,
  it asks before replacing that game, unless it's on night 1 with nothing to undo.

### Scores and the book
- The score starts at 0, and rises by one for each night slept.
- No key lowers the best score, even by starting a new game. A score counts as a new best just when
  it's above 0 and beats every earlier entry.
- A key adds one entry to the book when it ends a game with a score above 0, with that game's
  number, score and ending. No key changes the book in any other way.
- No start changes the book or the best score that was read.

### Other keys
- Any key but a line's digit closes the rules or the book, and leaves all else as it was, apart from
  clearing a notice.
- A key that isn't listed under "Playing" for the moment changes nothing, beyond clearing a notice,
  skipping the weaving or closing the rules or the book.
- No key can crash the code for the rules or the keys.

### What's saved
- The bytes of a game and its book read back as just that game and that book.
- A save counts as done only if the game and the book have just been written, or just been read back
  from the file. Otherwise it counts as failed.
- A save only ever asks to write the file if it's still missing, or still has bytes that this copy
  read at its start or tried to save. Those are known by their SHA-256.
- The folder that's chosen is an absolute path, or else the one under `HOME`.

## What's only tested
`stet test --scripts` runs the tests. Nothing below is proved.

### The game and the keys
- Tests cover how many strips a day weaves and where they fall, the day on which each suitor
  arrives, which feature he chooses, and the game's balance.
- One recorded game and three simple players' exact scores check that a seed gives the game that it
  gave in earlier versions.
- Tests cover which move each of the other listed keys makes, and that the keys and the weaving's
  clock get from the terminal to the game. That includes treating a key with a modifier, such as
  Ctrl-A, as unlisted.
- Random games check that dismissing a question, or opening the rules or the book, leaves the cursor
  and the strip in hand as they were.
- The book's ten best numbers, their order and their tries are compared with a table that's kept by
  hand. A fixed case covers the entry for a game whose last weaving ends with no key pressed.

### All that's drawn
- In random games, a plain model of the rules reads the screen after each key. It checks the panel,
  the values in a complaint, the forecasts, the words of each warning and the scores, and that a
  digit starts the game that's drawn beside it.
- Every feature's name, badge and values are checked against the loom as it's drawn.
- The strip-by-strip weaving is checked on generated days. The strips' colors are checked on
  generated cloths, as a terminal with 16 colors shows them. Other styles have only a few fixed
  cases.

### The file
- Tests check that stopping never changes a game, and never loses or repeats an entry in the book.
  That rests on saving the right file before each screen is drawn, on the file being replaced whole,
  and on the lock. The real `main` is run on a simulated machine with kills, power cuts, failing
  disks and copies that race, and a script kills the built program.
- Random runs check that an open game wipes no other's scores, and says "Not saved" just when it
  should. That rests on trying a save at every key, and on the library writing only under the
  condition that it's given. Several copies play while the file and the folder are removed, replaced
  and restored, and the file is checked after every key.
- Finding the folder, noticing damage, refusing a link and the messages have fixed cases.

## What's checked at run time
The panel checks that a feature's evening and morning values take the same number of rows, and would
panic if they didn't. The rest of the drawing code is proved to keep its indexes and sums in range,
but that proof doesn't cover the terminal library that it calls.

## The code
The program is in src/, and NOTES.md has the rules that it must keep.
- The game's rules are in `cloth`, `weaving`, `night`, `features`, `suitors`, `game` and `book`.
- `app` is the interface's state, and `keys` changes it. `key_claims` has what's proved of the keys,
  by subject.
- `main` reads the options. `sitting` passes the keys and the clock to the game, and decides when to
  save.
- `keeper` reads and writes the file, and `progress` is what's kept and its bytes. saved/ records
  the types in that file, so run `stet accept` after you change one.
- `view` lays out the screen from `loom_view`, `hall_view`, `help_view`, `book_view`, `story` and
  `ink`.

A module's own tests are beside it, in a .tests file of the same name. The others are in these
places.
- src/playing/ tests what the keys do, with a file for each subject. `typist` types them with no
  terminal, and `samples` and `sample_games` have cloths and games to start from.
- src/scenarios/ runs the real `main` on the simulated machine that `machine` sets up, also with a
  file for each subject.
- src/balance.tests has the three simple players, and test/run.stet plays the built program.

`moves` names the keys that tests type, and `hues` names a terminal's colors. `reader` reads a
screen's text, and `onlooker` is the model that judges it. Keep those two, the other models and the
`spec` functions apart from the code that they check, so that one slip can't change both.
