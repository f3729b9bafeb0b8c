# Notes

## Rules that must always hold

### The game
1. I can lift a strip if no other lies across it, and never otherwise.
2. A suitor grows suspicious only if the very feature that he memorized has changed overnight, and
   his complaint gives the true evening and morning values.
3. No strip appears, vanishes or changes in the night: each is on the loom or in my basket. I can
   relay only a few.
4. Undo puts back exactly what was there before my last move.
5. The day only adds strips over the ones that I left.
6. The game ends when the cloth is done, I'm discovered or I give up, and not before. My score is
   the number of days before that, so the last day doesn't count.
7. The same seed and the same moves make the same game, from one version to the next.

### The keys
8. If sleeping would bring a complaint or the end, or I have no move to undo, I sleep only by
   answering `y` to one question. It names both a complaint and the finished cloth if both are
   ahead, and is "You haven't touched the cloth tonight. Sleep anyway?" if nothing is. A move that's
   left to undo counts, even if the cloth looks as it did in the evening.
9. An unfinished game with a move to undo or a night slept is never replaced unless I answer `y` to
   "Give up game 7 and start game 9?", which enters it as given up if it has a score. A line's digit
   asks that even if the numbers are the same, and `--seed` only if they differ. Any other game is
   replaced without asking.
10. A digit never starts any game but the one whose number I saw on its line of the book. That's the
    very game that its number always gives, and it's kept and entered like any other.
11. Any key closes the book or the rules. Unless it's a line's digit or Ctrl-C, it does nothing
    else, so even a strip in hand or an open question stays as it was.
12. A key that the game doesn't list never makes a move, answers a question, or starts or quits a
    game. It only clears a passing notice, skips the weaving or closes a page. That goes for a
    capital letter, Ctrl-A, Shift-Tab, and a digit with no line or outside the book. Backspace, and
    Space in the morning, are listed, though no screen shows them. Alt and a key count as Esc and
    then that key.

### Saving
13. Stopping never changes a game. Unless the screen gave rule 16's warning, I come back to the last
    move that I saw or the one being made, even after a kill. So no complaint can be taken back.
14. Each game that ends with a score is entered in the book exactly once, wherever the program
    stops, and my best score never falls.
15. A copy never overwrites a kept game or book that it neither read at its start nor wrote. It
    knows those by their bytes, and counts any that one of its saves tried to write.
16. When the screen after a key doesn't say "Not saved", that game and that book are kept, unless I
    used `--no-save`. So every key but Ctrl-C checks the file and tries to save, even Ctrl-L or a
    key in a terminal that's too small. Once a save fails, every screen says so until one works.
    Meanwhile `q` asks "Quit without saving?", even at an ending, and even if it's the key that
    finds out.

## Other rules that a player would notice

### The cloth
- The loom is 8 by 8. A strip is 2 to 5 squares long, in one of four colors.
- Any newer strip that shares a square with an older one pins it, even if they run the same way.
- The first day weaves 10 strips. Days 2 to 5 weave 3, and every sixth day raises that by one.
- The weaving stops when the cloth is done, whatever squares it covers. The morning's forecast, such
  as "+2 today", is just what will be woven. The night's gives the full pace, even "+4 tomorrow" at
  22 of 24 strips, since that tells her how many to lift.
- There's no limit on lifting. A relaid strip may be lifted again, but only undo gives a relay back.
- A strip in hand starts at the cursor, or as near as the loom's edge allows.

### The suitors
- Antinous (a color in a row) and Eurymachus (a corner's outline) come on day 1, Amphinomus (a
  color in a column) on day 2, Ctesippus (one square) on day 4, Leiodes (the gaps in a row or a
  column) on day 7, and Agelaus (a color all over) on day 11.
- Each evening a suitor picks a feature afresh, near a strip that was woven that day. It may happen
  to be the same as yesterday's. Agelaus watches the whole loom, so his number isn't marked on it.
- A complaint is never forgotten. The inspection comes before the weaving, so if both ends would
  come on one day, it's discovery.
- The panel draws each square of an outline apart from its neighbors, across and down. On the loom,
  a changed square has a `!`.

### Questions and other keys
- Enter is no answer to a question, and saying no leaves everything as it was, even a strip in hand.
- `g` asks "Give up this game?" That ending says "You gave up." Nobody inspects the cloth, so it
  shows no suitors.
- `q` asks first until the game is over: "Quit? Your game is kept.", or with `--no-save`, "Abandon
  this game and quit?"
- The weaving ends by itself, and any key skips it. On the last day even `q` stops at the ending.
- Ctrl-C quits at once, at any time. Ctrl-Z only suspends, and Ctrl-L only redraws.
- In a terminal that's too small, no key plays, and the game waits.
- The hints at night, in the morning and at the ending include "? help". The ending's include
  "b book", and the rules list `g` and `b`.

### The book
- `b` opens the book wherever `?` opens the rules. A line's digit drops any question that was open
  under the book, unanswered.
- The book counts its games, and gives each of the ten numbers with its best score, how that try
  ended and all its tries. Equal scores, also within one number, go to the one reached first. An
  empty book says so. A game that ends with 0 isn't a try.
- The book's hints are "Digit play that game" and "Any other key close", but an empty book and the
  rules have "Any key play".
- The ending says "Best ever", or with `--no-save`, "Best this sitting". Either way, it adds "A new
  best!" if the score is above 0 and beats every earlier one.

### Starting
- A game is kept from the moment that the screen opens. The rules open by themselves only when
  nothing has been kept yet, and so always with `--no-save`.
- A start resumes an unfinished game with "Game 7 goes on.", and all of the night's undo. A strip in
  hand is back in the basket, a question is dropped, and a weaving that was cut short is back at its
  morning. The cursor isn't kept. If the last game ended, a new one starts.
- A `HOME` that doesn't begin with `/` is used as it stands, so each working folder then has a book
  of its own.
- If the folder can't be made or read, what's kept is damaged, or another copy is playing from it,
  the program exits with status 1 before the screen opens, and leaves what's kept untouched. Its one
  line names the folder, says why and suggests `--no-save`.
- A `progress` that's a symbolic link is refused in that same way, wherever it leads, and the line
  says that the whole folder may be linked instead. Under an open game, it fails each save.
