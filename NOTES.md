# Notes

## Open questions about the spec
- **Should a `HOME` that doesn't begin with `/` be ignored too?** It's used as it stands, so it
  gives each working folder a book of its own. Only `XDG_DATA_HOME` was named, and with no other
  folder to fall back on, ignoring it would refuse a start that works today.

## Rules that must always hold
1. I can lift a strip if no other lies across it, and never otherwise.
2. A suitor grows suspicious only if the very feature that he memorized has changed overnight.
3. His complaint gives the true evening and morning values, and I was warned of it before I slept.
4. No strip appears, vanishes or changes in the night: each is on the loom or in my basket. I can
   relay only a few.
5. Undo puts back exactly what was there before my last move.
6. The day only adds strips over the ones that I left.
7. The game ends when the cloth is done, I'm discovered or I give up, and not before. My score is
   the number of days before that.
8. A key that the game doesn't list never makes a move, answers a question, or starts or quits a
   game. Alt and a key count as Esc and then that key.
9. The same seed and the same moves make the same game, from one version to the next.
10. I never sleep through a night with no move made, unless I answer `y` to a question.
11. Stopping never changes a game. Unless it said "Not saved", I come back to the last move that I
    saw or the one being made, even after a kill. So no complaint can be taken back.
12. Each game that ends with a score is entered in the book exactly once, wherever the program
    stops, and my best score never falls.
13. An unfinished game with a move to undo or a night slept is never replaced unless I answer `y`.
14. A digit never starts any game but the one whose number I saw on its line of the book.
15. A game started from the book is the very game that its number always gives, and is kept and
    entered like any other.
16. A copy never overwrites a kept game or book that it neither read at its start nor wrote.
17. When the screen after a key doesn't say "Not saved", that game and that book are kept, unless I
    used `--no-save`.
18. A key that closes the book or the rules, other than a line's digit or Ctrl-C, does nothing else.

## Other rules that a player would notice
- The loom is 8 by 8. A strip is 2 to 5 squares long, in one of four colors.
- Any newer strip that shares a square with an older one pins it, even if they run the same way.
- The first day weaves 10 strips. Days 2 to 5 weave 3, and every sixth day raises that by one.
- The cloth is done when it holds a set number of strips, whatever squares they cover.
- She is discovered when the suitors' complaints, added together, reach a set number.
- The player knows what each suitor memorized, and what he would see now.
- The last day doesn't count. The score is the days *before* the one on which the cloth is finished
  or she is found out.
- The weaving stops when the cloth is done. The morning's forecast, such as "+2 today", is just what
  will be woven. The night's gives the full pace, even "+4 tomorrow" at 22 of 24 strips, since that
  tells her how many to lift.
- Antinous (a color in a row) and Eurymachus (a corner's outline) come on day 1, Amphinomus (a
  color in a column) on day 2, Ctesippus (one square) on day 4, Leiodes (the gaps in a row or a
  column) on day 7, and Agelaus (a color all over) on day 11.
- Each evening a suitor picks a feature afresh, near a strip that was woven that day. It may happen
  to be the same as yesterday's. Agelaus watches the whole loom, so his number isn't marked on it.
- A complaint is never forgotten. The inspection comes before the weaving, so if both ends would
  come on one day, it's discovery.
- There's no limit on lifting. A relaid strip may be lifted again, but only undo gives a relay back.
  Undo reaches back to the evening, and no further.
- A strip in hand starts at the cursor, or as near as the loom's edge allows.
- Sleeping asks first if it would bring a complaint or the end. If it would bring both a complaint
  and the finished cloth, the question says both.
- Otherwise it asks "You haven't touched the cloth tonight. Sleep anyway?" if there's nothing to
  undo. A move that's left to undo counts, even if the cloth looks as it did in the evening. She is
  never asked twice.
- At any question, only `y` agrees, `n` or Esc declines, and Enter is no answer.
- `q` asks first until the game is over: "Quit? Your game is kept.", or with `--no-save`, "Abandon
  this game and quit?" While the screen says "Not saved", it asks "Quit without saving?", even at
  the ending.
- Saying no, or closing the rules or the book, leaves everything as it was, even a strip in hand.
  The weaving ends by itself, and any key skips it. On the last day even `q` stops at the ending.
- `g` asks "Give up this game?", at night with no strip in hand or in the morning. That ending says
  "You gave up.", with the score as it stands. Nobody inspects the cloth, so it shows no suitors.
- `b` opens the book wherever `?` opens the rules, and any key closes either.
- The book counts the games that ended with a score above 0, and lists the ten best numbers, each
  with its best score, how that try ended and all its tries. Equal scores, also within one number,
  go to the one reached first. An empty book says so. A game that ends with 0 isn't a try.
- Each line of the book begins with its key, `1` to `9` and then `0`, which closes the book and
  starts that game afresh. A digit with no line is an unlisted key, as is any digit outside the
  book. The hints are "Digit play that game" and "Any other key close", but an empty book and the
  rules have "Any key play".
- Over an unfinished game with a move to undo or a night slept, a line's digit asks "Give up game 7
  and start game 9?", even if the numbers are the same. `y` enters the old game as given up, if it
  has a score. A line's digit drops any question that was open under the book, unanswered.
- The ending says "Best ever", or with `--no-save`, "Best this sitting". Either way, it adds "A new
  best!" if the score is above 0 and beats every earlier one.
- A game is kept from the moment that the screen opens. The rules open by themselves only when
  nothing has been kept yet, and so always with `--no-save`.
- A start resumes an unfinished game with "Game 7 goes on.", and all of the night's undo. A strip in
  hand is back in the basket, a question is dropped, and a weaving that was cut short is back at its
  morning. The cursor isn't kept. If the last game ended, a new one starts.
- `--seed` with another number asks "Give up game 7 and start game 9?", and declining plays on. A
  game on night 1 with nothing to undo is replaced without asking.
- If the folder can't be made or read, what's kept is damaged, or another copy is playing from it,
  the program exits with status 1 before the screen opens, and leaves what's kept untouched. Its one
  line names the folder, says why and suggests `--no-save`.
- A `progress` that's a symbolic link is refused in that same way, wherever it leads, and the line
  says that the whole folder may be linked instead. Under an open game, it's "Not saved".
- After a save fails, every screen says "Not saved" until one works. Each key tries again.
- Every key but Ctrl-C checks the file, even Ctrl-L or a key in a terminal that's too small. If `q`
  at an ending is the key that finds the game isn't kept, it asks "Quit without saving?"
- A file is this copy's own if it has just the bytes that it read at its start, or that any of its
  saves tried to write. So a backup from this same sitting is overwritten by the next key.
- A key that the game doesn't list, such as a capital letter, Ctrl-A or Shift-Tab, changes nothing
  beyond clearing a passing notice. It still skips the weaving and closes the rules or the book.
  Ctrl-Z only suspends, and Ctrl-L only redraws.
- Backspace, and Space in the morning, are listed keys, though no screen shows them.
- The hints at night, in the morning and at the ending include "? help". The ending's include
  "b book", and the rules list `g` and `b`.
- The panel draws each square of an outline apart from its neighbors, across and down. On the loom,
  a changed square has a `!`.
- In a terminal that's too small, no key plays, and the game waits. Ctrl-C quits at any time, at
  once, even under "Not saved".
