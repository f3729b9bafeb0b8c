# Reviews

## 2027-01-07, at a1a3ac5
I played the built program on a terminal, and found no bug in the game, the book or its digits.
- A script played 160 games, of up to 17 days, with about 190 kills. It checked each suitor's values
  against the loom as drawn, the warnings, the book's lines and the game that each digit starts.
- Keys: digits over a strip in hand and over a question, about 30 odd keys and sequences, a paste,
  Ctrl-Z, terminals from 1 by 1 to 1000 by 500, and a resize during the weaving.
- Keeping: a file cut short, changed or doubled, links, odd folder names, a second copy, failing
  saves, signals, a closed terminal, 80 kills amid typing, and the folder or file replaced in use.

Below, "sleep through" means Enter, `y`, Enter and any key, five times. The folder is `unpicked`.

### Bugs
1. **If the folder is replaced while a game is open, two copies play from it, and one wipes the
   other's scores without a word.** Restoring a backup with a game left open would do it.
   - Input: with nothing kept, sleep through `--seed 9` and quit. Start `--seed 7`, and leave it
     open. Run `mv unpicked old && cp -a old unpicked`. In a second terminal, sleep through
     `--seed 12`, see that the book has games 9 and 12, and quit. In the first, press Tab, Space,
     `q` and `y`. Start again, and press `b`.
   - Right: the book has games 9 and 12, or else the second copy was refused. README.md says that
     one copy plays from the folder at a time, and rule 12 that each game is entered and the best
     score never falls.
   - Seen: both copies play, and neither says "Not saved". The book has only game 9. When game 12
     had scored 6, that best score was lost with it.
2. **If the file is replaced or removed while a game is open, the book is lost without a warning.**
   - Input: move away a `progress` that has two games in its book, start, and close the rules. Copy
     it back, to restore it, and press Tab and Space. Start again, and press `b`.
   - Right: the restored book is still there, or the screen warned that it would be lost.
   - Seen: "The book is empty."
   - Also: sleep through one night, remove `progress`, and press `q`. It says "Quit? Your game is
     kept.", but after `y` the folder is empty. Rule 11 promises the game back unless it said "Not
     saved".
3. **Minor: a `progress` that's a link to a file in another folder is refused with a programmer's
   message.**
   - Input: move `progress` elsewhere, link to it from its old place, and start.
   - Right: it plays, as it does when the whole folder is a link, or refuses in one line (NOTES.md).
   - Seen: status 1 and two lines. The first is "Limits: denied a read of …", which tells the
     player to edit package.stet. The second says only "access is denied". Nothing is lost.

### For the owner to decide
- **Alt and a key can make a move that can't be undone.** After a harmless lift, Alt-Enter sleeps at
  once. Alt-Backspace undoes, and Alt-n at the ending starts a game. NOTES.md says that Alt arrives
  as Esc and then the key, but rule 8 says that an unlisted key never does these things.
- **`q` in the book quits at once at an ending,** though the hint says "Any other key close". With
  `--no-save`, that sitting's book goes with it. NOTES.md allows this.
- **Ctrl-C under "Not saved" quits with no question and no parting message,** and the moves since
  the last good save are lost. NOTES.md allows this too.
- **One damaged byte costs the whole book.** The file is refused and left untouched, as promised,
  but there's no older copy to go back to.
- **A relative `XDG_DATA_HOME`, such as `rel` or an unexpanded `~/x`, is used as it stands,** so
  each working folder has a book of its own. The XDG standard says to ignore such a value.

## 2027-01-07, at b855138
I looked where the review above didn't, and found no new bug. The code hasn't changed since, so its
three bugs and its questions are still open.
- Long and extreme games: a script played 150 in the built program, of up to 30 days, with a bare
  loom, 22 strips in the basket and all six suitors complaining at once. It checked about 27,000
  screens against a model of its own: the loom, the badges, the values, the pile and the basket. It
  also resumed 161 nights of 12 to 22 moves, and undid each back to its evening.
- README.md's scores hold. Careful lifting averaged 13.6 days in 60 games, and cunning 22.5 in 30.
- Earlier versions: 14 seeds open with the same cloths and suitors as at 00a0d30 and a935b02, for up
  to four nights, and the games that a935b02 kept are resumed.
- A book of 200,000 games lists the right ten, and a key still takes under 30 ms.
- Starting: 25 command lines, 16 settings such as `NO_COLOR`, `TERM=linux` and no `HOME`, pipes in
  and out, and links that lead nowhere. A `progress` that links to a missing file in another folder
  gives the message of bug 3 above.
- Playing: 36 sequences, such as rxvt's keys, the keypad's and a terminal's replies; Ctrl-Z during
  the weaving, with `bg` and `fg`; and a save that outgrows a limit on file size, and then an undo.

### For the owner to decide
- **A first start in a terminal that's too small uses up the opening rules.** With nothing kept,
  start at 79 by 24, press Ctrl-C as it suggests, and start again at 80 by 24. The new player sees
  "Game 225336 goes on.", or some such number, and never saw the rules. NOTES.md allows this.
- **A late key to skip the last weaving can dismiss the ending.** The hint says "Any key skip", but
  once the weaving has ended by itself, `n` starts a new game and `q` quits. The score is entered.
- **Suspicion can read "6 of 5",** when the last morning brings more complaints than were needed.
- **With its input redirected, as by `echo y | tmp/main`, the refusal doesn't say what's wrong:**
  "can't use the terminal: the path or the operation is invalid". What's kept is untouched.
