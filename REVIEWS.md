# Reviews

## 2027-01-07, at b5fa5af
**No bug found.**

### Tried, on the built program in a terminal
- 1,600 random trees of up to 22, with marks, deputies, blank numbers, mixed languages and missing
  phone lists. A separate script acted out the printed cards, and always got the screen's people and
  minutes. No card gave a number that its holder shouldn't have. 262 sheets had "all the D steps".
- The ticket's cases 1, 4 and 5, by key.
- 150 runs of 150 random actions. None crashed or left a broken tree, and the 75 that were then
  undone got back to the example.
- Files that were empty, cut short, linked, changed or deleted while open, open in two runs, or too
  large to write. A spare copy's name taken by a dead link, and cards aimed at the tree or the copy.
- Arabic, Persian and Chinese names, long names and numbers, pasted lines, stray keys, and windows
  down to 1 by 1.
- Trees of 5,000, 1,000 people who all hold every list, and a chain of 150 deputies. Each of `o`,
  `c`, `p` and `x` took under 0.3 s.

Not tried: files that the user may not write, a real printer, and a right-to-left terminal. I found
no way to cause the crash just after a save that README.md mentions.

### For the owner to decide
None of these breaks a written rule, but each could hurt. Each starts from examples/amman.json.
1. **A placeholder counts as a number.** Change Omar's number to `n/a`. The screen says "All 15 hear"
   and "Everyone is reached", and Rania's card says to call "tel n/a". So does `-`. With the number
   blank, Omar and the three below him are named. Should a number need a digit?
2. **Reopening doesn't mention a spare copy.** Change the file from outside, add someone, and close
   the terminal at "Not saved". The next run shows the tree without that person, and doesn't say that
   they're in the `.unsaved` file. Cards printed then would leave them out. Should it say so?
3. **Alt-D in a form removes the person.** Alt and a key is read as Esc and then that key. So in
   Omar's edit form, Alt-D, which deletes a word in a shell, closes the form, removes Omar and saves.
   The screen says so until the next key, and `u` undoes it. Alt-Backspace drops what was typed.
4. **Two offices in one folder share pocket-cards.txt.** `p` in the second replaces the first's
   cards, and says only that it wrote them. README.md allows this, and they can be written again.
5. **A window of 80 by 8 has no room for "Not saved".** It shows from 9 rows up. The spare copy is
   still written, and the closing message still names it.

## 2027-01-07, second review, at 8088e82
**One bug found.** Each case starts from examples/amman.json.

### Bug: a number in Arabic digits comes out on the cards with its groups in reverse order
- **Input.** Change Omar's number to 06 555 0103 in Arabic digits, with the same spaces. That's
  U+0660 U+0666, a space, U+0665 three times, a space, and U+0660 U+0661 U+0660 U+0663. Press `p`,
  and draw pocket-cards.txt with something that can lay out Arabic.
- **Right answer.** From left to right, step 2 on Rania's card reads "tel 06 555 0103", in either
  kind of digit. A phone number is dialled from the left in Arabic too, and staff in Jordan may well
  write one this way. The program already keeps a number's groups in order after an Arabic name.
- **What it did.** From left to right, it reads "tel 0103 555 06", in Arabic digits, so whoever dials
  what they see gets a wrong number. The screen says that the cards are "ready to print".
- The file has the digits in the order typed, so comparing text won't show this. I saw it in a
  picture of the card drawn by Pango, and FriBidi gives the same order.
- It also happens with hyphens between the groups, and to Western digits that follow an Arabic word
  in the Phone field, such as the word for "mobile". A number pasted between U+202D and U+202C, which
  keep it in order, loses them in the form, and is then reversed too.
- Western digits alone, with or without a `+`, and Persian digits come out right.

### Tried, on the built program in a terminal
- 200 offices typed in from nothing, with 90 random edits each. After every edit, the saved file,
  the "Hears" column, the finish and the names not reached matched a separate model of NOTES.md.
- The ticket's cases 2, 3 and 6, by key. In 6, I looked only at what naming Idriss changed.
- The mouse, Ctrl keys, other terminals' arrow keys, pastes in and out of forms, Ctrl-Z and `fg`,
  resizing, windows 40 to 60 wide, and scrolling `c` and `n` to their ends.
- Files with a byte-order mark, CRLF, UTF-16, Latin-1, unknown or repeated fields, two trees, or the
  largest ids. Each was read correctly or refused. Also 255-letter file names, locked files, and
  pipes in and out. A save keeps the file's owner and permissions, but parts it from a hard link.
- SIGTERM, SIGHUP and SIGINT at "Not saved", and 20 races between two runs. Nothing was lost. 40
  kills during saves never damaged the tree, though 20 left a hidden `.saving~` file beside it.
- 500 edits in a tree of 5,000 took 5 s and 700 MB. In a tree of 200, they took 0.3 s and 32 MB.

Not tried: files that the user may not write, a real printer, and a right-to-left terminal.

### For the owner to decide
These go on from the five above.

6. **Cards go out of date without a word.** Press `p`, change Omar's number, and quit. Nothing says
   that pocket-cards.txt has the old one. And if someone else corrects the file while it's open, `p`
   writes the old number and says "ready to print". Should the screen warn of either?
7. **Notes typed into the sheet are lost.** Press `p`, add a line to the end of pocket-cards.txt, and
   press `p` again. The line has gone. NOTES.md counts that file as a sheet of cards, but its rule 9
   says that the cards never replace other work.
8. **→ and then ← silently ends a deputy.** Press `s` on Samir, then → and ←. He's back in his
   place, but is no longer Omar's deputy, and Claire now has his phone list. Only the `★` shows it.
   `u` undoes it. Should the screen say when a move ends a deputy?
9. **A slow link can turn ↓ into `[`.** Select Tom, and send the key's Esc 80 ms before its `[B`. Tom
   is now called before Omar, and that's saved with no notice. At 20 ms it's read correctly. Also,
   where Alt-← is sent as Esc and ←, it closes the edit form and moves the person up a level, much
   as in point 3.
10. **An old spare copy looks like newer work.** Change the file from outside, mark Huda, put the
    file back, add someone, and quit. The `.unsaved` file lacks the newcomer, and nothing says that
    it's now the older of the two. NOTES.md allows this, but it bears on point 2.
