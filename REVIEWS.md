# Reviews

## 2027-01-07, at b5fa5af
**No bug found.**

### Tried, on the built program in a terminal
- 1,600 random trees of up to 22, with marks, deputies, blank numbers, mixed languages and missing
  phone lists. A separate script acted out the printed cards, and always got the screen's people and
  minutes. No card gave a number that its holder shouldn't have. 262 sheets had "all the D steps".
- The ticket's cases 1, 4 and 5, by key.
- 150 runs of 150 random actions. None crashed or left a broken tree, and the 75 that were then
  undone got back to the example.
- Files that were empty, cut short, linked, changed or deleted while open, open in two runs, or too
  large to write. A spare copy's name taken by a dead link, and cards aimed at the tree or the copy.
- Arabic, Persian and Chinese names, long names and numbers, pasted lines, stray keys, and windows
  down to 1 by 1.
- Trees of 5,000, 1,000 people who all hold every list, and a chain of 150 deputies. Each of `o`,
  `c`, `p` and `x` took under 0.3 s.

Not tried: files that the user may not write, a real printer, and a right-to-left terminal. I found
no way to cause the crash just after a save that README.md mentions.

### For the owner to decide
None of these breaks a written rule, but each could hurt. Each starts from examples/amman.json.
1. **A placeholder counts as a number.** Change Omar's number to `n/a`. The screen says "All 15 hear"
   and "Everyone is reached", and Rania's card says to call "tel n/a". So does `-`. With the number
   blank, Omar and the three below him are named. Should a number need a digit?
2. **Reopening doesn't mention a spare copy.** Change the file from outside, add someone, and close
   the terminal at "Not saved". The next run shows the tree without that person, and doesn't say that
   they're in the `.unsaved` file. Cards printed then would leave them out. Should it say so?
3. **Alt-D in a form removes the person.** Alt and a key is read as Esc and then that key. So in
   Omar's edit form, Alt-D, which deletes a word in a shell, closes the form, removes Omar and saves.
   The screen says so until the next key, and `u` undoes it. Alt-Backspace drops what was typed.
4. **Two offices in one folder share pocket-cards.txt.** `p` in the second replaces the first's
   cards, and says only that it wrote them. README.md allows this, and they can be written again.
5. **A window of 80 by 8 has no room for "Not saved".** It shows from 9 rows up. The spare copy is
   still written, and the closing message still names it.
