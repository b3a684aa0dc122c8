# Notes

## Open questions
None.

## Rules that must always hold
1. Nobody makes two calls at once, calls anyone before they've heard the news, or is called twice.
2. Nobody is counted on to call a person they share no language with, or whose number has no digit
   or is on a phone list that they lack. That goes for the screen and for the cards, and a card never
   gives such a list's numbers. But whoever may call a person also has their deputy's number, and a
   card gives that of its holder's own caller.
3. When someone doesn't answer, their caller takes over their calls, apart from those handed to
   their deputy.
4. Everyone either hears the news or is named as not reached.
5. Deputies change no time when everyone answers. Whoever is unreachable, everyone who would hear if
   there were no deputies still hears. A list has at most one deputy, and the head isn't one.
6. Automatic ordering never changes who calls whom, and when everyone answers, no other order of
   the lists finishes sooner.
7. Everyone gets a pocket card, and following the cards gives the calls that the screen shows.
8. Every number on a card reads from the left in the order that it's dialled.
9. Cards are never called ready to print while the tree's file holds someone else's change.
10. The tree isn't lost. Rearranging it drops nobody, and each change is on disk at once, in the
    tree's file or a spare copy, or the screen says that it's in neither.
11. Other work isn't lost. A save never overwrites a file that the program couldn't read or that
    someone else has changed, and neither the cards nor a spare copy replaces a file that holds
    other work. The program never deletes a spare copy.

## Other rules
These are the ones that neither SPEC.md nor README.md gives.

### Calls
- A call that can't be made takes no time. The tree may hold such a call, so that it can be built in
  any order.
- The list of a person who can't be called falls to nobody, not even their deputy. That holds even if
  they're marked unreachable and their caller could phone the people on it.
- The calls that could keep one from being handed over may be at any depth, whoever is marked, and
  include calls to deputies further down. Handing over takes no time.
- If a deputy doesn't answer, their own deputy and list come next. After that, or if the deputy can't
  be called, the caller inherits the rest of the list.
- The head needs no number, and their deputy needs no language in common with them.
- Automatic ordering keeps the coordinator's order where two branches take equally long.

### People
- Spaces and invisible characters alone don't make a name or a language.
- Languages match by their names, ignoring case, invisible characters and how widely the words are
  spaced. "Arabic" and "العربية" are different languages.
- A digit is one of 0 to 9 as some script writes them. Signs such as ² and ① aren't digits, and nor
  are numbers written as words or in Chinese characters.
- Two people may have the same name. So the phone list dialog, a card's "no shared language" line and
  its list of calls to hand over give each person's number after their name, if they have one.

### Edits
- A caller or a deputy keeps a phone list until it's taken back, even if its owner moves to a new
  caller. Opening a file gives nobody a list.
- Moving someone to the caller that they already have only puts them last on the list.
- A deputy who leaves their caller's list, or whose caller is removed, stops being one. Reordering
  changes no deputy, and someone who moves keeps their own.
- If the head is removed, their deputy takes over, or else their first call, and makes their other
  calls first. If someone else is put at the top, the old head becomes their first call.
- Marks are saved with the tree. Undo goes back as far as the start of the run.

### Cards
- A card says to tell the coordinator about a call to a blank number. It leaves a gap for its
  holder's blank number, and for that of the person who'll call them.
- From a list that its holder lacks, a card names the deputy even if they can't be called. The
  sentence about the calls that are left comes after all that's under the deputy's step, and is left
  out if the deputy is alone on the list.
- On any list, a deputy's step says so if there's nothing to hand them.
- A deputy's D steps are just the calls that some card hands them, with or without naming the people.
- If the head's deputy lacks the head's phone list and the head has other calls, their card says to
  tell the coordinator that they don't have it.

### Files
- A file counts as a sheet of cards if it begins with the line to cut along and then "PHONE TREE".
  The cards aren't written to a folder, a pipe or a device.
- The tree's file is compared byte for byte, once, just after the cards are written. What the screen
  then says of them stays until the next key, whatever happens to the file meanwhile.
- After a failed save the work goes on, and the tree's file is tried again at each change. If it
  still can't be saved at the end, the tree is printed as JSON, the closing message names the spare
  copy or says that there's none, and the exit code is 1.
- A run keeps to one spare copy. If someone else changes, locks or removes it, the next failed save
  takes the first free name, counting from `.unsaved` again. Anything takes a name, even an empty
  file. A copy isn't updated once the tree's own file can be saved again.
- On opening, only names that a run could give count as spare copies, so `.unsaved-1` and
  `.unsaved-02` don't. Each is named with the tree's folder, as that was typed. If the folder can't
  be listed, the screen says so, and the tree opens all the same.
