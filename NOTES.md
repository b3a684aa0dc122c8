# Notes

## Open questions
None.

## Rules that must always hold
1. Nobody makes two calls at once, or calls anyone before they've heard the news themselves.
2. Nobody is counted on to call a person they share no language with, whose number has no digit, or
   whose number is on a phone list that they lack. That goes for the screen and for the cards. But
   whoever may call a person also has their deputy's number.
3. When someone doesn't answer, their caller takes over their calls, apart from those handed to
   their deputy.
4. Everyone either hears the news or is named as not reached.
5. Automatic ordering never changes who calls whom, and when everyone answers, no other order of
   the lists finishes sooner.
6. Everyone gets a pocket card, and following the cards gives the calls that the screen shows.
7. The tree isn't lost: rearranging it drops nobody, and saving never overwrites a file that the
   program couldn't read or that someone else has changed.
8. Each change is on disk at once, in the tree's file or a spare copy, or the screen says that it's
   in neither.
9. Neither the cards nor a spare copy ever replaces a file that holds other work. The program never
   deletes a spare copy.
10. Whoever is unreachable, everyone who would hear if there were no deputies still hears.
11. Nobody is called twice.
12. Deputies change no time when everyone answers. A list has at most one, and the head isn't one.
13. A card never gives a number that its holder lacks, apart from a deputy's and their own caller's.
14. What's left off cards for want of a phone list changes no card in a tree that has no deputies.
15. Every number on a card reads from the left in the order that it's dialled.
16. Cards are never called ready to print while the tree's file holds someone else's change.

## Other rules
- Omar's phone list is the numbers of the people Omar calls. Someone who inherits Omar's calls can
  make them only if they have that list, apart from the call to Omar's deputy. If not, those people
  are named as not reached.
- A caller is given a person's list when that person is put under them, so one missed call is covered
  unless the coordinator notes otherwise. Two missed calls in a row are covered only if she notes it.
- A caller makes inherited calls straight after the missed call, in the missing person's order, and
  before the rest of their own list. But the missing person's deputy is called first.
- A deputy who answers is handed each call on that list that they can make, if they can also make
  every call that the caller could inherit through it, at any depth, whoever is marked. Calls to
  deputies further down count, and neither of them needs a phone list for those. Handing over takes
  no extra time. The deputy makes those calls in order, before their own, and the caller keeps the
  rest.
- If the deputy doesn't answer, their own deputy and list come next. After that, or if the deputy
  can't be called, the caller inherits the rest of the list.
- If the person at the top is unreachable, their deputy has the news at minute 0, even if the two
  share no language, and inherits their whole list. If there's no deputy, or the deputy is
  unreachable or has no number, nobody hears and everyone is named.
- Naming a deputy gives them their caller's phone list, which they keep until it's taken back.
  Opening a file gives nobody a list.
- A deputy who leaves their caller's list, or whose caller is removed, stops being one. Reordering
  changes no deputy, and someone who moves keeps their own.
- A person hears at the end of their call. The finish is when the last person hears, even if a
  missed call comes later.
- All answered calls take the same time, and so do all missed ones. That's 3 minutes and 1, until the
  coordinator sets them, from 1 to 999 each.
- A call that can't be made, for want of a language, a number or a phone list, takes no time. If
  several are wanting, the first of those is given as the reason. The tree may hold such a call, so
  that it can be built in any order.
- Nobody inherits the list of a person who can't be called, even if they're marked unreachable and
  the caller could phone the people on it. Nor does their deputy stand in.
  That person and everyone below them are named.
- Everyone needs a name and at least one language, and a file in which someone lacks either isn't
  opened.
- Two people may have the same name. So the phone list dialog, and a card's "no shared language"
  line, give each person's number after their name, if they have one. So does a card's list of
  calls to hand over.
- A number may be blank, but then that person isn't called, and their caller's card says to tell the
  coordinator. The person at the top needs no number. A card leaves a gap for its holder's blank
  number, and for that of the person who'll call them.
- Spaces and invisible characters alone don't make a name or a language.
- A digit is one of 0 to 9 as some script writes them. Signs such as ² and ① aren't digits, and nor
  are numbers written as words or in Chinese characters.
- Languages match by their names, ignoring case, invisible characters and how widely the words are
  spaced. "Arabic" and "العربية" are different languages.
- Automatic ordering ignores the marks and leaves them in place. Where two branches take equally
  long, it keeps the coordinator's order.
- Someone who's moved to a new caller leaves their phone list with the old one too. Picking the
  caller that they already have only puts them last on the list.
- If the person at the top is removed, their deputy takes over, or else their first call, and makes
  their other calls first. If someone else is put at the top, the old head becomes their first call.
- The cards ignore the marks. A card has the numbers for inherited calls only if its holder has
  that phone list, apart from a deputy's.
- If the holder lacks a list that has a deputy on it, that part of the card names only the deputy,
  even one who can't be called. After the deputy's step and all that's under it comes "For any calls
  left on Omar Khalil's list, tell the coordinator.", unless the deputy is alone on the list. If
  there's nothing to hand that deputy, their step says so, as it does on any other list.
- A deputy's card gives just the calls that some card says to hand them, numbered D1, D2 and so on.
  That includes calls that a card hands over without naming them.
- The head's deputy's card gives the head's whole list. If they lack that phone list and the head has
  other calls, it has no D steps, and says to tell the coordinator that they don't have the list.
- A file counts as a sheet of cards if it begins with the line to cut along and then "PHONE TREE".
  The cards aren't written to a folder, a pipe or a device, nor ever under the open tree's name.
- The tree's file is compared byte for byte, once, just after the cards are written. What the screen
  then says of them stays until the next key, whatever happens to the file meanwhile.
- Marks are saved with the tree. Undo goes back as far as the start of the run.
- If a save fails, or something else has changed the file, the screen says so and the work goes on.
  The file is tried again at each change. If it still can't be saved at the end, the tree is printed
  as JSON, the closing message names the spare copy or says that there's none, and the exit code is 1.
- A run keeps to one spare copy. If someone else changes, locks or removes it, the next failed save
  takes the first free name, counting from `.unsaved` again. Anything takes a name, even an empty
  file. A copy isn't updated once the tree's own file can be saved again.
- On opening, only names that a run could give count as spare copies, so `.unsaved-1` and
  `.unsaved-02` don't. Each is named with the tree's folder, as that was typed. If the folder can't
  be listed, the screen says so, and the tree opens all the same.
