# Field Office Phone Tree

This full-screen terminal program helps a coordinator plan who phones whom when an office has urgent
news, such as a storm that closes the roads. You put each person under whoever will call them. The
program works out when everyone hears, names anyone who isn't reached, finds the fastest order for
the calls, and writes a pocket card for each person to carry.

## From building to printed cards
In this folder, build the program and open a copy of the example, a made-up office of 15 people:

    stet build
    cp examples/amman.json office.json
    tmp/main office.json

The top line says "All 15 hear within 27 min". Below it, each person is shown under their caller.

1. Press `o` to put the calls in the fastest order. Everyone now hears within 15 minutes.
2. Press Down to select Layla, and `x` to mark her as unreachable. Rania, who calls her, takes over
   her calls. Press `x` again to take the mark away.
3. Press `p`. The screen says "Wrote 15 cards to pocket-cards.txt, ready to print."
4. Press `q` to quit. Each change was saved to office.json as you made it.

Print pocket-cards.txt in a fixed-width font, and cut along the dashed lines. This is Omar's card:

    PHONE TREE
    Omar Khalil, tel 06 555 0103

    If everyone answers, you'll hear by minute 6
    from Rania Haddad, tel 06 555 0101

    Then call, in this order:
    1. Claire Dubois, tel 06 555 0104 (English)
       Only if no answer, call:
       1.1. Idriss Mahamat, tel 06 555 0105
            (Arabic)
    2. Samir Qasem, tel 06 555 0106 (Arabic)

To start your own tree, name a file that doesn't exist yet, and press `a` to add the first person.
To write the cards to another file, add `--cards OUT` after the tree's name.

## How the calls work
The person at the top, who is called the **head**, has the news first. Everyone who hears then
calls the people on their own list, one at a time and in order. A person hears at the end of their
call. An answered call takes 3 minutes and a missed one takes 1, until you set other times. A call
can be made only if the two people share a language, and the one who is called has a number.

When someone doesn't answer, their caller inherits their calls. For that, the caller needs their
**phone list**, which is the numbers of the people that they call. A caller is given the phone list
of anyone who is put under them, so one missed call is covered. Two missed calls in a row are covered
only if you note that the caller has the second phone list too.

Anyone may have a **deputy**, who is one of the people on their list and is marked `★`. When someone
doesn't answer, their deputy is called next, which needs no phone list. The deputy is then handed
the calls that they can take. If the head is unreachable, the head's deputy has the news first.

The cards are carried before anyone knows who will be unreachable, so they ignore the marks, and say
what to do after each missed call. A deputy's card also has the calls that they may be handed, under
"AS DEPUTY". These are the **D steps**, which are numbered D1, D2 and so on. From a phone list that
its holder lacks, a card names only the deputy, and says to tell the coordinator about any calls that
are left. If that deputy can take calls from the list, the card says to ask them to make all their D
steps.

## The screen and its keys
The timeline at the right shows the calls. `■` is the call that a person gets, which is yellow if it
was inherited. `×` is a missed call, and `─` is the time that they spend calling others.

| Key | What it does |
|-|-|
| ↑ ↓ | Select a person |
| `a` | Add someone for them to call |
| `e` or Enter | Edit their name, number and languages |
| `d` | Remove them. The people they called go to their caller |
| `m` | Move them, with everyone below them, to another caller |
| → ← | Nest them under the person before them on their list, or move them up a level |
| `h` | Put them at the top, as the one who has the news first |
| `[` `]` | Call them earlier or later |
| `l` | Note who has their phone list, which is needed to take over their calls |
| `s` | Make them their caller's deputy, which gives them that phone list, or end that |
| `t` | Set how long answered and missed calls take |
| `o` | Order every list for the earliest finish when everyone answers |
| `x`, `r` | Mark or unmark them as unreachable, or clear every mark |
| `n` | List everyone who isn't reached, with their number and the reason |
| `c` | Show their pocket card |
| `p` | Write all the cards to pocket-cards.txt, or to the file given with `--cards OUT` |
| `u`, `q` | Undo, or quit |

Esc cancels a form or closes a dialog. A key pressed with Alt never does, and never changes the tree.
In a field, Alt-D and Alt-Backspace delete a word, and a comma separates two languages.

## The files
**The tree** is kept as JSON, in the form that examples/amman.json shows. A deputy has
`"is_deputy": true`. A language's name can't have a comma in it, Latin (`,`) or Arabic (`،`). A file
that has such a name isn't opened, and the message names the person and the language. Write
`["Arabic", "English"]` for two languages, or `["Kurdish (Sorani)"]` for one.

**A spare copy** takes the tree if a save fails, or if something else has changed the tree's file.
It goes beside that file, and the screen names it: office.json.unsaved, or if that's taken,
office.json.unsaved-2, and so on. Open it like any other tree, and delete it when you no longer need
it. Until then, each run names the copies beside the tree. It does so on the screen until the first
key, or in the message if the tree is refused.

**The cards** are written only if their file is missing, is empty or holds earlier cards. Any other
file is left alone, and the screen says so. They always come from the tree on the screen. If
something else has changed or removed the tree's file by the time they're written, or it can't be
read, the screen says that they may be out of date.

## Limits
- A number with no digit in it, such as "n/a", counts as blank. One digit in any script is enough,
  and nothing more is checked, so a number that's too short or wrong is still counted on.
- The cards and the screen show a number in Western digits, reading from the left in the order typed.
  The form and the file keep what was typed. On the cards, a number that has an Arabic word in it, or
  ends in a sign such as `*`, gets invisible direction marks. The screen can't use those, so it puts
  `ː` after an Arabic word that comes before digits.
- A terminal that lays out Arabic may still reverse a number's groups in the form, in a number that
  wraps onto a second row, or if it's set to run whole rows from the right. So dial from the cards.
- The cards change only when you press `p`. That replaces any earlier sheet in their file, even if
  it's another office's, or you've added notes to the end of it.
- Spare copies are found by their names alone, so the program can't say which is newest. A window of
  80 by 24 has room for about 50 names.
- A terminal sends Alt as Esc and then the key, so a key within 50 ms of Esc counts as Alt, and
  Alt-Esc counts as Esc. If a slow link holds back the rest of an Alt key or an arrow for longer than
  that, it's read as Esc and then plain keys. So Alt-D could then remove someone, and an arrow could
  act as `[`. `u` undoes either.

NOTES.md has the finer rules, which were chosen where SPEC.md is silent.

## What's proved
`stet prove` checks the statements below for every input. The proofs don't show that the program
never crashes or hangs. They stop before anything is put into words, so what the screen and the
printed cards say is only tested. So is which languages count as the same.

**The times,** for every tree, whoever is marked unreachable:
- The times are always those of the current plan, and cover everyone in it.
- Nobody makes two calls at once, or calls before they've heard. Nobody is called twice.
- Each list is called in order, except that a missing person's deputy comes first. Inherited calls
  come straight after the missed call. A deputy makes the calls that they're handed before their own.
- A call takes the time that was set for an answered or a missed one. It starts as soon as the
  caller has heard and is free.
- Someone who hears is responsible for their own list. If they don't answer, their caller takes it
  over. If they can't be called at all, nobody does.
- After a missed call, a deputy who answers is handed each call on that list that they can make. The
  exception is a call that, if it were missed too, could lead to one that the caller can make and the
  deputy can't.
- A call is made unless it lacks a shared language, a number or a phone list, and the first of those
  that it lacks is the reason. Only an inherited call needs a phone list, and not if it's to a deputy.
- Apart from the head, nobody is phoned or has the news unless their number has a digit.
- If the head is unreachable, their deputy has the news at minute 0 and takes over their list. If
  there's no deputy, or the deputy is unreachable or has no number, nobody hears.
- With the same phone lists, everyone who would hear without deputies still hears, though perhaps
  later.
- The list of those not reached has everyone who doesn't hear, and nobody else. The finish is when
  the last person hears.

**Automatic ordering** changes only the order of the lists. When everyone answers, no other order of
the same tree finishes sooner, whoever was marked when it ran.

**The cards.**
- Everyone has one, with their caller and the minute that they hear when everyone answers.
- It has their whole list in order, with a shared language for each call that has one.
- For each person that they can call, it goes on to that person's list. If they have that phone
  list, it has all of it, with the deputy first. If not, it has just the deputy, if there is one.
- No step is for someone on a list that the holder lacks, apart from its deputy.
- It picks the calls to hand over by the same rule as the times.
- A deputy's D steps come only from their caller's list, and there are none if they lack that phone
  list. If the head's deputy has it, they get all the head's other calls. For any other deputy, it's
  only tested that the D steps are the right ones, and so that asking for "all the D steps" hands
  over the right calls.

**Edits.** Adding, moving or reordering people loses and repeats nobody, and changes nobody's name,
number, languages or mark. Removing someone does none of that to anyone else. Who then calls whom,
has a phone list or is a deputy is only tested. Clearing the marks changes only the marks.

**Saving.**
- A save is tried after every change, including an undo. A spare copy is tried if that fails, and
  only then. That the file reads back as the same plan is only tested.
- A file that can't be read as a tree isn't opened.
- A save replaces the tree's file only if it still holds what this run read or tried to write. That's
  checked just before the write, so another program's change in that last instant could be lost.
- A spare copy goes to a name that's free, or over the file that this run remembers as its copy,
  after the same check. That it remembers the right file is only tested.
- The cards are written only after a check that their file isn't the tree's, and that it's missing,
  is empty or begins as a sheet of cards does. That real sheets begin that way is only tested.
- No file is changed except by a save, a spare copy or writing the cards.

## What's checked as it runs
A file or a form is refused if someone has no name or no language, or a time isn't from 1 to 999.
A file is also refused if it isn't one tree, in which everyone has their own id, if a language
has a comma, or if the head is a deputy or a list has two.

## What's only tested
`stet test --scripts` runs the tests, which try these on examples and on generated trees.
- Which language names count as the same, which names count as blank, and that one digit is
  enough to make a number.
- The printed cards. A test reads the sheet and acts it out, and compares the calls and the
  promised minutes with the cascade's. Tests also check that a card says "no number" in place of a
  call, says what to do about those who are left off, and prints neither their names nor their
  numbers. Two of the example's sheets are compared byte for byte with those in src/amman/sheets.
- That a number reads in the order typed. Tests lay out the cards and the screen by their own model of
  Unicode's rules for mixed directions.
- Where an edit puts people, when it's refused and who is given a phone list, along with correcting
  details, marking someone, choosing a newcomer's id and who is or stops being a deputy. These are
  compared with a model. Another test checks that only a new caller or a new deputy gains a phone
  list, unless the coordinator notes it.
- That deputies change no time when everyone answers.
- That undo goes back through each earlier plan.
- That the file reads back as the plan on the screen, including with a failing disk and with several
  runs at once. If the screen's code crashes just after a save, that key is undone on the screen
  but not in the file.
- That the cards are called ready to print only if the tree's file is as this run left it.
- Which name a spare copy takes, and that the screen and the closing message say where it is, or
  that it couldn't be written. That the next run names every copy.
- That no key with Alt closes a form or a dialog, or changes the tree.
- The screen and its keys, including that it shows the times and names that were worked out. A
  script also drives the built program, with up to 5,000 people.
