# Field Office Phone Tree

A full-screen terminal program for planning who phones whom with urgent news. It works out when
each person hears, allowing for call order, shared languages, phone lists and people who don't
answer. It names anyone who isn't reached, finds the fastest call order, and makes a pocket card
for everyone.

    stet build
    cp examples/amman.json office.json
    tmp/main office.json

That opens a made-up office of 15. Press `o`, and the time to reach everyone falls from 27 minutes
to 15. Then press Down and `x`, to see Rania take over Layla's calls. To start your own tree, name
a file that doesn't exist yet. Each change is saved to it at once.

| Key | What it does |
|-|-|
| ↑ ↓ | Select a person |
| `a` | Add someone for them to call |
| `e` or Enter | Edit their name, number and languages |
| `d` | Remove them. The people they called go to their caller |
| `m` | Move them, with everyone below them, to another caller |
| → ← | Nest them under the person before them on their list, or move them up a level |
| `h` | Put them at the top, as the one who has the news first |
| `[` `]` | Call them earlier or later |
| `l` | Note who has their phone list, which is needed to take over their calls |
| `t` | Set how long answered and missed calls take |
| `o` | Order every list for the earliest finish when everyone answers |
| `x`, `r` | Mark or unmark them as unreachable, or clear every mark |
| `n` | List everyone who isn't reached, with their number and the reason |
| `c` | Show their pocket card |
| `p` | Write all the cards to pocket-cards.txt, or to the file given with `--cards OUT` |
| `u`, `q` | Undo, or quit |

In the timeline, `■` is the call that a person gets (yellow if it was inherited), `×` is a missed
one, and `─` is the time they spend calling others. The cards are plain text with lines to cut
along, so print them in a fixed-width font.

## What's proved
For every tree, whoever is marked unreachable:
- Nobody makes two calls at once, or calls before they've heard.
- Every caller shares a language with the person called, and has the phone list for any call that
  they inherit.
- The calls on a person's list fall to them if they hear, and to whoever called them if they don't
  answer. Each is made unless a language or a phone list is missing.
- Everyone in the tree is timed, and is on the list of those not reached exactly if they're
  unreachable or nobody calls them. The finish is when the last person hears.
- Automatic ordering changes nothing but the order of the lists.

And when everyone answers, no other order of the same tree finishes sooner than the automatic one.

## What's only tested
- The exact minutes when calls are missed, and that each person is timed on the list that they were
  put on. These are compared with a model that acts the calls out minute by minute.
- That a language is the same however it's capitalized.
- That following the cards gives the calls on the screen, and that everyone has one.
- That rearranging the tree loses nobody.
- Reading and saving, including with a failing disk and with several copies at once.
- The screen and its keys. A script also drives the built program, with up to 5,000 people.

NOTES.md has the choices that were made where the specification is silent.
