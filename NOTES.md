# Notes

## Open questions
1. **What does "has a phone list for" mean, and what if a caller hasn't?** Here, Omar's phone list
   is the numbers of the people Omar calls. Someone who inherits Omar's calls can make them only if
   they have that list. If not, those people are named as not reached. A caller is given a person's
   list when that person is put under them, so one missed call is covered unless the coordinator
   notes otherwise. Two missed calls in a row are covered only if she notes it.
2. **What happens below a pair who share no language?** The tree may hold such a pair, so that it
   can be built in any order. No call is made, so the caller never finds out whether that person
   would answer, and inherits nothing. That person and everyone below them are named.
3. **When does a caller make inherited calls?** Straight after the missed call, in the missing
   person's order, and before the rest of their own list.
4. **How long is a call?** The spec doesn't say. All answered calls take the same time, and so do
   all missed ones. The coordinator sets both.
5. **What if the person at the top is unreachable?** They have no caller to inherit their calls, so
   nobody hears and everyone is named.

## Rules that must always hold
1. Nobody makes two calls at once, or calls anyone before they've heard the news themselves.
2. Nobody is counted on to call a person they share no language with, or have no number for.
3. When someone doesn't answer, their caller takes over their calls.
4. Everyone either hears the news or is named as not reached.
5. Automatic ordering never changes who calls whom, and when everyone answers, no other order of
   the lists finishes sooner.
6. Everyone gets a pocket card, and following the cards gives the calls that the screen shows.
7. The tree isn't lost: rearranging it drops nobody, and saving never overwrites a file that the
   program couldn't read or that someone else has changed.
