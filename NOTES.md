# Notes

## Open questions
None.

## Rules that must always hold
1. One misheard word never puts me through to somebody else, however the words are split in two, and even if I leave a blank for another: any two live codes differ in at least three words. If the misheard word is typed as three or more pieces, that holds only when the others are spelled exactly.
2. My misspelling is corrected only when it has a single closest word.
3. If my other four words are right, a blank takes me to the same meeting that the missing word would have.
4. My code joins only one pair, and nobody can keep guessing at it. A `join` line is at most one guess, with a blank or without.
5. Everything that I send before I finish arrives once, unchanged and in order, however often either of us resumes, and I can still listen afterward. If I resume in time from just what I've received, and that's still kept, my transfer goes on. If either client gives up first, bytes that are still on their way may be lost. With the example client, my partner receives my input and nothing else.
6. A transfer that was cut short never looks finished, at either end or in the counts, with the example client or another that does what README.md asks. So the example client exits with 0 only if it has written out all that the other side sent, and all of its own input has reached the other's computer. After a whole transfer, both clients do, so long as the relay can still be asked, and the counts aren't `busy` for ten seconds.
7. The byte counts are right, and only the two of us can ask for them.
8. Only my key takes my place, and only one connection holds it at a time.
9. No single address can keep callers at other addresses from meeting or use up the room for resuming, unless it uses up the system's own memory for sockets, which no limit counts. What's kept for resuming stays within the limits in README.md, for each address and for the whole relay, however a side ends. Nobody's waiting code or transfer is ended to make room.

## Other rules

### Codes and guesses
- A grouping takes a `join`'s pieces in order as five words, each of one piece or two. A blank is a word by itself in every grouping, and counts as recognized. If one grouping has all five recognized, but another recognizes four and any of those differs, the reply is `misheard`. Neither the check word nor the live codes choose between groupings.
- If the pieces around a blank are too many for four words, as with ten pieces, the reply is `unknown-word N`, as if the blank were a piece that's part of no word.
- A slip is one Unicode character, so a letter with an accent is one slip.
- Every well-formed `join` line that doesn't connect counts as a wrong guess, even for an unknown word.
- Guesses are limited for each address only, since a shared limit would let one attacker lock everybody out. The relay keeps separate allowances for 100,000 addresses at once. While that many have some of theirs spent, further addresses share allowances.
- The relay remembers at most 250,000 meetings, counting those that ended or expired in the last hour. Beyond that, `open` gets `busy`, and nothing is forgotten early. Their codes rule out at most a sixth of the 3.9 billion, and the rest are equally likely.

### Finishing and the counts
- A side's finish is passed on only once the other's computer has acknowledged all of its bytes. If the receiver's connection is reset before the sender is `finished`, a sender that sent anything is `broken`, even if every byte had arrived.
- A side that's `finished` stays so, even if its partner then resumes from further back.
- In a meeting with a resumable side, a write that met a break is never counted if its receiver doesn't resume, so a `broken` side's count may be less than what arrived.

### Resuming
- A meeting with a resumable side ends well once that side has acknowledged its partner's finish, and has itself finished on its latest connection. Bytes that it sends after a finish that the relay has taken are dropped.
- At a `quit`, the relay first takes what has already reached it from that side, as far as that side may get ahead of its partner. If a side quits or stays away and the relay has taken its finish, its bytes are still delivered, and the meeting ends once they've arrived. Its partner is then `broken`, unless it had finished already. A plain partner reads a clean end, and is only reset if it sends more.
- A resumable side whose connection is found broken before its `joined` line is sent has no key, so it's treated as a plain side.
- Bytes right behind a `resume` line are taken to follow the caller's first M.
- N is only digits. `resume KEY -1` is `bad-request`, though a hyphen is a space elsewhere. Any word in the place of KEY that isn't a live key is `no-such-key`.
- Room for resuming is checked before a code is drawn or looked at. It's charged to the address that asked, wherever that side resumes from.
- `resume` and `quit` need a connection like any other request, so an address that holds its whole share gets `busy` for them too.

### The example client
- It waits a minute to connect, a minute for the reply to its request, and eleven minutes for a joiner. A plain one stops watching its link once it's joined.
- If its connection breaks, it writes out what it has received before it exits. If its own input fails, it exits at once.
- It asks for the counts on new connections, at intervals that grow to a second. A plain one doesn't ask if it had no input, and can't find out if the relay is gone, or is silent for ten seconds. A resumable one keeps asking a relay that's gone or silent while it may still resume. It asks even with no input, since its finish may have to be sent again.
