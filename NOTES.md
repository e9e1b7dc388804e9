# Notes

## Open questions
None.

## Rules that must always hold
1. One misheard word never puts me through to somebody else, however the words are split in two, and even if I leave a blank for another: any two live codes differ in at least three words. If the misheard word is typed as three or more pieces, that holds only when the others are spelled exactly.
2. My code joins only one pair.
3. My misspelling is corrected only when it has a single closest word.
4. Everything that I send before I finish arrives, unchanged and in order, and I can still listen afterward. If either client gives up first, bytes that are still on their way may be lost.
5. With the example client, a transfer that was cut short never looks finished, at either end or in the counts. With another client, that holds if it does what README.md asks.
6. Nobody can keep guessing at my code. A `join` line is at most one guess, with a blank or without.
7. The byte counts are right, and only the two of us can ask for them.
8. The example client exits with 0 only if it has written out all that the other side sent, and all of its own input has reached the other's computer. After a whole transfer, both clients do, so long as the relay can still be asked, and the counts aren't `busy` for ten seconds.
9. No single address can keep callers at other addresses from meeting, unless it uses up the system's own memory for sockets, which no limit counts. Nobody's waiting code or transfer is ended to make room.
10. However often either of us resumes, every byte arrives once, unchanged and in order, or the transfer doesn't look finished.
11. Only my key takes my place, and only one connection holds it at a time.
12. What's kept for resuming stays within the limits in README.md, for each address and for the whole relay, however a side ends. No single address can use it all up.
13. If my other four words are right, a blank takes me to the same meeting that the missing word would have.
14. If I resume in time from just what I've received, and that's still kept, my transfer goes on.
15. With the example client, my partner receives my input and nothing else.

## Other rules
- A `join` has five to ten pieces. A grouping takes them in order as five words, each of one piece or two. If no grouping has all five recognized, the reply is `unknown-word N` for the one that gets furthest. If one has, but another recognizes four and any of those differs, it's `misheard`. Neither the check word nor the live codes choose between groupings.
- A blank is a word by itself in every grouping, and counts as recognized. So with a blank, it's `misheard` if another grouping recognizes three typed words and any of those differs from the code.
- Any four words and a blank make a code, so a blank and a wrong word from the list get `no-such-code`, and not `misheard`.
- If the pieces around a blank are too many for four words, as with ten pieces, the line still costs a guess. It gets `unknown-word N`, as if the blank were a piece that's part of no word.
- Every word on the list that's made of two English words works when it's typed as those two, in any place in a code.
- A word that's split anywhere else may get `misheard`, if a piece is close to another word, as in "rec tangle" (triangle) or "dino saur" (domino).
- A code isn't given out again for an hour after its meeting ends or it expires, so a late joiner can't land in a newer meeting. Until then, no code is given out that has three of its words in their places. That rules out at most a sixth of the 3.9 billion codes, and the rest are equally likely.
- The relay remembers at most 250,000 meetings, counting those that ended in the last hour. Beyond that, `open` gets `error busy`, and nothing is forgotten early.
- The counts are only kept in memory, so a restart loses them.
- Guesses are limited for each address only, since a shared limit would let one attacker lock everybody out.
- A side's finish is passed on only once the other's computer has acknowledged all of its bytes.
- Bytes have arrived once the receiver's computer has acknowledged them. If the receiving client is stopped once the sender is `finished`, but before it has written them out, only its own status shows it. If its connection is reset any earlier, a side that sent anything is `broken`, even if every byte had arrived.
- A slip is one Unicode character, so a letter with an accent is one slip.
- The relay keeps separate allowances for 100,000 addresses at once. While that many have some of theirs spent, further addresses share allowances.
- Every well-formed `join` line that doesn't connect counts as a wrong guess, even for an unknown word. An address is one IPv4 address or one IPv6 /48, and local ones are limited too, so callers behind one proxy share their limits.
- If the example client's connection breaks, it writes out what it has received before it exits. If its own input fails, it exits at once.
- The example client confirms its input by asking for the counts, on new connections, at intervals that grow to a second. It can't find out if the relay is gone, or is silent or busy for ten seconds. A client with no input doesn't ask. A resumable one keeps asking a relay that's gone or silent while it may still resume, but not one that's busy. It asks even with no input, since its finish may have to be sent again.
- A side that's `finished` stays so, even if its partner then resumes from further back. While its partner is away, a side that wasn't yet `finished` is `sending`.
- A meeting with a resumable side ends well once that side has acknowledged its partner's finish, and has itself finished on its latest connection. Bytes that it sends after a finish that the relay has taken are dropped.
- At a `quit`, the relay first takes what has already reached it from that side, as far as that side may get ahead of its partner. If a side quits or stays away and the relay has taken its finish, its bytes are still delivered, and the meeting ends once they've arrived. Its partner is then `broken`, unless it had finished already. A plain partner reads a clean end, and is only reset if it sends more.
- A resumable side whose connection is found broken before its `joined` line is sent has no key, so it's treated as a plain side.
- In a meeting with a resumable side, a write that met a break is never counted if its receiver doesn't resume, so a `broken` side's count may be less than what arrived.
- The example client waits a minute to connect, a minute for the reply to its request, and eleven minutes for a joiner. A plain one stops watching its link once it's joined.
- Bytes right behind a `resume` line are taken to follow the caller's first M.
- N is only digits. `resume KEY -1` is `bad-request`, though a hyphen is a space elsewhere. Any word in the place of KEY that isn't a live key is `no-such-key`.
- Room for resuming is checked before a code is drawn or looked at. It's charged to the address that asked, wherever that side resumes from.
- `resume` and `quit` need a connection like any other request, so an address that holds its whole share gets `busy` for them too.
