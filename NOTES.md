# Notes

## Open questions
None.

## Rules that must always hold
1. One misheard word never puts me through to somebody else: any two live codes differ in at least two words.
2. My code joins only one pair.
3. My misspelling is corrected only when it has a single closest word.
4. Everything that I send before I finish arrives, unchanged and in order, and I can still listen afterward.
5. With the example client, a transfer that was cut short never looks finished, at either end or in the counts. With another client, that holds if it does what README.md asks.
6. Nobody can keep guessing at my code.
7. The byte counts are right, and only the two of us can ask for them.
8. The example client exits with 0 only if it has written out all that the other side sent, and all of its own input has reached the other's computer. After a whole transfer, both clients do, so long as the relay can still be asked.

## Other rules
- A code isn't given out again for an hour after its meeting ends or it expires, so a late joiner can't land in a newer meeting. After that it's as likely as any other of the 3.9 billion codes.
- The relay remembers at most 250,000 meetings, counting those that ended in the last hour. Beyond that, `open` gets `error busy`, and nothing is forgotten early.
- The counts are only kept in memory, so a restart loses them.
- Guesses are limited for each address only, since a shared limit would let one attacker lock everybody out.
- A side's finish is passed on only once the other's computer has acknowledged all of its bytes.
- Bytes have arrived once the receiver's computer has acknowledged them. If the receiving client is stopped once the sender is `finished`, but before it has written them out, only its own status shows it. If its connection is reset any earlier, a side that sent anything is `broken`, even if every byte had arrived.
- The relay keeps separate allowances for 100,000 addresses at once. While that many have some of theirs spent, further addresses share allowances.
- Every well-formed `join` line that doesn't connect counts as a wrong guess, even for an unknown word. An address is one IPv4 address or one IPv6 /48, and local ones are limited too, so callers behind one proxy share their limits.
- The example client confirms its input by asking for the counts, on new connections, at intervals that grow to a second. It can't find out if the relay is gone, or is silent or busy for ten seconds. A client with no input doesn't ask.
