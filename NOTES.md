# Notes

## Open questions
1. **Should a space inside a word be forgiven?** Many of the words sound like two, and "back pack" gets `bad-request`, which costs no guess. The relay could try joining neighbors when it's given over five words, or the list could avoid such words.
2. **Should a reset always give up a waiting code?** It doesn't once the opener has finished or sent 64 KB or more, as README.md says. From 64 KB on, the relay could only tell a whole input from a broken one by reading all of it. Giving up the code in both cases would lose the bytes of an opener that finished and left.
4. **What should happen to a sender that isn't reading when its receiver dies?** If the receiver's own bytes are still waiting for it, the relay keeps them for up to an hour. Meanwhile the sender's writes block, and only the counts say `broken`. A reset at once would tell it sooner, but would drop those bytes, which may be a finished transfer.
4. **Should "arrived" mean that the other side has saved it?** It means that the other's computer acknowledged it, so a sender can exit with 0 though the receiving client was stopped before it wrote the bytes out. A receipt from that client would close the gap, but changes the protocol.
5. **Should the counts be answered during a shutdown?** They aren't, so a sender that finishes in the three seconds after SIGTERM exits with 1 even if everything arrived. The relay could go on accepting calls for the counts until its pairs have ended.
6. **Should somebody try the words over a phone?** They were chosen to be far apart in spelling, and nobody has checked how they sound. One misheard word is refused either way, but costs a guess.

## Rules that must always hold
1. One misheard word never puts me through to somebody else: any two live codes differ in at least two words.
2. My code joins only one pair.
3. My misspelling is corrected only when it has a single closest word.
4. Everything that I send before I finish arrives, unchanged and in order, and I can still listen afterward.
5. With the example client, a transfer that was cut short never looks finished, at either end or in the counts. With another client, that holds if it does what README.md asks.
6. Nobody can keep guessing at my code.
7. The byte counts are right, and only the two of us can ask for them.
8. The example client exits with 0 only if it has written out all that the other side sent, and all of its own input has reached the other's computer. After a whole transfer, both clients do, so long as the relay can still be asked.
9. No single address can keep callers at other addresses from meeting. Nobody's waiting code or transfer is ended to make room.

## Other rules
- A code isn't given out again for an hour after its meeting ends or it expires, so a late joiner can't land in a newer meeting. After that it's as likely as any other of the 3.9 billion codes.
- The relay remembers at most 250,000 meetings, counting those that ended in the last hour. Beyond that, `open` gets `error busy`, and nothing is forgotten early.
- The counts are only kept in memory, so a restart loses them.
- Guesses are limited for each address only, since a shared limit would let one attacker lock everybody out.
- A side's finish is passed on only once the other's computer has acknowledged all of its bytes.
- Bytes have arrived once the receiver's computer has acknowledged them. If the receiving client is stopped once the sender is `finished`, but before it has written them out, only its own status shows it. If its connection is reset any earlier, a side that sent anything is `broken`, even if every byte had arrived.
- A slip is one Unicode character, so a letter with an accent is one slip.
- The relay keeps separate allowances for 100,000 addresses at once. While that many have some of theirs spent, further addresses share allowances.
- Every well-formed `join` line that doesn't connect counts as a wrong guess, even for an unknown word. An address is one IPv4 address or one IPv6 /48, and local ones are limited too, so callers behind one proxy share their limits.
- If the example client's connection breaks, it writes out what it has received before it exits. If its own input fails, it exits at once.
- The example client confirms its input by asking for the counts, on new connections, at intervals that grow to a second. It can't find out if the relay is gone, or is silent or busy for ten seconds. A client with no input doesn't ask.
