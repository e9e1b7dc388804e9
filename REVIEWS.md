# Reviews

## 2027-01-07, at cd35fb9

Everything was tried on the built relay over real sockets, or with examples/meet.py.

### Bugs, worst first

**1. One address can make the relay keep far more for resuming than the limits allow.**
- Input: one address repeats these steps, and leaves each joiner's connection open.
  1. Send `resumable open`, and a plain `join` for its code, with a 64 KB receive buffer.
  2. The joiner sends 2,100,000 bytes and the opener 1,100,000, and each reads the other's.
  3. The opener sends 700,000 more and finishes. The joiner reads no more.
  4. Send `quit KEY` for the opener, which gets `ok`.
- Right answer: either the memory is given back, or the address gets `busy` once it has 256 of these, which is about 770 MB. Rule 12 in NOTES.md says that what's kept is bounded, and that no single address can use it all up. README.md says that a side takes its 3 MiB "until it's given up", and that an address may have a quarter of 1,024.
- What it did: it never said `busy`, and kept 3 MiB for each meeting. That was 1,525 MB after 20 seconds (500 meetings) and 3,657 MB after 12 minutes (1,200), which is more than the whole relay's room. It was still growing by 3 MiB a second when I stopped.
- With `STET_MEMORY=1G`, an address's share is 21. It got 232 in nine seconds, and then its new pairs were reset, with `task stopped: Memory` in the log. Pairs from other addresses still met and finished.

**2. A resumable client abandons a healthy transfer if the counts are `busy` for ten seconds.**
- Input: start the relay with a limit of 256 open files. Run `meet.py HOST:PORT resumable open` with a file of 3,000,000 bytes. Join from another address with a 64 KB receive buffer, finish, and don't read yet. A second later, hold 79 more `open`s from the sender's address, which fills its share. Keep them for over ten seconds, reset them, and then have the joiner read.
- Right answer: the joiner gets the file, and the client exits with 0. Its connection never broke, and NOTES.md says that where a plain client stops asking after ten seconds, "a resumable one keeps asking while it may still resume".
- What it did: after ten seconds it exited with 1, saying `couldn't find out whether the input arrived: error busy try again later`. The joiner got 1,911,117 bytes and then silence, with the counts still at `sending`. With 2,000,000 bytes the file did arrive, but the client had still exited with 1.

**3. A line break at the end of the code gets into the data.** This one is small.
- Input: pass the example client the code with its line break, as a script that reads the opener's `code` line might: `printf hello | meet.py HOST:PORT join $'walrus dolphin pretzel volcano zigzag\n'`. The opener is the example client, with no input.
- Right answer: the opener writes `hello`, or the joiner refuses its arguments. SPEC.md says that bytes arrive unchanged.
- What it did: the opener wrote `\nhello` and exited with 0. The joiner exited with 1, saying that the transfer was cut short. If the joiner has no input, it exits with 0, and its partner still gets the `\n`. It's the same with `resumable`.

### Seen once, and not counted
Through a proxy that reset links at random, one resumable client got `bad-offset` partway through 3,000,000 bytes each way, and both clients exited with 1. That proxy's buffers were far smaller than the mebibyte that the relay keeps. It didn't happen again in over 1,200 more transfers, and 200 direct resumes from exactly a mebibyte back all worked. I don't know whether the relay, the client or my proxy was at fault.

### Known gaps, for the owner to decide
README.md or NOTES.md names each of these, and each could hurt a user.
- **A client that dies without a reset looks finished.** An ordinary socket sent `half` and was closed. The example client at the other end wrote `half` and exited with 0, and the counts said `finished`. If the opener closes while it waits, its joiner gets an empty file and exits with 0. Should the relay do more for clients that don't set `SO_LINGER`?
- **A misheard word in three pieces, with a slip in another word, can reach a stranger,** though SPEC.md says "never". `join pelican dolphin football elec tric rec tangle` joined the opener of `pelican dolphin football electric rectangle`. That line is also what you'd type if you misheard the fourth word as `elec tric rec`, and misspelled `triangle`. It needs a stranger to hold just that code, so it's very unlikely.
- **Some rightly spelled words are refused when they're split.** Of the 1,641 ways to split a word in two, 15 were refused, among them `dino saur`, `cara van`, `furni ture`, `vul ture`, `lol lipop` and `rec tangle`. The advice for `misheard` is to ask for the words again, which won't help, and can't be done with a voicemail.
- **A plain client that can't ask for the counts ends its own transfer.** In bug 2's setting, the joiner was reset after 1,479,680 of 3,000,000 bytes. The documents say that the client can't find out, but not that the bytes still on their way are lost.
- **Through a proxy, a reset near the end can't be resumed.** About one in a hundred of my transfers with random resets ended in `no-such-key`. The receiver had a short file and exited with 1, while its sender exited with 0.

### What held
- **Blanks:** every place, with capitals, tabs, hyphens, slips and split words. With 3,000 codes waiting, 1,500 lines with a blank and a misheard word joined nobody. Of 1,500 lines with a blank and four right words, slips and splits included, 1,488 joined their own opener, and the other 12 were `misheard` with the word filled in too.
- **Requests:** 256 and 257 bytes, bytes that aren't UTF-8, HTTP behind the line, a byte every 55 seconds, a ticket used as a key and a key as a ticket, and the limit on guesses, on an IPv4-mapped listener too.
- **Races:** 50 callers with one code gave one pair. 60 resumable joins for an address's 40 places gave 40.
- **Time:** codes expired at 600 seconds. A join at 580 seconds got up to 9 MB of early bytes. Receivers that paused for 1,000 seconds lost nothing, and nor did the example client with its output held up for 200.
- **Breaks:** 450 resets of a plain side while both were sending never looked finished. SIGTERM and SIGKILL reset every kind of pair. In about 2,000 transfers with the example client and random resets, no client exited with 0 with wrong output. I stopped 21 of those at my own time limits, with both outputs whole. In the ones that I traced, the proxy kept losing a finish, and the client was waiting to send it again.

I didn't try the one-hour limits, or two addresses in one IPv6 /48.
