# Reviews

Bugs 1, 3, 4, 5 and 6 below have been fixed. The owner has left bugs 2 and 7, and the gaps, as limits that README.md gives. The one exception is a plain client's wait, which was fixed with bug 6.

## 2027-01-07, at cd35fb9

Everything was tried on the built relay over real sockets, or with examples/meet.py.

### Bugs, worst first

**1. One address can make the relay keep far more for resuming than the limits allow.**
- Input: one address repeats these steps, and leaves each joiner's connection open.
  1. Send `resumable open`, and a plain `join` for its code, with a 64 KB receive buffer.
  2. The joiner sends 2,100,000 bytes and the opener 1,100,000, and each reads the other's.
  3. The opener sends 700,000 more and finishes. The joiner reads no more.
  4. Send `quit KEY` for the opener, which gets `ok`.
- Right answer: either the memory is given back, or the address gets `busy` once it has 256 of these, which is about 770 MB. Rule 12 in NOTES.md says that what's kept is bounded, and that no single address can use it all up. README.md says that a side takes its 3 MiB "until it's given up", and that an address may have a quarter of 1,024.
- What it did: it never said `busy`, and kept 3 MiB for each meeting. That was 1,525 MB after 20 seconds (500 meetings) and 3,657 MB after 12 minutes (1,200), which is more than the whole relay's room. It was still growing by 3 MiB a second when I stopped.
- With `STET_MEMORY=1G`, an address's share is 21. It got 232 in nine seconds, and then its new pairs were reset, with `task stopped: Memory` in the log. Pairs from other addresses still met and finished.

**2. A resumable client abandons a healthy transfer if the counts are `busy` for ten seconds.**
- Input: start the relay with a limit of 256 open files. Run `meet.py HOST:PORT resumable open` with a file of 3,000,000 bytes. Join from another address with a 64 KB receive buffer, finish, and don't read yet. A second later, hold 79 more `open`s from the sender's address, which fills its share. Keep them for over ten seconds, reset them, and then have the joiner read.
- Right answer: the joiner gets the file, and the client exits with 0. Its connection never broke, and NOTES.md says that where a plain client stops asking after ten seconds, "a resumable one keeps asking while it may still resume".
- What it did: after ten seconds it exited with 1, saying `couldn't find out whether the input arrived: error busy try again later`. The joiner got 1,911,117 bytes and then silence, with the counts still at `sending`. With 2,000,000 bytes the file did arrive, but the client had still exited with 1.

**3. A line break at the end of the code gets into the data.** This one is small.
- Input: pass the example client the code with its line break, as a script that reads the opener's `code` line might: `printf hello | meet.py HOST:PORT join $'walrus dolphin pretzel volcano zigzag\n'`. The opener is the example client, with no input.
- Right answer: the opener writes `hello`, or the joiner refuses its arguments. SPEC.md says that bytes arrive unchanged.
- What it did: the opener wrote `\nhello` and exited with 0. The joiner exited with 1, saying that the transfer was cut short. If the joiner has no input, it exits with 0, and its partner still gets the `\n`. It's the same with `resumable`.

### Seen once, and not counted
Through a proxy that reset links at random, one resumable client got `bad-offset` partway through 3,000,000 bytes each way, and both clients exited with 1. That proxy's buffers were far smaller than the mebibyte that the relay keeps. It didn't happen again in over 1,200 more transfers, and 200 direct resumes from exactly a mebibyte back all worked. I don't know whether the relay, the client or my proxy was at fault.

### Known gaps, for the owner to decide
README.md or NOTES.md names each of these, and each could hurt a user.
- **A client that dies without a reset looks finished.** An ordinary socket sent `half` and was closed. The example client at the other end wrote `half` and exited with 0, and the counts said `finished`. If the opener closes while it waits, its joiner gets an empty file and exits with 0. Should the relay do more for clients that don't set `SO_LINGER`?
- **A misheard word in three pieces, with a slip in another word, can reach a stranger,** though SPEC.md says "never". `join pelican dolphin football elec tric rec tangle` joined the opener of `pelican dolphin football electric rectangle`. That line is also what you'd type if you misheard the fourth word as `elec tric rec`, and misspelled `triangle`. It needs a stranger to hold just that code, so it's very unlikely.
- **Some rightly spelled words are refused when they're split.** Of the 1,641 ways to split a word in two, 15 were refused, among them `dino saur`, `cara van`, `furni ture`, `vul ture`, `lol lipop` and `rec tangle`. The advice for `misheard` is to ask for the words again, which won't help, and can't be done with a voicemail.
- **A plain client that can't ask for the counts ends its own transfer.** In bug 2's setting, the joiner was reset after 1,479,680 of 3,000,000 bytes. The documents say that the client can't find out, but not that the bytes still on their way are lost.
- **Through a proxy, a reset near the end can't be resumed.** About one in a hundred of my transfers with random resets ended in `no-such-key`. The receiver had a short file and exited with 1, while its sender exited with 0.

### What held
- **Blanks:** every place, with capitals, tabs, hyphens, slips and split words. With 3,000 codes waiting, 1,500 lines with a blank and a misheard word joined nobody. Of 1,500 lines with a blank and four right words, slips and splits included, 1,488 joined their own opener, and the other 12 were `misheard` with the word filled in too.
- **Requests:** 256 and 257 bytes, bytes that aren't UTF-8, HTTP behind the line, a byte every 55 seconds, a ticket used as a key and a key as a ticket, and the limit on guesses, on an IPv4-mapped listener too.
- **Races:** 50 callers with one code gave one pair. 60 resumable joins for an address's 40 places gave 40.
- **Time:** codes expired at 600 seconds. A join at 580 seconds got up to 9 MB of early bytes. Receivers that paused for 1,000 seconds lost nothing, and nor did the example client with its output held up for 200.
- **Breaks:** 450 resets of a plain side while both were sending never looked finished. SIGTERM and SIGKILL reset every kind of pair. In about 2,000 transfers with the example client and random resets, no client exited with 0 with wrong output. I stopped 21 of those at my own time limits, with both outputs whole. In the ones that I traced, the proxy kept losing a finish, and the client was waiting to send it again.

I didn't try the one-hour limits, or two addresses in one IPv6 /48.

## 2027-01-07, a second review, at cfcbedd

The code is the same as above, so those bugs are still open. I looked where that review didn't: links that really go silent, the one-hour limits, long meetings, and its lone `bad-offset`. Everything was tried on the built relay over real sockets, or with examples/meet.py. The numbers go on from those above.

### Bugs, worst first

**4. A receiver that resumes from just what it received can get `bad-offset`, and lose the transfer.** This is probably the one that was seen once above.
- Input: a plain opener sends 3,000,000 bytes and finishes. A `resumable` joiner finishes, and then repeats these steps. Run the relay and both callers on one core, as with `taskset -c 3`, to see it within seconds.
  1. Read once, up to 64 KB, and add that to N.
  2. Reset the connection at once.
  3. Send `resume KEY N` on a new one, and read the reply.
- Right answer: `resumed 0` every time, and a count of at least N. README.md gives `bad-offset` only for an N that's too old or "beyond what was passed on", and rule 7 in NOTES.md says that the counts are right.
- What it did: a joiner that held the first 131,072 bytes, all correct, got `error bad-offset`, and got it again when it retried. The counts said `opener 65536 sending`. That happened in 761 of 18,119 resumes on one core, and in 19 of 35,587 on four.
- With the example client as the joiner, behind a proxy on that core that reset the link every 300 KB or less, 22 of 40 transfers failed with `bad-offset`. Both clients then exited with 1, so none looked finished.
- It needs bytes to reach the receiver just ahead of its reset, so a proxy or tunnel near the relay is the likeliest place to meet it. README.md calls it proved that the position "moves on by just what was sent", which a reader would take to rule this out.

**5. If a resumable client's output pauses for a minute while both sides are sending, it freezes for minutes or hours, and holds its partner's stream in memory.**
- Input: run `meet.py HOST:PORT resumable open` with a file of 30,000,000 bytes, and a plain `meet.py HOST:PORT join` with one of 200,000,000. Read neither client's output for 75 seconds, and then read both as fast as they come. No link breaks.
- Right answer: both are done a second or two after the pause, in little memory. With a plain opener, 1,000,000,000 bytes took 1.3 seconds and 15 MB, and with a resumable one and a pause of 20 seconds, 0.9 seconds. README.md says that if the client's bytes stand still, "it resumes to find out why, which does no harm".
- What it did: it took 312 seconds after the pause, with a core fully busy, and grew to 388 MB. For over four minutes of that, its output and its own count stood still, while the joiner's count kept rising. The files did arrive.
- With 1,000,000,000 bytes from the joiner, it had written 196,608 when I stopped it, eight minutes after the pause. It had taken in 278 MB, and was getting slower. It printed nothing about any of this.

**6. A resumable opener never notices a link that dies while it waits for its joiner.**
- Input: run `meet.py HOST:PORT resumable open` with a file, through a proxy. After the `code` line, have both of the proxy's sockets for that connection drop every packet (`SO_ATTACH_FILTER`), as after a change of network. New connections still work.
- Right answer: it says that it has lost the relay, or exits with 1. README.md says that this client "notices a dead link within 90 seconds", and makes no exception for the wait, which can be ten minutes. At the latest, it should stop once its code has expired.
- What it did: after 24 minutes it was still waiting, with its code as the last thing that it had printed.
- A joiner who came five seconds after the link died was told `joined`, got nothing for over 20 minutes, and then exited with 1. The opener went on waiting.

**7. The client's output never ends if it's the same socket as its input.** This one is small.
- Input: start `meet.py HOST:PORT join …` with one end of a socket pair as both its input and its output, as inetd would. The opener sends 300,000 bytes and finishes. Read the other end of the pair to its end, so as to answer.
- Right answer: the bytes, and then the end. README.md says that the client "closes its output when the other side finishes, so a program that reads it can go on to answer".
- What it did: the bytes came, and the counts said that the opener had finished, but there was no end in 140 seconds, so both sides waited. It's the same with `resumable`. With two pipes it works.

### Gaps, for the owner to decide
- **The five minutes can be twenty.** They begin when the relay sees the break. If a resumable side's link went silent for good, its partner was reset after 8 minutes if nothing was on its way to that side, and after 21 if anything was. For a plain side, it was 3 and 16.
- **A plain client never notices a dead link while it waits,** as in bug 6, though README.md doesn't promise that it will.
- **No limit counts the system's memory for sockets.** A plain pair that sends both ways and doesn't read held about 1.8 MB of it. At that rate, about 1,300 pairs would use all that a machine with 24 GiB allows, and one address may hold more. I didn't go that far, so I don't know whether others could then meet (rule 9).

### What held
- **The hour, in real time:** pairs that were silent for 63 minutes went on, and so did receivers that took only 10 to 250 bytes a second. One that took nothing was cut off at 60 minutes, with resets, `broken`, and both example clients exiting with 1. Counts were there just before their hour was up, and gone 80 seconds after it.
- **Silent links:** once joined, the resumable client came through all 30 cases, whether it was idle, sending, receiving, finished or held up. Where it reported the loss, that was within 65 seconds. In 20 cases where the relay timed a side out, the partner got a reset, and the counts said `broken`.
- **Early bytes:** 224 mixes of size, role, `resumable`, and finishing, closing or resetting before `joined`. No short stream ended cleanly.
- **Random breaks:** 6,000 meetings with resets, quits and resumes from further back gave no wrong byte, no early end and no false `finished`. One met bug 4.
- **Size:** 5 GiB in one stream and a resume at its end, 20,000 resumes in one meeting with bytes behind each, and 140,000 resumable meetings in a row.
- **One address:** others met at once while it filled its share with stalled callers under `STET_MEMORY=64M` and `128M`, kept the relay's core busy with 75 pairs, or flooded it with `counts`. Guesses from 130,000 other addresses gave a spent one none back, and waiting the SECONDS of `too-many-guesses` was enough.
- **The client:** piped into itself, writing to a full disk, and with the relay restarted in the middle of a transfer.

I didn't try two addresses in one IPv6 /48, since the loopback has only one. As the issue asked, I didn't go through what README.md calls proved.
