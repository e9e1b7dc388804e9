# Meet by Spoken Code

A TCP relay for two people on the phone whose computers can't reach each other. One calls the relay and reads five words aloud. The other calls in with those words, and the relay carries raw bytes both ways.

## Run it

    stet build
    tmp/main --listen 127.0.0.1:9000

To serve other machines, listen on `0.0.0.0:9000`. With the small client in examples/, Ann sends a file:

    $ examples/meet.py 127.0.0.1:9000 open < README.md
    code walrus dolphin pretzel volcano zigzag

Bob types the words that she reads out, slips and all, and either of them asks for the counts with the ticket that both were given. Your words, ticket and counts will differ.

    $ examples/meet.py 127.0.0.1:9000 join walrus dolfin pretsel volcano zigzag < /dev/null > /tmp/received.md
    joined 6f1c0d2e9ab34c57a8e0b1f2d3c4e5f6
    $ examples/meet.py 127.0.0.1:9000 counts 6f1c0d2e9ab34c57a8e0b1f2d3c4e5f6
    counts opener 4096 finished joiner 0 finished

If Bob didn't catch one of the words, he types `_` in its place:

    $ examples/meet.py 127.0.0.1:9000 join walrus _ pretzel volcano zigzag < /dev/null > /tmp/received.md
    joined 6f1c0d2e9ab34c57a8e0b1f2d3c4e5f6

A line break in the client's arguments counts as a space, so a script may pass the code just as it read it.

The client closes its output when the other side finishes, so a program that reads it can go on to answer. But **the output doesn't end if it's the same socket as the input,** as under inetd. The client exits with 0 only if it has written out all that the other side sent, and all of its own input has reached the other's computer. Otherwise, or if it can't find out, it says so in one line on standard error, and exits with 1 or dies of the signal that stopped it. If it's stopped while it waits, it gives up its code. If its link dies before it's joined, it says within 90 seconds that it has lost the relay, and exits with 1. Behind a tunnel that goes on answering TCP keepalives, an opener only finds that out a minute after its code has expired. There are two things that it can't see:

- Whether the other side saved the bytes that reached its computer. The other client's status says that.
- Whether a program that feeds it through a pipe has failed, since that looks like the end of its input.

It learns that its input has arrived by asking for the counts. **If they're `busy` for ten seconds, it gives up,** even if it's resumable, and bytes that are still on their way may be lost.

To survive a dropped link or a change of network, either of them puts `resumable` before `open` or `join`. That client notices a dead link within 90 seconds, and tries to resume at least every five seconds for five minutes, unless it gets `no-such-key` or `bad-offset`. It prints one line when it loses the relay and one when it's back, and keeps up to 64 MiB of its input in memory. However long its output pauses, it holds about 2 MiB of the other side's bytes at most. If it fails or is stopped, it spends up to two seconds telling the relay. After SIGKILL it can't, so its partner waits out the five minutes. Those begin when the relay sees the break, so **after a silent one, a partner may wait about twenty.**

Nothing is encrypted, so encrypt whatever the relay or the network mustn't read. The relay saves nothing. At SIGTERM, pairs get about three seconds to finish, but the counts can't be asked for any more, so a client that's sending then can't find out whether its input arrived.

## The protocol

A caller has a minute to begin one line, and may pause for as long in the middle of it. The line has at most 256 bytes, and then LF or CR LF. Case doesn't matter, and hyphens count as spaces.

| Request | Reply |
|-|-|
| `open` | `code` and five words, and once somebody joins, `joined TICKET` |
| `join` and five words, in five to ten pieces, of which one may be `_` | `joined TICKET` |
| `counts TICKET` | `counts opener BYTES STATE joiner BYTES STATE` |
| `resumable open`, or `resumable join` and the words | The same as without `resumable`, but with `joined TICKET KEY` |
| `resume KEY N` | `resumed M` |
| `quit KEY` | `ok` |

After the `joined` line, every byte is the other side's. You may send right behind your request, and those bytes wait for your partner.

- **To finish sending,** shut down your socket's sending side. The other side reads a clean end, and can go on sending. Read to the end before you close, or your own system may drop what it hasn't sent.
- **If a transfer is cut short,** the receiver's connection is reset, and doesn't end cleanly.
- **The counts** are the bytes that the relay has passed on from each side. A side is `finished` once it has finished sending and the other's computer has acknowledged every byte. Until then it's `sending`, or `broken` if the meeting ended first or the relay found the other's connection gone, in which case some of those bytes may not have arrived. The counts are kept for an hour after the meeting.
- **A code** is four random words out of 251, and a check word. It lasts ten minutes, and differs in at least three words from every other live code. The words were chosen to be far apart in spelling, and haven't been tried by ear.
- **A misspelling** may have up to two slips, each a letter that's added, dropped, changed, or swapped with the next.
- **A word may be typed as two pieces,** as in `back pack`, and the space isn't a slip. The relay tries every way to group the pieces into five words, and the whole line is one guess. If a misheard word is typed as three or more pieces, and another word has a slip too, the line can be read as somebody else's code.
- **A blank,** which is a piece that's just `_`, stands for one whole word in any place, and never for half of one. The line is still one guess, and two blanks get `bad-request`. A blank uses up the check word, so if another word is misheard as one on the list, you get `no-such-code`.
- **A pair** may be silent for any time, but is cut off if one side accepts nothing for an hour while that holds up the other's bytes or its finish.

A refusal is one line, `error REASON` and some advice, after which the relay hangs up.

| Reason | Meaning |
|-|-|
| `unknown-word N` | The Nth word has no single closest word within two slips. With split words, it's the first such word of the grouping that gets furthest. A blank counts as a word |
| `misheard` | The words don't fit their check word, or could be grouped as four words of another code, counting a blank |
| `no-such-code` | The code is used, expired or was never given out |
| `too-many-guesses SECONDS` | An address gets 10 wrong guesses, and then one a minute |
| `too-many-codes SECONDS` | An address gets 500 codes, and then one a second |
| `expired` | Nobody joined in time |
| `no-such-ticket` | The ticket is wrong, or its counts have been forgotten |
| `no-such-key` | The key is wrong, its side has been given up, or its meeting is over |
| `bad-offset` | N is older than what's kept, or beyond what the relay may have sent |
| `busy` | The relay is full, your address holds too much of it, or there's no room for another resumable side |
| `bad-request`, `shutting-down` | As they say |

### How much one address may hold

**One address may hold half of the relay's connections,** and 200,000 at most, whether they're waiting, paired or partway through a request. Beyond that, its new calls get `busy`, or a reset if very many come at once. No waiting code or transfer is ended to make room. Local and private addresses are limited too, and an IPv6 /48 is one address. **Many addresses together can still fill the relay.**

- How many connections there are depends on the relay's limits on open files and memory. With 256 open files it has 160, so one address may hold 80.
- The relay can't tell a caller that closed without a reset from one that only finished sending, so it keeps that connection until the code expires or the meeting ends. An opener that finishes while it waits is left out of its address's half, so that the address can call again.
- Once three quarters of the connections are in use, those openers count after all. The last eighth is kept for addresses that hold fewer than eight.
- **No limit counts the system's own memory for sockets.** A pair that sends both ways and doesn't read holds about 1.8 MB of it, so one address may be able to use it up, and others might then be unable to meet.

### If you write a client

**The relay can't tell a client that died from one that finished,** unless the client resets its connection. When a program is killed, its system normally ends the stream just as a finish does. The other side then reads a clean end after half a file, and the counts say `finished`. To avoid that, do as examples/meet.py does:

- Before you send your request, turn on `SO_LINGER` with a time of 0, so that any death is a reset. Shut down your sending side only once you've sent everything, and turn `SO_LINGER` off only when the transfer is over.
- Wait for `joined` before you send or finish. A reset then gives up your code. If you've already finished, the code stays live, and a joiner still gets your bytes. If you've sent 64 KB or more without finishing, it stays live too, and a joiner is joined and then reset.
- Keep reading while you send. If the other side dies with bytes still waiting for you, your writes can block for up to an hour, and only the counts say `broken`.
- A clean end from the other side says nothing about your own bytes. To know that they arrived, ask for the counts until your side is no longer `sending`, and check that it's `finished`.

A tunnel or proxy on the way has to pass a reset on as a reset.

### Resuming

When a resumable side's connection breaks, it's away. Its partner, which needn't be resumable, sees only a pause, and the counts call nobody `broken`. Five minutes after the relay saw the break, the meeting ends as if a plain side had been reset. Each break gets five minutes afresh. The relay may take a quarter of an hour to see a silent one.

To resume in your own client, do all of the above, and this too:

1. Keep the KEY from your `joined` line secret. Whoever has it can take your place, from any address.
2. Count the bytes that you receive after that line, over all of your connections. That's N. Keep what you send, since the relay may not have taken it: either more than all the buffers on the way can hold, or everything past your side's number in the counts.
3. When the connection breaks, stop reading it, and send `resume KEY N` on a new one. That costs no guess. If the old one still looks alive to the relay, it's reset. Try again after `busy` or no answer, but not after `no-such-key` or `bad-offset`. A refusal changes nothing.
4. Wait for `resumed M`, and send what follows your first M bytes. You receive what follows your partner's first N, and then its finish if it has finished.
5. If you had finished, finish again, even if M is everything. The meeting lasts until you do. Don't leave until the counts say that your side is no longer `sending`.
6. To give up, send `quit KEY` on a new connection, since a reset now only makes you away. Your bytes are still delivered if your finish has reached the relay, and is less than 768 KiB ahead of your partner's acknowledgments.

A system reports a reset only once, so if a write meets it, don't take the end that a read then returns for a finish. The relay sends no heartbeats. To notice a silent link, the example client uses TCP keepalives, and compares the counts with its own every 15 seconds while nothing arrives. If its own bytes stand still, it resumes to find out why. It doesn't while its output is paused and a tunnel holds more for it than the relay keeps, since that would lose the transfer. A silent link can then go unnoticed until the output is read.

The limits are:

- **N may go back at least 1 MiB** behind what your computer had acknowledged, so keep your receive buffer under that. The relay keeps at most 2 MiB for you. Your partner may get 768 KiB ahead of your acknowledgments, which is also the most that you receive in a round trip.
- **If a break comes during one of the relay's writes, N may be anything up to the end of that write,** since the relay can't tell how much of it went out. Your partner's count leaves that write out until you resume, and is then at least N.
- **A tunnel or proxy that acknowledges bytes counts as your computer.** If it loses more than that mebibyte, or loses the end of a meeting that the relay then takes to be over, you can't resume.
- **There's room for 1,024 resumable sides,** but no more than the relay has connections, or than one for each 12 MiB of its memory limit. Each takes up to 3 MiB, from its request until its code or meeting ends. A side that has quit or stayed away still counts while its bytes wait for its partner.
- **One address may have a quarter of that room,** rounded down. Beyond that, a `resumable` request gets `busy`, which costs no guess and leaves the code live.
- A connection that has been replaced no longer counts toward its address's half. But an opener's first one counts toward the three quarters until its meeting ends.
- A restart loses every key, and all that was kept.

## What's proved, and what's tested

The proofs are about the relay's own code. They trust the system's sockets and random numbers, and Stet's listener and rate limiter, to do as they say. The rules below hold for the requests that the relay serves. That it serves every good request is only tested.

**Codes and spelling.** Proved:
- Any two different codes differ in at least two words. Any two that are live, or whose meetings ended in the last hour, differ in at least three.
- If four words are recognized rightly, the line is read as the code that was meant or refused, whatever is typed for the fifth.
- If three words are recognized rightly and one is a blank, the line isn't read as anybody else's waiting code, whatever is typed for the remaining word. That holds until the meeting that was meant has been over for an hour.
- If a line with no blank is read as a code, it's read as the same code with a blank for any word that was spelled rightly, in one piece.
- Five pieces that are recognized rightly are always read as their code. More pieces are read as a code just when they can be grouped as its five words, and can't also be read as four words of another code. A blank counts as any word.
- A typed word is taken for one on the list just when it's within two slips and strictly closer than every other. The slips are counted by the standard formula for the Damerau-Levenshtein distance.
- Each of a code's four random words is a separate draw from all 251, and a code that's too near one in use isn't given out. A ticket spells out 16 random bytes.
- A guess joins a meeting just when its code is waiting, and changes no other meeting. A code that has been joined doesn't wait again, and isn't given out again, until its meeting has been over for an hour.
- Only the connection that opened a meeting records it as over, unless a connection panics or is killed. Its partner can still bring that about, by breaking off or quitting.

The two rules for a misheard word hold however the words are split in two. But if any word is typed as three or more pieces, they only hold when the right words have no slips. They don't cover a blank that's typed for just part of a word.

That the formula gives the fewest slips is only tested, by making slips one after another. So are splitting a request into pieces, refusing two blanks, which refusal a line gets, spelling a code out, that the list's words are four slips apart, and that its compound words work as two pieces.

**Carrying bytes.** It's proved that an opener is only ever paired with the caller who brought its code. For a pair with no resumable side, these are proved too:
- Each side's bytes go only to the other.
- The copying loop writes the `joined` line, the bytes that came behind the request, and then exactly what it reads, once and in order. It writes nothing after a write that failed, and only stops early if a socket or a wait fails, or times out.
- That loop passes on a clean end only after it has read the sender's, and every write has succeeded. It does that without closing the other direction.
- The pair's sockets are set to reset on any other ending before the first byte is carried, and they're reset when a meeting ends before both sides have finished.

That the listener keeps what an opener sends while it waits is only tested. So is that a transfer gets under way and keeps moving, and that the listener's last message at a shutdown stays out of a pair's stream.

**Resuming.** A pair with a resumable side has a loop of its own, whose steps are proved one at a time:
- A side's stream only grows by its early bytes and what's read from its current connection, and not at all once the relay has noted its finish.
- Each write is that stream from where the receiver has got to, which moves on by just what the system reports as sent. A `resume` sets that position to N, loses nothing of either stream, and is told how much of its own was taken.
- The range that's recorded for N covers all that's kept of what was written, including the whole of a write that failed. A write that succeeds only extends it to what was sent, and it never goes beyond what the relay has taken from the sender.
- A clean end is only passed on once the relay has noted the sender's finish, everything has been written, and the system reports nothing unacknowledged.
- The count is the furthest that the writes or a `resume` have got, so no byte counts twice, and it's at least N before `resumed` is sent. A side is only `finished` once its finish has been noted and that count is all of its bytes.
- A connection only resumes or quits with the key that it brought. A `resume` works just when the key is live and N is in the range that the relay has recorded. That connection alone then holds the side's place in the meeting, and no other place changes. A refused one changes no place.
- A new key spells out 16 random bytes. A `joined` line has only the key that the loop holds for that side.
- There are at most 1,024 places, and an address has at most a quarter of the relay's limit. Only the end of a meeting gives its places back, and the loop doesn't bring that about until it has stopped carrying bytes.
- A stream keeps as much as its receiver may go back behind its last known acknowledgment, and at most 1 MiB more.

These are only tested:
- That the steps add up to every byte arriving once and in order, with breaks at random.
- That the loop gives each side its own connection, key and count, and not its partner's.
- That only a real finish is noted as one, and that a transfer that's cut short ends in a reset.
- That a receiver may go back a mebibyte, and that the range is recorded again after every write. test/breaks.py resets a real connection in the middle of the relay's writes.
- That every meeting that keeps streams has a place, and that the relay's memory then stays within the limits.
- Resetting a replaced connection, the five minutes, what `quit` does to the meeting and to a finish just ahead of it, and when such a meeting ends.

**The counts.** Proved, the first three for a pair with no resumable side:
- A side's count is the number of its bytes that the system took for the other side. Only its own copying loop changes it.
- A side is `finished` only on the terms of a clean end, after the system has reported nothing unacknowledged. If it sent anything, the system must then also report no reset.
- When a side's copying loop ends, it leaves that side `finished` or `broken`.
- A ticket shows its own meeting's counts for as long as that's remembered, and anything else shows none.

That the `counts` line shows each side's own number and state is only tested.

**Secrets.** Proved:
- A connection only asks about the meeting that it opened or joined, or whose ticket it brought, and the answers don't depend on any other meeting. Beyond that, it only finds out whether the code that it guessed was waiting, whether a new code is near one in use, whether a new ticket is in use, whether the relay is full, and what a `resume` or a `quit` says of the key that it brought.
- In answer to its request, a caller is only sent its own code, its own ticket, the counts for the ticket that it brought, the lines for resuming and quitting above, or a refusal. A refusal never holds a code that was drawn and found in use, or near one that is.

That near misses get the same reply as any other, that no reply tells a blank's word, and that no code, ticket or key is logged, are tested. How long a reply takes is neither proved nor tested.

**Guesses and quotas.** Proved:
- A connection gets at most one guess at the meetings, and only after its own address has been charged, against an allowance of 10 and then one a minute. It's refunded just when it joined.
- A connection gets at most one code, against its own address's 500 and then one a second.
- A request is only read once its connection has been counted toward its own address's share. That's refused just when the address already holds its whole share.

That a connection stops counting at the right time, and that others can meet whatever one address holds, are only tested. That the limiter keeps those allowances, and keeps IPv4 addresses apart, is only tested. That an IPv6 /48 counts as one address is left to the listener, and isn't tested here.

**The rest.** The code that keeps the shared meetings is proved not to panic. The size of a request, the time limits and shutting down are only tested. The tests run the real program on a simulated network, with callers that race, stall and break, and test/sockets.py runs it on real sockets.

The example client is only tested. test/endings.py runs it at both ends, stops either end or the relay in many ways, and checks the clients' statuses and the counts. test/resuming.py cuts a resumable client's link, and slow/silence.py, which is run by hand, silences it and waits out the five minutes. Those use a proxy, so the client's keepalives aren't tested once it's joined. test/arguments.py gives it odd arguments, test/pauses.py holds up its output and measures its memory, and test/waiting.py drops its packets while it waits. The last two run its clock ten times as fast. slow/real_time.sh, which is run by hand and takes a quarter of an hour, runs them at the real speed, and waits out a code's ten minutes.

slow/limits.py, which is run by hand, fills the relay with 250,000 meetings and 8,000 waiting callers, which takes about 215 MB. It also fills all 1,024 places for resuming, which takes about 3 GiB.
