# Meet by Spoken Code

This is a relay for two people on the phone who want to send a file, but whose computers can't reach each other. One calls the relay and reads five words aloud. The other calls in with those words, and the relay then carries bytes both ways. It forgives small spelling slips, and the words are chosen so that mishearing one doesn't put you through to a stranger.

Nothing is encrypted, so encrypt whatever the relay or the network mustn't read.

## Send a file

Somebody runs the relay where both computers can reach it, as in `tmp/main --listen 0.0.0.0:9000`. Ann and Bob each use the small client in examples/, which needs only Python 3. To play all three parts on one computer, paste this into a shell in the project's folder:

    stet build
    tmp/main --listen 127.0.0.1:9000 & relay=$!
    sleep 1

    examples/meet.py 127.0.0.1:9000 open < README.md 2> tmp/ann.txt & ann=$!
    sleep 1
    words=$(sed -n 's/^code //p' tmp/ann.txt)
    echo "Ann reads out: $words"

    examples/meet.py 127.0.0.1:9000 join $words < /dev/null > tmp/received.md
    wait $ann && cmp README.md tmp/received.md && echo "Bob has the file."

    ticket=$(sed -n 's/^joined //p' tmp/ann.txt)
    examples/meet.py 127.0.0.1:9000 counts $ticket
    kill $relay

Ann's `open` prints a code, such as `walrus dolphin pretzel volcano zigzag`, and waits. Bob passes it to `join` as he heard it, so `walrus dolfin pretsel volcano zigzag` would do. If he missed one word, he types `_` in its place. Both are then shown a ticket, with which either can ask how many bytes each has sent.

Each client sends its standard input, and writes what the other sends to its standard output. It exits with 0 only if it has written out all that the other side sent, and all of its own input has reached the other's computer. Otherwise, or if it can't find out, it says so in one line on standard error, and exits with 1 or dies of the signal that stopped it.

To survive a dropped link or a change of network, either of them puts `resumable` before `open` or `join`. That client prints one line when it loses the relay and one when it's back, and carries on from where it was.

## What's proved, and what's tested

The proofs are about the relay's own code. They trust the system's sockets and random numbers, and Stet's listener and rate limiter. They hold for the requests that the relay serves, and it's only tested that it serves every good one. **The example client is only tested.**

**One misheard word doesn't reach a stranger.** It's proved that any two live codes differ in at least three words. If four words are recognized rightly, the line is read as the code that was meant or refused. If one of those four is a blank, it still isn't read as anybody else's waiting code, until the meeting that was meant has been over for an hour. The limits below give the exceptions. It's also proved that a misspelling is corrected just when one word is within two slips and closer than every other, and that a line that works still does with a blank for a word that was spelled rightly, in one piece. Splitting a line into pieces, spelling a code out and choosing a refusal are only tested. So is that the formula for slips gives the fewest, and that the words are far apart.

**A code joins one pair, and guessing is limited.** It's proved that an opener is only paired with the caller who brought its code, and that the code doesn't work again until its meeting has been over for an hour. It's also proved that codes, tickets and keys are drawn at random, and that a connection gets at most one guess and one code, for which its own address is charged first. That the limiter then keeps to each address's allowance is only tested, and only for IPv4.

**Bytes arrive unchanged, and a transfer that's cut short doesn't look whole.** For a pair with no resumable side, it's proved that each is sent exactly what the relay read from the other, once and in order. The stream only ends cleanly once its sender has finished and the receiver's computer has acknowledged it all, and a meeting that ends before both have finished ends in a reset. The counts that the relay records are proved too. It's only tested that a transfer gets under way and keeps moving, that what an opener sends while it waits is kept, that a shutdown adds nothing to a stream, and that the `counts` line shows what was recorded.

**Resuming is only proved a step at a time.** It's proved that only a side's key takes its place, that one connection holds it at a time, that each write goes on from where the receiver has got to, and that no byte is counted twice. So are the most that's kept of a stream, and how many resumable sides there may be. It's only tested that the steps add up to every byte arriving once and in order, that each side gets its own key and count, and that a transfer that's cut short ends in a reset. So are how far back a side may go, the relay's total memory, the wait for a side that's away, and giving up.

**Outsiders learn nothing of your meeting.** It's proved that a caller is only told about the meeting that it opened or joined, or whose ticket or key it brought. Beyond that, it can only find out whether its guess was waiting, whether a new code or ticket clashed with one in use, and whether the relay is full. It's only tested that a near miss gets the same reply as any other, that no reply tells a blank's word, and that no secret is logged. How long a reply takes is neither proved nor tested.

**One address can't crowd out the rest.** It's proved that a request is only read if its address has room in its share of the connections. It's only tested that the room comes back at the right time, and that others can meet whatever one address holds.

The code that keeps the shared meetings is proved not to panic. The size of a request, the time limits and shutting down are only tested. The tests run the real relay on a simulated network, with callers that race, stall and break, and on real sockets with the example client. That client's keepalives aren't tested once it's joined. AGENTS.md says where each test is, and `stet prove --list-claims` lists exactly what's proved.

## The protocol

A caller sends one line, which ends in LF or CR LF. Case doesn't matter, and hyphens count as spaces.

| Request | Reply |
|-|-|
| `open` | `code` and five words, and once somebody joins, `joined TICKET` |
| `join` and five words, in five to ten pieces, of which one may be `_` | `joined TICKET` |
| `counts TICKET` | `counts opener BYTES STATE joiner BYTES STATE` |
| `resumable open`, or `resumable join` and the words | The same as without `resumable`, but with `joined TICKET KEY` |
| `resume KEY N` | `resumed M` |
| `quit KEY` | `ok` |

After the `joined` line, every byte is the other side's. You may send right behind your request, and those bytes wait for your partner.

- **A code** is four random words out of 251, and a check word. Until its meeting has been over for an hour, no code is given out that has three of its words in the same positions.
- **A misspelling** may have up to two slips, each a letter that's added, dropped, changed, or swapped with the next.
- **A word may be typed as two pieces,** and the space isn't a slip. That always works for a word that's made of two English words, as in `back pack`. The relay tries every way to group the pieces into five words, and the whole line is one guess.
- **A blank** is a piece that's just `_`. It stands for one whole word in any position, and never for half of one. Two blanks get `bad-request`.
- **To finish sending,** shut down your socket's sending side. The other side reads a clean end, and can go on sending. If a transfer is cut short, the receiver's connection is reset instead.
- **The counts** are the bytes that the relay has passed on from each side. A side is `finished` once it has finished sending and the other's computer has acknowledged every byte. Until then it's `sending`, or `broken` if the meeting ended first or the relay found the other's connection gone, in which case some of those bytes may not have arrived.
- **A resumable side** is only away when its connection breaks. Its partner, which needn't be resumable, sees a pause, and the counts call nobody `broken`. If it hasn't resumed five minutes after the relay saw the break, the meeting ends as if a plain side had been reset. Each break gets five minutes afresh.

A refusal is one line, `error REASON` and some advice, after which the relay hangs up.

| Reason | Meaning |
|-|-|
| `unknown-word N` | The Nth word has no single closest word within two slips. With split words, it's the first such word of the grouping that gets furthest. A blank counts as a word |
| `misheard` | The words don't fit their check word, or could be grouped as four words of another code, counting a blank |
| `no-such-code` | The code is used, expired or was never given out |
| `too-many-guesses SECONDS`, `too-many-codes SECONDS` | Your address has used up its allowance |
| `expired` | Nobody joined in time |
| `no-such-ticket` | The ticket is wrong, or its counts have been forgotten |
| `no-such-key` | The key is wrong, its side has been given up, or its meeting is over |
| `bad-offset` | N is older than what's kept, or beyond what the relay may have sent |
| `busy` | The relay is full, your address holds too much of it, or there's no room for another resumable side |
| `bad-request`, `shutting-down` | As they say |

## If you write a client

**The relay can't tell a client that died from one that finished,** unless the client resets its connection. When a program is killed, its system normally ends the stream just as a finish does. The other side then reads a clean end after half a file, and the counts say `finished`. To avoid that, do as examples/meet.py does:

- Before you send your request, turn on `SO_LINGER` with a time of 0, so that any death is a reset. Shut down your sending side only once you've sent everything, and turn `SO_LINGER` off only when the transfer is over. A tunnel or proxy on the way has to pass a reset on as a reset.
- Wait for `joined` before you send or finish. A reset then gives up your code. If you've already finished, the code stays live, and a joiner still gets your bytes. If you've sent 64 KB or more without finishing, it stays live too, and a joiner is joined and then reset.
- Keep reading while you send. If the other side dies with bytes still waiting for you, your writes can block for up to an hour, and only the counts say `broken`.
- Read to the end before you close, or your own system may drop what it hasn't sent.
- A clean end from the other side says nothing about your own bytes. To know that they arrived, ask for the counts until your side is no longer `sending`, and check that it's `finished`.

To resume, do all of that, and this too:

1. Keep the KEY from your `joined` line secret. Whoever has it can take your place, from any address.
2. Count the bytes that you receive after that line, over all of your connections. That's N. Keep what you send, since the relay may not have taken it: either more than all the buffers on the way can hold, or everything past your side's number in the counts.
3. Watch for a break. A system reports a reset only once, so if a write meets it, don't take the end that a read then returns for a finish. The relay sends no heartbeats. The example client uses TCP keepalives, compares the counts with its own every 15 seconds while nothing arrives, and resumes to find out why if its own bytes stand still.
4. When the connection breaks, stop reading it, and send `resume KEY N` on a new one. That costs no guess. If the old one still looks alive to the relay, it's reset. Try again after `busy` or no answer, but not after `no-such-key` or `bad-offset`. A refusal changes nothing.
5. Wait for `resumed M`, and send what follows your first M bytes. You receive what follows your partner's first N, and then its finish if it has finished.
6. If you had finished, finish again, even if M is everything, since the meeting lasts until you do.
7. To give up, send `quit KEY` on a new connection, since a reset now only makes you away.

## Limits

### Words
- The words were chosen to be far apart in spelling, and haven't been tried by ear.
- **A few splits of a rightly spelled word are refused** as `misheard`, because a piece is close to another word, as in `dino saur` (domino) or `rec tangle` (triangle). Type that word in one piece.
- **A misheard word can reach a stranger** if any word is typed as three or more pieces, and one of the other four has a slip too. The proofs don't cover a blank that's typed for just part of a word, either.
- A blank uses up the check word, so if another word is misheard as one on the list, you get `no-such-code` and not `misheard`.

### Sizes and times
- A request has at most 256 bytes before its ending. A caller has a minute to begin it, and may pause for as long in the middle.
- A code lasts ten minutes. The counts are kept for an hour after the meeting.
- A pair may be silent for any time, but is cut off if one side accepts nothing for an hour while that holds up the other's bytes or its finish.
- The relay saves nothing, so a restart loses every code, count and key, and all that was kept for resuming. At SIGTERM, pairs get about three seconds to finish. The counts can't be asked for any more, so a client that's sending then can't find out whether its input arrived.
- A relay with 250,000 meetings and 8,000 waiting callers takes about 225 MB. Filling all the room for resuming takes about 3 GiB.

### One address
An address is one IPv4 address or one IPv6 /48. Local and private ones are limited too, so callers behind one proxy share their limits.

- It gets 10 wrong guesses and then one a minute, and 500 codes and then one a second.
- **It may hold half of the relay's connections,** and 200,000 at most, whether they're waiting, paired or partway through a request. Beyond that, its new calls get `busy`, or a reset if very many come at once. No waiting code or transfer is ended to make room. How many connections there are depends on the relay's limits on open files and memory. With 256 open files it has 160, so one address may hold 80.
- A caller that closed without a reset keeps its connection until the code expires or the meeting ends. An opener that finishes while it waits is left out of its address's half, so that the address can call again.
- Once three quarters of the connections are in use, those openers count after all. The last eighth is kept for addresses that hold fewer than eight.
- A connection that a `resume` has replaced no longer counts toward its address's half. But an opener's first one counts toward the three quarters until its meeting ends.
- **Many addresses together can still fill the relay.**
- **No limit counts the system's own memory for sockets.** A pair that sends both ways and doesn't read holds about 1.8 MB of it, so one address may be able to use it up, and others might then be unable to meet.

### Resuming
- The relay may take a quarter of an hour to see a silent break, and the five minutes only begin then. So **a partner may wait about twenty.**
- **N may go back at least 1 MiB** behind what your computer had acknowledged, so keep your receive buffer under that. The relay keeps at most 2 MiB for you. Your partner may get 768 KiB ahead of your acknowledgments, which is also the most that you receive in a round trip.
- If a break comes during one of the relay's writes, N may be anything up to the end of that write, since the relay can't tell how much of it went out. Your partner's count leaves that write out until you resume, and is then at least N.
- **A tunnel or proxy that acknowledges bytes counts as your computer.** If it loses more than that mebibyte, or loses the end of a meeting that the relay then takes to be over, you can't resume.
- **A `quit` can overtake a finish that's still on the network.** Your bytes are only still delivered if your finish has reached the relay, and is less than 768 KiB ahead of your partner's acknowledgments.
- There's room for 1,024 resumable sides, but no more than the relay has connections, or than one for each 12 MiB of its memory limit. Each takes up to 3 MiB, from its request until its code or meeting ends. A side that has quit or stayed away still counts while its bytes wait for its partner.
- One address may have a quarter of that room, rounded down. Beyond that, a `resumable` request gets `busy`, which costs no guess and leaves the code live.

### The example client
- It can't see whether the other side saved the bytes that reached its computer. The other client's status says that. Nor can it see that a program that feeds it through a pipe has failed, since that looks like the end of its input.
- It closes its output when the other side finishes, so that a program that reads it can go on to answer. But **the output doesn't end if it's the same socket as the input,** as under inetd.
- A line break in its arguments counts as a space.
- If it's stopped while it waits, it gives up its code. If its link dies before it's joined, it says so within 90 seconds, and exits with 1. Behind a tunnel that goes on answering TCP keepalives, an opener only finds that out a minute after its code has expired.
- It learns that its input has arrived by asking for the counts. **If they're `busy` for ten seconds, it gives up,** even if it's resumable, and bytes that are still on their way may be lost.
- A resumable one notices a dead link within 90 seconds, and tries to resume at least every five seconds for five minutes. But **a silent link can go unnoticed while its output is paused** and a tunnel holds more for it than the relay keeps, since to resume then would lose the transfer. That lasts until the output is read.
- A resumable one keeps up to 64 MiB of its input in memory. However long its output pauses, it holds about 2 MiB of the other side's bytes at most.
- If a resumable one fails or is stopped, it spends up to two seconds telling the relay. After SIGKILL it can't, so its partner waits out the five minutes.
