# Reviews

## 2027-01-07, of a41dbcf
I tried the package through callers that aren't committed. 424,000 random runs mixed puts, deletes,
drops, failures, unplugging and damage, on 1 to 12 data columns of 1 to 13,000 bytes. Each read
every message before and after every plugging in, and ended with README.md's steps after a failure
and a comparison of every byte with a store that never lost a drive. No read of a whole message was
wrong, no plugging in cost a message, and with no failure or damage every drive came back. I also
tried the gaps that README.md and NOTES.md name, and timed all 257 drives of the widest layout
going out and back (1.3 s under 250,000 messages), and very large messages.

"The small store" is the ticket's: 3 data columns of 10 bytes, given "0123456789", "abcd", "efghij"
and "WXYZ".

### Bugs
**1. One delete during an outage, and then one failed drive, loses 30% of the mail.** Nothing is
damaged in any of these.

- In a default store, put 100,000 messages averaging 3 KB. Unplug drives 0 and 1, delete one message
  that's on drive 5 in stripe 2, and fail drive 2. Follow README.md's steps after a failure.
  - Right: nothing is lost, as when the same delete comes just after the failure. At the very most,
    the 4 messages on drive 2 that shared offsets with the deleted one. Only one drive has died,
    and the other two missed one change of 6,191 bytes.
  - Seen: neither drive can be plugged in, and `drop_lost` gives up **29,881** messages. With ten
    random deletes and three random drives, neither could be plugged in in 8 tries of 10.
- In the small store, unplug 3 and 4, delete message 4, and fail 0. Both drives are refused with
  `TooManyMissing`, and message 1 is dropped. With the failure before the delete, none is.
- In the small store, delete message 3, unplug 3, put "!?", and fail 0 and 1.
  - Right: drive 3 is plugged in, and every message reads back. The ticket refuses only what "can't
    be done". The drive missed just offsets 4 and 5, and the store still serves all that's there:
    `get_range(1, 4, 6)` is "45", and message 5 is "!?".
  - Seen: it's refused with `TooManyMissing`, and messages 1 and 2 are dropped.
- In the small store, unplug 3, put "!?", delete that, and fail 0 and 1. Drive 3 holds exactly the
  bytes that it should. It's refused all the same, and messages 1, 2 and 3 are dropped.

NOTES.md describes these refusals. But its first open question is about a change that can't be
worked out, and here the change was known, or could be worked out, or came to nothing.

**2. Once drives have been plugged back in, correcting a very large message takes minutes.** This
needs columns far taller than the default. With 3 data columns of 512 MiB, put one message that
fills column 0, and fill the other two with messages of 330 bytes. Unplug drives 1 and 0, and plug
in 0 and 1. Damage one byte in each 4 KiB of the large message, and get it.

- Right: 1.4 s, as in the same store without the unplugging. No byte on any drive differs.
- Seen: 434 s, on a busy machine. At 256 MiB it took 54 s against 0.6, at 64 MiB 4.6 s against 0.08,
  and at 32 MiB 0.8 s against 0.04.

### For the owner to decide
Each of these is allowed by README.md or NOTES.md, and could hurt a user. All but the first are in
the small store.

1. **A few new messages can cost thousands of old ones** (NOTES.md's first open question). In bug
   1's store, put 1,000 messages of 3,000 bytes in place of the delete. The steps after a failure
   drop 29,968 messages, and only 87 of those were put during the outage.
2. **`drop_lost` destroys a message that's intact on a drive that's there.** Unplug 0 and 4, damage
   column 3 at offset 0, and get message 1, which is refused. Plug both in. Message 1 would now read
   back, but it's still listed, and `drop_lost` gives it up. A scrub first avoids that.
3. **A drop during an outage can ruin a message that it didn't list.** Unplug 0, and damage column 1
   at offset 0 and column 2 at offset 1, with mask 1. Get message 2, which is refused, and is then
   the only one listed. Drop it, and plug in 0. Message 4 is now beyond repair for good, with every
   drive there. Plugging in and scrubbing before the drop loses nothing.
4. **A part read returns wrong bytes with no warning** (README.md's exception), even when the right
   ones are on a drive that's only unplugged. Damage column 3 at offset 5 with mask 1, and unplug 0,
   1 and 2. `get_range(1, 4, 10)` succeeds, and its second byte is wrong.
5. **A scrub can lose a message that could be read, if it's past the limit.** Damage columns 0, 1, 2
   and 4 at offset 0, with mask 1. Messages 2 and 4 each read back, but a scrub in place of the get
   leaves both beyond repair. About 1 in 6,000 of my small runs with damage lost a message like this
   in the steps after a failure, nearly always with masks of 1 to 3, which tend to cancel out.
6. **Unplugging a healthy drive and plugging it straight back can stop a read, past the limit.**
   Delete message 2, damage column 2 at offset 1 with mask 1, fail 0 and 1, and unplug and plug in
   2. Message 1 reads back. If drive 3 is unplugged and plugged in before that get, it's refused as
   beyond repair, though no byte has changed. Here a scrub recovers it.
7. **A failure gives the wrong advice.** With drive 1 unplugged, `consolidate` fails with "drive 1
   has to be rebuilt first". Plugging it in would do, and keeps its bytes.

NOTES.md's second open question, on deleted messages that are kept in memory, also still stands.

## 2027-01-07, a second review, of 4efb794
The code is as it was for the review above, so its findings stand. I looked at consolidation, puts,
part reads and scrubs, above all beside damage, through callers that aren't committed.

180,000 random runs mixed those with deletes, drops, failures, rebuilds and unplugging, on 1 to 5
data columns of up to 14,000 bytes, and a few hundred on 251 to 255. They read every message before
and after each call, and worked out P and Q independently. No safe message was lost, no read was
wrong outside README.md's exception, consolidation never added to the waste, and the steps after a
failure left no bad byte. I also timed a store's whole life in six layouts, with up to 4 million
messages, and ran slow/importing.sh, which passed.

"The small layout" has 3 data columns of 10 bytes, and "the small store" is as above. Masks are 1
unless it says otherwise.

### Bugs
**1. Consolidation moves healthy messages to where one failed drive loses them, even straight after
a scrub.** It happens while the open stripe has a message that's listed as beyond repair.

- In the small layout, put "keep", "aaaaaa", "bbbbbbbbbb", "cccccccccc" and "0123456789", and delete
  messages 2, 3 and 4. In stripe 1, damage column 0 at offset 0, P at 1 and Q at 2. Scrub, which
  lists message 5. Message 1 is alone in stripe 0, which has no damage, and it reads back with any
  two drives missing. Consolidate, scrub again, and fail drive 2.
  - Right: message 1 reads "keep". SPEC.md and rule 6 say that consolidation "never leaves a live
    message unprotected".
  - Seen: `consolidate` succeeds, and the second scrub still lists only message 5. After the one
    failure, message 1 is beyond repair, and `drop_lost` gives it up.
- In a default store, put 100,000 messages averaging 3 KB, and delete about 70%. Put messages of
  200,000 bytes until one opens a stripe. Damage the first 4 KiB of it, of P and of Q, with random
  masks. Scrub, consolidate and scrub. Now 7 of the 10 drives would each lose 1 to 3 other messages
  by failing alone. None would without the consolidation, or with a `drop_lost` before it.

NOTES.md says that a move doesn't check the parity that it adds to, and README.md's remedy is to
scrub first. Here that was done, and the store had already found the damage.

**2. A scrub takes minutes if the damage is at the same end of each message.** In a default store,
put 100,000 messages of 165 to 495 bytes, which is 33 MB in 16 stripes. Damage the first byte of
each, with random masks, and scrub.

- Right: under a second. Getting each message, highest offset first, and then scrubbing, recovers
  just as many (83,127) in 0.3 s. README.md gives 10 times a healthy scrub's time for 1,000 bad
  bytes in each stripe, which would be 0.2 s. This has about 6,300.
- Seen: **160 s**, on a busy machine. With messages of 1,500 to 4,500 bytes it took 71 s against
  1.5, and one stripe of 20,000 messages averaging 100 bytes took 45 s against 0.1. The last byte is
  as slow as the first. A random byte of each message isn't slow, and nor is damage to just three
  drives.

**3. A scrub takes a message off the list of lost ones without recovering it.** In the small store,
damage offsets 4 to 9 of column 1 and of P, and of Q with mask 3. Get message 3, which is refused
and listed. Unplug drives 1, 3 and 4, scrub, and plug in 4, 3 and 1.

- Right: `lost_messages()` is [3]. README.md says that it's "listed as lost until it's dropped, or
  until a whole get or a scrub recovers it", and the scrub corrected nothing.
- Seen: the list is empty, though a get of message 3 still fails with `BeyondRepair`.

### For the owner to decide
The limit and NOTES.md allow each of these.

1. **Scattered bad bytes lose mail that the parity could correct.** The limit counts the bad columns
   in a message's whole range, and not at each offset. In the small store, with every drive there,
   damage column 0 at offset 0, column 1 at 1 and column 2 at 2. A scrub corrects nothing, and lists
   messages 1, 2 and 4. Under 100,000 messages averaging 3 KB, 10,000 bad bytes at random across all
   ten drives lost 638 messages, though no offset had more than two bad columns. With one drive
   failed they lost 4,017, and 1,000 bad bytes lost 50.
2. **A put can succeed with a message that can never be read.** In the small layout, put
   "0123456789", and damage column 0 at offset 0, P at 1 and Q at 2. Scrub, which lists it, and fail
   drive 1. `put("keep")` returns an id whose first get fails with `BeyondRepair`, and a scrub
   doesn't help. With two drives missing, one bad byte is enough: in the small store, fail 2 and 4,
   damage P at offset 5, and put "new".
3. **A put can cost an old message that could be read, if it's past the limit.** In the small
   layout, put "0123456789", fail drive 1, and damage column 0 at offset 3 and Q at 6. Message 1
   would read back. Put "hi", which takes offsets 0 and 1 of column 1, and message 1 is beyond
   repair, even after a scrub.
