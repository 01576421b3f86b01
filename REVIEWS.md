# Reviews

## 2027-01-07, of e87a526
Everything here was seen in the built program. North calls south.

### Bugs, worst first
**1. Over a slow tunnel, every exchange after a restart fails.**
- Input: both offices show the same 25,000 messages. South restarts, and takes one more. North sends
  `SYNC` through a relay that carries 32 KB/s (256 kbit/s) and holds up to 2 MiB in transit. The
  relay was a script, standing in for a tunnel that buffers, such as ssh. It loses nothing.
- Right answer: `OK 0`, and north shows the new message. README.md recommends a tunnel, and data is
  moving all the time, so neither office has gone silent.
- What it did: `ERR peer` after 148 s, three times out of three, and north never got the message.
  North logs "the peer closed the session", and south logs nothing. The same exchange succeeds at
  that speed without the relay's buffer, and at 125 KB/s with it.

**2. Deleting a message whose bytes are damaged panics, and stops all later exchanges.**
- Input: south takes 120 messages of 1 MiB as inbox 1 to 120, and the offices exchange. Stop south,
  flip one bit of the fourth message in its store/*.table file, and start it. Send it
  `DELETE inbox 4`, or delete that by id.
- Right answer: `OK`, or else `ERR down`, which NOTES.md promises for a damaged message and `FETCH`
  gives.
- What it did: it logs `Panic … damaged_row` and resets the connection with no reply, and the message
  stays. A `DELIVER` that's sent just ahead of it on that connection is saved, but loses its reply.
- If an editor deletes north's good copy instead, every `SYNC` from then on gets `ERR peer`, and new
  mail passes in neither direction. Those exchanges don't have to carry the damaged bytes, and the
  one before the deletion succeeded. North logs only "the peer closed the session".

### For the owner to decide
Each of these follows a written rule or a named gap, but could hurt someone.
1. **A log that's cut short is accepted if the server wasn't stopped cleanly.** After 200 deliveries
   and a kill, I cut the state file in half. The office started with 89 messages, logged only that it
   had dropped 2,185 bytes, and gave inbox 90 to different mail. After a clean stop it refuses to
   start. README.md doesn't say how to take a backup. Should it?
2. **The 1 GB that README.md asks for is marginal for its own restore steps.** With 249,900 messages
   at south and north replaced, `SYNC` got `ERR peer` four times before it succeeded, and once in
   another run. South logged that it was out of memory. Should README.md ask for 2 GB?
3. **A move that's made after a restore can lose to older ones.** South moved a pitch to `maybe` and
   then `no`, and exchanged. It was restored to before those moves, and an editor moved the pitch to
   `accepted`. The next exchange put it back in `no`, since more moves win.
4. **A restore without `--numbers-from` reuses a number:** inbox 3 was "eels", and then "bats".
5. **Delivering a damaged message again gets `OK`, but doesn't mend it,** so the sender may drop the
   only good copy. If the other office lacks it, none of this office's mail gets there. One flipped
   bit made three messages of 2 KB unreadable.
6. **A deleted message's text is still in the data files** after a clean stop, and so in a backup
   that's taken then. The store's manual gives it a day to erase them.
7. **A large reply doesn't wait its turn if the program has closed its sending side.** With 1 GB, 34
   of 40 such fetches of 25 MiB got `ERR busy` at once. That's how the server library holds off callers.
8. **A silent answerer holds a `SYNC` for 300 s,** as README.md says.
9. **The open question in NOTES.md** goes as it says: a folder that mail passed through at one office
   is removed at both. No mail is lost.

### Tried, with nothing found
- 1,229 random histories of 60 steps at two servers, with calls both ways at once, changes during a
  call, cut lines, kills, restores and replacements. I checked numbers, agreement, second exchanges,
  `RENUMBER` steps, a copy kept by `CHANGES`, and, up to the first restore, lost mail.
- Malformed and overlong lines, CR LF, wrong tokens and proofs, 25 odd folder names, bodies that look
  like the protocol, and sizes of 0, around 512 KiB and around 25 MiB.
- With 1 GB: 40 programs that deliver or slowly fetch 25 MiB at once, 200 `SYNC`s at once, and 120,000
  messages delivered, exchanged and deleted. Deleting 2 GB of mail freed the disk within a minute.
- 25 MiB in each direction at 125 KB/s, and an office that calls itself.
- Each file of a 120 MiB store halved or removed, a data folder behind a link, one replaced while in
  use, and two servers on one folder. Each was refused, or lost nothing.

I didn't try a full disk or a real power failure.

## 2027-01-07, of 4ec31f2
The code is the same as above, so those two bugs are still open. This review looked where that one
didn't: full and failing disks, upgrades, backups, and mail programs during a large exchange.
Everything was seen in the built program. North calls south, and "1 GB" is `STET_MEMORY=1024M`.

### Bugs
**3. An exchange that doesn't fit in memory resets mail programs' connections.** It loses no mail.
- Input: each office has 1 GB, and 240,000 short messages that the other lacks, in the same 24
  folders of 10,000. A mail program sends south `LIST f0`, which is one of them, five times a second,
  and reconnects if it's cut off. Start north with `--peer`.
- Right answer: the exchange fails, and each `LIST` gets its 1,000 lines, even if it has to wait.
  NOTES.md says: "When memory is short, a large reply waits its turn. An exchange that doesn't fit
  fails, and mail programs carry on."
- What it did: the exchange failed, but `LIST` also had its connection reset with no reply, 6 times
  running in one trial and 21 times in another. South logged `task stopped: Memory` for tasks that
  were using under 200 KB. `FOLDERS`, `FETCH`, `CHANGES` and `DELIVER` weren't cut off.
- It depends on timing. It happened in both trials on fresh data, and not in two more that restarted
  the servers on data where the exchange had already failed.

**4. A waiting `CHANGES` can get `ERR busy` after a half-close, so the gate fails at random.** The
gate found this one, in `check_waiting_crowd` of test/changes.py. It loses no mail.
- Input: with `STET_MEMORY=64M`, 300 mail programs send `CHANGES 0 240`, and the first closes its
  sending side and goes on reading. The peer then brings 1,000 messages, in a folder whose name has
  255 bytes.
- Right answer: all 300 get the 1,000 changes, as that test expects. NOTES.md says that "a large
  reply waits its turn", and that "closing the sending side doesn't end the wait".
- What it did: the first program, and no other, got `ERR busy`. With four servers running at once,
  that happened in 19 of 100 runs, and on another occasion in 2 of 100. With no sending side closed,
  it happened in none of 120.
- This is question 7 above, met in `CHANGES`. If the owner accepts that behavior, then NOTES.md and
  the test promise too much. Until one side changes, any commit can fail the gate here.

### For the owner to decide
10. **Deleting mail may not free a full disk that's shared with another program.** South filled a
    disk of 1,500 MB with 1,360 messages of 1 MB, and then something else took the last 186 MB. Every
    `DELETE` got `OK`, but with no messages left the folder still took 1,315 MB, and a delivery of
    1 KB got `ERR down`. That lasted through 4 minutes and a restart. Freeing 5 MB by hand didn't
    help, and 30 MB did. Should README.md ask for a disk of its own, or say to free some room?
11. **One damaged message later stops every delivery and deletion.** With one bit flipped in a
    store/*.table file, south took 6,930 more messages of 1 MiB. Then `DELIVER` and `DELETE` of
    other mail got `ERR down`, even after a restart. Its log had warned that merges were failing.
    README.md says to restore a damaged office, but NOTES.md reads as if only that message and its
    exchanges suffer.
12. **An office can outgrow 1 GB unnoticed, and find out at its next restart.** With 249,900 messages
    and 900,000 deleted ones at both offices, every `SYNC` after a restart got `ERR peer`, and new
    mail didn't pass. With 500,000 deleted it worked. README.md says to add memory as they grow, but
    its figure of a million in 1 GB is for an empty mailbox.
13. **A copy of a running office's folder may not open.** Of 25 made by `cp -a` during deliveries, 3
    were refused for a missing file. The others had the right bytes for all that they showed. This
    adds to question 1, on how to take a backup.

### Tried, with nothing found
- A disk that the office fills by itself, with messages of 20 KB to 26 MB, retries and restarts.
  Deletions from a mail program or the peer worked, and it took mail again within a minute.
- I/O errors in writes and syncs during deliveries and exchanges. No accepted mail or mark was lost.
- Upgrades from b60488d, 4f20e85 and 4be2fae, the last two with 249,000 messages in 1 GB, and kills
  during that first start. Numbers, flags, folders, bytes and `CHANGES 0` were right.
- A backup copied over the newer data, and an office replaced by a copy of the other.
- With 1 GB: a million deleted messages and 25 MiB at 400 KB/s in each direction, both offices
  calling at once near the quota, and mail programs during a merge of 100,000 collisions.
- A minute of steady mail at both offices while they call each other over a link with delay, fetches
  that race with deletions, and SIGTERM at each side during an exchange of 480,000 messages.
- Empty and malformed tokens in the settings, `DATA_THERE` with an empty folder, calls 1 ms apart,
  200 abandoned waits, and strangers who fill every connection and stall in the handshake.

The full disk was simulated, by a tracer that made the server's writes fail at a set size. I didn't
try a real one, or a real power failure.
