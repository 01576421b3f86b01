# Reviews

## 2027-01-07, of e87a526
Everything here was seen in the built program. North calls south.

### Bugs, worst first
**1. Over a slow tunnel, every exchange after a restart fails.**
- Input: both offices show the same 25,000 messages. South restarts, and takes one more. North sends
  `SYNC` through a relay that carries 32 KB/s (256 kbit/s) and holds up to 2 MiB in transit. The
  relay was a script, standing in for a tunnel that buffers, such as ssh. It loses nothing.
- Right answer: `OK 0`, and north shows the new message. README.md recommends a tunnel, and data is
  moving all the time, so neither office has gone silent.
- What it did: `ERR peer` after 148 s, three times out of three, and north never got the message.
  North logs "the peer closed the session", and south logs nothing. The same exchange succeeds at
  that speed without the relay's buffer, and at 125 KB/s with it.

**2. Deleting a message whose bytes are damaged panics, and stops all later exchanges.**
- Input: south takes 120 messages of 1 MiB as inbox 1 to 120, and the offices exchange. Stop south,
  flip one bit of the fourth message in its store/*.table file, and start it. Send it
  `DELETE inbox 4`, or delete that by id.
- Right answer: `OK`, or else `ERR down`, which NOTES.md promises for a damaged message and `FETCH`
  gives.
- What it did: it logs `Panic … damaged_row` and resets the connection with no reply, and the message
  stays. A `DELIVER` that's sent just ahead of it on that connection is saved, but loses its reply.
- If an editor deletes north's good copy instead, every `SYNC` from then on gets `ERR peer`, and new
  mail passes in neither direction. Those exchanges don't have to carry the damaged bytes, and the
  one before the deletion succeeded. North logs only "the peer closed the session".

### For the owner to decide
Each of these follows a written rule or a named gap, but could hurt someone.
1. **A log that's cut short is accepted if the server wasn't stopped cleanly.** After 200 deliveries
   and a kill, I cut the state file in half. The office started with 89 messages, logged only that it
   had dropped 2,185 bytes, and gave inbox 90 to different mail. After a clean stop it refuses to
   start. README.md doesn't say how to take a backup. Should it?
2. **The 1 GB that README.md asks for is marginal for its own restore steps.** With 249,900 messages
   at south and north replaced, `SYNC` got `ERR peer` four times before it succeeded, and once in
   another run. South logged that it was out of memory. Should README.md ask for 2 GB?
3. **A move that's made after a restore can lose to older ones.** South moved a pitch to `maybe` and
   then `no`, and exchanged. It was restored to before those moves, and an editor moved the pitch to
   `accepted`. The next exchange put it back in `no`, since more moves win.
4. **A restore without `--numbers-from` reuses a number:** inbox 3 was "eels", and then "bats".
5. **Delivering a damaged message again gets `OK`, but doesn't mend it,** so the sender may drop the
   only good copy. If the other office lacks it, none of this office's mail gets there. One flipped
   bit made three messages of 2 KB unreadable.
6. **A deleted message's text is still in the data files** after a clean stop, and so in a backup
   that's taken then. The store's manual gives it a day to erase them.
7. **A large reply doesn't wait its turn if the program has closed its sending side.** With 1 GB, 34
   of 40 such fetches of 25 MiB got `ERR busy` at once. That's how the server library holds off callers.
8. **A silent answerer holds a `SYNC` for 300 s,** as README.md says.
9. **The open question in NOTES.md** goes as it says: a folder that mail passed through at one office
   is removed at both. No mail is lost.

### Tried, with nothing found
- 1,229 random histories of 60 steps at two servers, with calls both ways at once, changes during a
  call, cut lines, kills, restores and replacements. I checked numbers, agreement, second exchanges,
  `RENUMBER` steps, a copy kept by `CHANGES`, and, up to the first restore, lost mail.
- Malformed and overlong lines, CR LF, wrong tokens and proofs, 25 odd folder names, bodies that look
  like the protocol, and sizes of 0, around 512 KiB and around 25 MiB.
- With 1 GB: 40 programs that deliver or slowly fetch 25 MiB at once, 200 `SYNC`s at once, and 120,000
  messages delivered, exchanged and deleted. Deleting 2 GB of mail freed the disk within a minute.
- 25 MiB in each direction at 125 KB/s, and an office that calls itself.
- Each file of a 120 MiB store halved or removed, a data folder behind a link, one replaced while in
  use, and two servers on one folder. Each was refused, or lost nothing.

I didn't try a full disk or a real power failure.
