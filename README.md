# Shared mailbox replica

This server lets two offices of a newsroom share one mailbox. Each office runs it and keeps its own
copy, so mail programs can go on delivering, reading and filing mail while the offices can't reach
each other. When one office calls the other, they merge their deliveries, moves, flags and
deletions. That's called an *exchange*.

A mail program remembers each message by its number in a folder. If both offices have given one
number to different mail, the exchange gives both messages fresh numbers, so a number never comes
to mean a different message.

## Trying it
Run `stet build`, which writes the server to tmp/main. Then run this in bash. It starts two offices
on one machine, delivers a different message to each, and has north call south.

```sh
export MAIL_TOKENS=desk:a-token-for-the-desk PEER_TOKEN=a-token-for-the-offices
demo=$(mktemp -d)
DATA=$demo/north tmp/main --listen 127.0.0.1:7001 --peer 127.0.0.1:7002 --pause 1h &>$demo/north.log &
north=$!
DATA=$demo/south tmp/main --listen 127.0.0.1:7002 &>$demo/south.log &
south=$!
sleep 2

ask() { (exec 3<>/dev/tcp/127.0.0.1/$1; printf "LOGIN a-token-for-the-desk\n$2" >&3; timeout 1 cat <&3); }
ask 7001 'DELIVER inbox 4\nowls'
ask 7002 'DELIVER inbox 4\neels'
ask 7001 'SYNC\n'
ask 7002 'LIST inbox\n'
kill $north $south
```

It prints these replies, in which each bare `OK` answers a `LOGIN`:

```text
OK
OK inbox 1 beda14763de0969a064921bfd97d425e109d47e21dd6085bd86f2e89f91cfae6
OK
OK inbox 1 0ee9e8b9278d3634e97314e5dded0c2bf1c328fc472077795b55431f0cf2fedf
OK
OK 2
RENUMBER answerer 0ee9e8b9278d3634e97314e5dded0c2bf1c328fc472077795b55431f0cf2fedf inbox 1 2
RENUMBER caller beda14763de0969a064921bfd97d425e109d47e21dd6085bd86f2e89f91cfae6 inbox 1 3
OK
OK 2
2 0ee9e8b9278d3634e97314e5dded0c2bf1c328fc472077795b55431f0cf2fedf
3 beda14763de0969a064921bfd97d425e109d47e21dd6085bd86f2e89f91cfae6
```

The long words are the messages' ids. Each office gave its message number 1, so `SYNC` renumbered
both. Now "eels" is 2 and "owls" is 3 at both offices, and 1 is never used again.

The compiler proves that no change at an office gives a number a new meaning, or drops a message that
nobody deleted. It also proves that nobody reaches the mail until their token is accepted. It's only
tested that the two offices agree after an exchange, that a second exchange alters nothing, and that
mail survives a crash. [How sure we are](#how-sure-we-are) has the full lists, and their limits.

## Running an office
The server takes these settings:
- `--listen` is the address where mail programs and the other office connect.
- `MAIL_TOKENS` has a `name:token` pair for each mail program, with commas between them.
- `PEER_TOKEN` is the same at both offices. Make real tokens from 16 random bytes.
- `DATA` is the folder that holds the mail, and is ./data by default. After the first start, set
  `DATA_THERE=1`, so that a missing folder stops the server, which would otherwise number from 1 again.
- `--peer` is the other office. It's called at startup, and again after each `--pause` (30s).
  One office or both may have it. There can't be a third office.
- `--numbers-from` is for an office that has been restored or replaced, as described below.

Upgrade both offices together, and back up first, since an earlier release won't open a data folder
that this one has started on. The first start after an upgrade needs a little free disk.

### The line between the offices
The offices show each other that they hold `PEER_TOKEN`, and never send it. That doesn't stop someone
who listens in, or who relays between the two real offices, since nothing is encrypted or signed
after that. So connect the offices over a private network or a tunnel. Whoever answers at `--peer`
can also test guesses at the token in private, which is why it has to be random.

**The slowest line that works carries 200 bytes a second each way,** however much it holds in transit.
A slow line only makes an exchange take longer: at 32 KB/s, the first one after a restart takes under
three minutes for 25,000 messages. But the handshake, which is two round trips, has to get through
in 20 seconds, so a call fails if other traffic has already filled the line.

### Memory
Give each server at least 1 GB of memory. **A mailbox near the quota needs 2 GB.** With 250,000
messages and 900,000 deleted, no exchange after a restart fits in 1 GB, and you won't find out until
that restart. It fits in 2 GB, but filling an empty replacement from such a mailbox takes 3 GB. With
512 MB, a crowd that delivers the largest messages at once may have connections reset. The limit is
`STET_MEMORY`, or else the container's or the machine's.

**An exchange may fill the memory up to 74% of the limit less 32 MB,** which is 726 MB of 1 GB,
counting all else that the office holds. (Under 192 MB, it's 57%. It can always have 1% for itself.)
One that would need more fails, and the log says so. It's refused early if less than 200 bytes are
left for each line that has come, or 400 for each that's to be offered. Mail programs are still
answered, though they may have to wait for the merge to end. In one known case a connection can still
be reset: a request that carries megabytes was already under way, and it and the exchange together
fill three quarters of the memory. Any request that's under way just then may be cut off. That has
been seen with fetches of 25 MiB in 256 MB.

### A full disk
On a full disk, a delivery gets `ERR down`. Mail can still be read, and `CHANGES` and `DELETE` work.
**If the disk is shared with another program, deleting mail may free nothing until you make some room
by hand.** In one trial, every `DELETE` got `OK`, but deliveries still failed, even after a restart.
Freeing 5 MB by hand didn't help, and 30 MB did.

## Backing up
**Never copy a running office's folder.** The copy may not open, or may open with its log cut short
and reuse numbers. Back up one office at a time, so that the other can serve meanwhile:
1. Stop its server with SIGTERM, and wait for it to exit. If the exit code isn't 0, start it and
   stop it again.
2. Copy its whole `DATA` folder to a new one, and check the copy. Here that's data/south:

       cp -a data/south backup && diff -r data/south backup && sync -f backup

3. Start the server again on its own folder, as usual. That isn't a restore.
4. Move the backup to another machine. It has all of the mail, so keep it as private.

A backup that's taken this way refuses to open if its log has been cut short. Keep a few, since
damage can go unnoticed until it's read, and a copy has it too. The server doesn't know of these
backups, so set `BACKUP_SENT=none` to quiet its warning that there are none.

**Any start from a copy is a restore, and needs `--numbers-from`,** however fresh the copy is.

## Damage
Damage to a message's bytes is found when they're next read, and not at startup. The log then has
lines like these:

    the store failed: saved rows can't be read because they're damaged
    store: a flush or a merge failed: "9017407999.table is damaged at byte 4195985"
    store: 9017407999.table is damaged, so reads of some of its rows fail with a 500. …

That message, and any that's filed beside it, can't be fetched, deleted or delivered again, and each
of those gets `ERR down`. An exchange fails if it has to carry or delete one, as it does once the
other office has deleted its good copy. The caller logs `Refused { reason: "down" }` if the damage is
at the answerer, and `the exchange failed: saved rows can't be read…` if it's its own.

**Restore promptly. One damaged message in time stops all deliveries and deletions, even after a
restart,** since the store can no longer merge its files. The log then says `it can't be saved now`,
and the server hangs up after each `ERR down`, as on a failing disk. Try a `SYNC` first, and fetch
any mail that only this office has, so that you can deliver it again. Then follow the steps below,
and not the log's advice to copy one file.

## Restoring or replacing an office
An office with damaged files has to be restored from a backup, or replaced by an empty one. It has
then forgotten numbers that it gave out, and can't know which, so you have to tell it:
1. Stop its old server. The other office can keep running.
2. Move its `DATA` folder away, and copy the backup there, as in `cp -a backup data/south`. To replace
   the office, leave the folder empty, and leave out `DATA_THERE`.
3. Start it with `--numbers-from N`. It serves mail programs at once, even while the offices are
   apart, and the next exchange brings back whatever the other office has.
4. **Exchange before anyone moves or flags mail there.** The office has forgotten its changes since
   the backup, but the other office hasn't, and those can win over new ones.

The office then treats every number below N as used, in every folder, including those that don't
exist yet. Mail that it already shows keeps its number, unless an exchange renumbers it by the usual
rules. Anything else that appears there takes N or more, so mail that only the other office has is
renumbered there too. N is saved, so later starts needn't give it, and a lower one changes nothing.
From their next exchange on, the other office also skips the numbers below N.

**N has to be above every number that the office has ever shown,** in any folder, and can be from 1
to 10^12. Find the highest next number that `FOLDERS` gives at the other office, or the last N that
you used if that's higher. Add far more than the deliveries, moves and renumberings that the offices
could have made since they last exchanged. Unused numbers cost nothing, so add a hundred million.

**Each restore needs a higher N than any before it,** at either office and even from the same
backup. With too low an N, or none, a number that a mail program has seen can be given to different
mail.

## The protocol for mail programs
Each request is a line of words, over TCP. It may end with LF or CR LF, and a reply's lines end with
LF. A reply to a write comes once it's on disk.

| Request | Reply |
|-|-|
| `LOGIN token`, first | `OK` |
| `DELIVER folder size`, and that many bytes | `OK folder number id` |
| `FOLDERS` | `OK n`, and n lines of `folder count next-number` |
| `LIST folder [first-number]` | `OK n`, and n lines of `number id flags…`, 1,000 at most |
| `FETCH folder number` | `OK size`, and that many bytes |
| `MOVE folder number to-folder` | `OK to-folder number` |
| `FLAG folder number flag`, or `UNFLAG` | `OK`. A flag is `seen`, `answered`, `flagged` or `draft` |
| `DELETE folder number` | `OK` |
| `REMOVE folder` | `OK`, if this office shows the folder and it has no messages |
| `CHANGES mark [seconds]` | `OK n new-mark`, and n lines of `MESSAGE id folder number flags…` or `DELETED id`, 1,000 at most |
| `SYNC` | Calls the peer now. `OK n`, and n `RENUMBER` steps: those that the peer took, then those that this office took |

A message's `id` is the SHA-256 of its bytes. No newline follows a message's bytes.

`FETCH`, `MOVE`, `FLAG`, `UNFLAG` and `DELETE` also take an id in place of `folder number`, and that
still works after the message has been moved or renumbered. A deleted message gets `ERR deleted`,
except that `DELETE` gets `OK`. An id that this office doesn't show yet gets `ERR missing`.

A refusal is `ERR` and one of these words:

| Word | What it means | Does the server hang up? |
|-|-|-|
| `denied` | The first line wasn't a `LOGIN` with a mail program's token. | Yes. |
| `bad` | The line isn't a request as it's written above, or an argument is malformed or out of range. A line may have 1,024 bytes, a message 25 MiB, and a folder's name is one word of up to 255 bytes. | Yes. |
| `missing` | This office shows no such number or folder, or doesn't show that id yet. | No. |
| `deleted` | That message has been deleted, and can't be delivered again. | No. |
| `occupied` | The folder has a message, so it can't be removed. | No. |
| `full` | New mail is refused while the office has its quota of 250,000 undeleted messages, and another folder while it shows 10,000. A request is also refused if a number or a counter would pass 10^15. | No. |
| `stale` | This office can't use that mark, so start again from `CHANGES 0`. | No. |
| `alone` | This office has no `--peer` for `SYNC` to call. | No. |
| `peer` | The call to the other office failed, and the log says why. | No. |
| `busy` | Try again later. The server has no room for the connection, memory didn't come free in time, too many wrong tokens have come from your address, or a `SYNC` didn't get its turn. | Yes, except after `SYNC`. |
| `down` | The disk failed, or it or memory is full, and a write may or may not have been saved. It's also the reply to fetching, deleting or delivering a message whose bytes are damaged. | Yes, except for a damaged message while other writes still work. |

Any request is safe to send again, but a `MOVE` or `DELETE` by number then gets `ERR missing` if the
first took effect, since the message has left that number. By id it gets `OK` again. A repeated
`REMOVE` gets `ERR missing` too.

An office makes one call at a time. A call waits up to five minutes for an answerer that has gone
silent, as one does if it loses power, and the next `SYNC` waits behind it. A `SYNC` whose turn
hasn't come in five minutes gets `ERR busy`, as it may behind a long call on a slow line.

## Removing a folder
A folder that becomes empty stays until someone sends `REMOVE folder`. Then `FOLDERS` no longer lists
it, and it doesn't count toward the limit of 10,000. A folder that has a message gets `ERR occupied`,
and one that this office doesn't show gets `ERR missing`.

- It works while the offices are apart, and both may remove the same folder. The next exchange
  removes it at the other office too, unless that leaves mail in it, such as a delivery that the
  remover hadn't seen. Then both offices show the folder and its mail.
- A later delivery or move makes the folder again, if the limit allows. Its numbers go on from where
  they were, and don't start again at 1.
- A removal adds no line to `CHANGES`, and marks go on working.

## Keeping a copy of the mailbox
A mail program keeps its messages by id, along with one mark, which starts as `0`:
1. Send `CHANGES mark 240`.
2. For each `MESSAGE`, add that id, or replace its folder, number and flags. For each `DELETED`,
   remove that id, if you have it.
3. Save the new mark with those changes, or after them, and go back to step 1. After a reply of fewer
   than 1,000 lines, your copy is exactly what the office showed.
4. On `ERR stale`, empty the copy and start again from `0`. The connection stays open.

Here `>` is the mail program, and ids and marks are shortened.

    > CHANGES 0
    < OK 1 5c1e…a1
    < MESSAGE 0ee9… inbox 1 seen
    > CHANGES 5c1e…a1 240            (This waits, until an exchange brings a collision.)
    < OK 2 5c1e…7f
    < MESSAGE 0ee9… inbox 2 seen
    < MESSAGE beda… inbox 3
    > FLAG 0ee9… answered
    < OK

- A message is listed if it has arrived, moved, been renumbered, had a flag changed or been deleted
  at this office since the mark. One that changed back, or came and went, may be too. Each is listed
  once, as it is now, and the oldest change comes first.
- `0` gives the whole mailbox, and leaves out mail that was already deleted.
- With seconds, from 1 to 240, a reply that would have no lines waits until it has one or the time
  is up. Use a second connection for your other requests meanwhile.
- A mark is one word of up to 200 bytes. It works any number of times, with any mail token, and after
  restarts and crashes. It's stale at the other office, and after a restore that lost changes which
  it covers, with or without `--numbers-from`. Marks from before the backup still work.

## The protocol between offices
A connection carries one exchange. Here `>` is the caller, and the long words are shortened.

    > EXCHANGE south 5c1e…
    < CHALLENGE north 9d04…
    > PROOF 71aa…
    < PROOF e3b8…
    > BATCH south 0 2
    > FOLDER inbox 2
    > MESSAGE beda… inbox 1 0 1 0 0 0
    > END
    < WANT beda…
    < END
    > BODY 4
    > owls
    < RENUMBER answerer 0ee9… inbox 1 2
    < RENUMBER caller beda… inbox 1 3
    < END
    < BATCH north 0 4 south 2
    < FOLDER inbox 4
    < MESSAGE 0ee9… inbox 2 0 0 0 0 0
    < MESSAGE beda… inbox 3 0 1 0 0 0
    < END
    > WANT 0ee9…
    > END
    < BODY 4
    < eels

- `EXCHANGE run nonce` and `CHALLENGE run nonce` introduce the offices. `run` is a name that a server
  picks at random when it starts, and `nonce` is one that it picks for this connection.
- `PROOF` has the HMAC-SHA-256, keyed by the token and in hex, of
  `mailbox side caller-run caller-nonce answerer-run answerer-nonce`, where `side` is `caller` or
  `answerer`. It's refused if the two runs are the same, as they are when a call is passed back to
  the office that made it. A caller that fails gets `ERR denied`. If the answerer fails, the caller
  hangs up and logs why, and `SYNC` gets `ERR peer`.
- `BATCH run since until [your-run merged]` begins the sender's changes from its version `since` up
  to `until`, and says how far it has merged yours. A `since` of 0 means the whole mailbox.
- `FLOOR n` says that the sender treats every number below `n` as used. It's left out if that's 1.
- `FOLDER name next-number` is sent for every folder, even a removed one.
- `REMOVAL folder run count` follows those, for each run that has ever removed a folder. It counts
  how often that run's removal has been made, or undone by mail, and the higher count wins. A folder
  is removed while any of its counts is odd.
- `MESSAGE id folder number moves seen answered flagged draft` counts how often the message has
  moved and each flag has changed, so an odd count is a flag that's set. `DELETED id` is the other
  kind of entry.
- Each `WANT` gets a `BODY`, or `GONE` if the message has just been deleted.
- `RENUMBER side id folder from to` is a step for one side. The answer's entries already have the
  new numbers, and the answerer has saved its own steps. It has steps for the caller only for the
  messages in the call, so the caller works out its own as it merges the entries.
- `MORE` may come before any line after the proofs, and is skipped. An office sends it if bytes are
  still arriving and it has sent nothing for 30 seconds. Either office gives up five minutes after
  the last byte that reached it, even if it's the one that's sending.
- `ERR stale` tells the caller to call again with the whole mailbox. So the first exchange after a
  restart compares every entry, which is also how a restored or replaced office catches up. So does
  the next exchange after a late batch from the peer's old server.

An office first does a batch's deletions, a few megabytes at a time, and they stand even if the
exchange fails. It merges the rest whole or not at all, and its other writes wait meanwhile. With
every number colliding, an exchange takes about 1.5 s for 10,000 messages at each office. At the
quota of 250,000 each, it takes 60 to 90 s and 1.2 GB (slow/quota.sh), or 2.6 GB if the folders have
the longest names.

Deleted messages don't count toward the quota, but each is remembered for good, and is listed in the
first exchange after a restart. slow/deleted.py measures what a million of them cost:

| | Time | Memory at each office |
|-|-|-|
| At rest | 2 s to start | 230 MB, or 120 MB at an office that never showed them |
| The first exchange after a restart | 7 s | 690 MB at its peak, which fits a limit of 1 GB |
| The first exchange with an office that has none of them | 11 s | 1.1 GB at that office, which needs a limit of 2 GB |

Later exchanges don't list them. Three million cost three times as much, so add memory as they grow.

Removed folders are remembered for good too, and every exchange lists them. With 100,000 of them, an
exchange takes 0.2 s and 100 MB, or 1 s if they have the longest names (test/folders.py).

## How sure we are
`stet prove` checks the proofs, and `stet test --scripts` runs the tests, apart from those in slow/.

**These are proved of every change to an office's mail,** including any that's added later (`rules`
in src/state.stet):
- A number never comes to mean a different message, and no two messages share one.
- A folder's next number never falls, and a message only takes a number above all that its folder
  has had. Once `--numbers-from N` has been saved, that's N or more in every folder.
- No message is forgotten, and a deleted one never returns.
- Each kept message has the bytes that its id stands for, and a deleted one has none.
- A message that appears, goes, or changes its folder, number or flags is recorded as changed, for
  `CHANGES` to find. No change makes a good mark stale.
- No message is ever in a removed folder.

**These are proved of what mail programs ask for** (src/state.stet, src/changes.stet and src/talk.stet):
- New mail gets its folder's next number. It's refused while there are 250,000 undeleted messages,
  or if its folder isn't shown and 10,000 others are, and otherwise accepted until a counter reaches
  10^15. Its folder is then shown. Delivering it again changes nothing.
- A move, flag or deletion that succeeds does that to the message with that number or id. Neither
  those nor a delivery change any other message. A fetch gives that message's bytes.
- Deleting an id that the office doesn't show changes nothing. It succeeds if that message is already
  deleted, and is refused otherwise.
- `REMOVE` gets `ERR missing` if the folder isn't shown, and `ERR occupied` if it has a message, and
  then nothing changes. Otherwise it removes the folder, until a counter reaches 10^15. It changes no
  message, mark, next number or other folder.
- A delivery or a move makes or brings back no folder but the one that it names. A flag or a
  deletion makes, removes and brings back none.
- `CHANGES` saves nothing, and each message in its page is as it is now. Choosing which messages go
  in the page is only tested.

**These are proved of who gets in** (src/talk.stet, src/office.stet, src/peer.stet and
src/handshake.stet):
- A mail program can't have the mail read or changed until its token is accepted.
- Nor can the other end of an exchange, whether it calls or answers, until its `PROOF` is accepted.
- A `PROOF` is checked against a nonce that this office made for the connection, and is refused if
  the other end gives this server's own run. That a forged or replayed one fails is only tested.

**These are proved of a merge that succeeds,** from the batch that came to the rows that are saved,
at the caller and the answerer alike (src/exchange.stet, in the terms of src/state_claims.stet):
- Every message in the batch is saved with the two offices' combined folder and flags. No message
  is lost unless one of them deleted it.
- At each office, its number is the one that it had there, or is above all that the office has used
  in that folder. It keeps a number that both agree on.
- If the batch gives one of this office's unsent numbers to different mail, that number then means
  nothing, and both messages survive unless one has been deleted.
- This office never again gives new mail a number that the batch says the peer has used.
- A message outside the batch only changes if its number is unsent. So if there are no such messages,
  and the batch has nothing new, no message changes.
- A folder that's left empty takes both offices' removals. A removed one only comes back if there's
  mail in it, or the batch says that each removal has been undone. A folder only goes if it's empty,
  and the batch says that it's removed.

A number is *unsent* if this office's records say that the peer hasn't heard of it. Keeping those
records right is only tested, and so is choosing what goes in a batch. So it isn't proved that every
collision is found, that the offices agree afterwards, or that a second exchange alters nothing.

**These are proved of the functions that decide** (src/numbering.stet and src/entries.stet):
- Renumbered messages keep the order that they're handed over in. Sorting them first is only tested.
- A message keeps a number that the other office hasn't reached.
- Merging two entries gives the same result at either office and in any order, and repeating it
  changes nothing. A deletion always wins, and otherwise the office that moved it, or changed a
  flag, more often. That each move or change of a flag counts exactly once is only tested.
- Setting or clearing a flag leaves the other flags alone.

**Where the proofs stop:**
- They're about one office, and about calls that don't panic. They take the store, SHA-256 and the
  token check on trust.
- Reading a request or a batch, handing it to the proved code and writing the reply are only tested.
  A request that the rules accept can still fail if the disk does, or if it or memory is full.
- They don't cover files that are damaged or put back from a backup. A restored office shows mail
  that was deleted since its backup, until an exchange brings the deletion, and it can reuse numbers
  unless `--numbers-from` is high enough.
- A deleted message can't be fetched, but its bytes stay in the files until the store rewrites them.

**Some rules are checked as the server runs.** Every change is checked against the rules on rising
numbers, shared numbers and forgotten or deleted mail, and isn't saved if it breaks one. Each deletion
that's done ahead of a merge is checked to be one that the batch asks for. A merge panics if a new
message's body hasn't arrived, and so does a fetch that finds no body. A fetch doesn't hash the bytes
again. Each delivery reads its message back before it's answered.

**These are only tested:**
- One exchange brings agreement, a second alters nothing, no mail is lost between the offices, and
  the `RENUMBER` steps lead from what each office showed to what it shows. The tests are random
  histories with lost, late and repeated batches, restarts and restored backups. They include batches
  that arrive after their sender was restored.
- `CHANGES` lists just what has changed and in order, a mail program's copy is right whenever it
  catches up, and a mark is stale just when a restore has lost changes that it covers. Such histories
  check this against a slow model.
- Between the two offices, a removed folder is only brought back by mail that the remover hadn't
  seen, and a folder only goes for a new removal. Such histories check this against another model.
- Marks survive crashes and are stale at the other office, and a wait ends at a change, at its time
  or at a shutdown. A short reply is quick with 250,000 messages (test/changes.py).
- `--numbers-from` is saved before anyone is served, and a high enough one keeps a restored office
  from reusing a number. Earlier releases' data still opens.
- The peer's token is never sent, though the compiler lets only src/peer_token.stet read it. A
  stranger gets nothing by bluffing, replaying or passing a call back to its caller.
- The machine's other users have no access to the data folder (test/starting.py).
- A valid move, flag, deletion, fetch or exchange is accepted, and `LIST` and `FOLDERS` show what's
  there.
- Both protocols work as they're described here, silent connections are closed, and the peer's token
  only allows exchanges.
- A slow line only costs time, and an office that loses power is given up on in five minutes
  (src/server_tests/tunnel.tests, and slow/tunnel.py at 32 KB/s with real sockets).
- An office recovers from crashes, power failures and partitions, and can delete mail on a full disk.
- Every request on a damaged message gets a true reply (test/damage.py), and the steps for a backup
  work (test/backup.py).
- Closing the sending side changes no reply when memory is short (test/half_close.py). An exchange
  that doesn't fit fails by itself, and mail programs are served meanwhile (test/oversized.py and
  slow/oversized.sh).
- An office with less memory than mail still exchanges every kind of change, and serves crowds that
  ask for the largest replies (test/memory.py and slow/largest.sh).
