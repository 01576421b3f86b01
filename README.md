# Shared mailbox replica

A server that keeps one office's copy of a mailbox. Two offices each run it, and carry on while
they can't reach each other. When one calls the other, they merge their deliveries, moves, flags and
deletions. If both have given one number to different mail, both messages get fresh numbers.

## Running it
`stet build` writes the server to tmp/main. This starts two offices on one machine:

    export MAIL_TOKENS=desk:a-token-for-the-desk PEER_TOKEN=a-token-for-the-offices
    DATA=data/north tmp/main --listen 127.0.0.1:7001 --peer 127.0.0.1:7002 &
    DATA=data/south tmp/main --listen 127.0.0.1:7002 &

- `MAIL_TOKENS` has a `name:token` pair for each mail program, with commas between them.
- `PEER_TOKEN` is the same at both offices. Make real tokens from 16 random bytes.
- `DATA` is the folder that holds the mail, and is ./data by default.
- `--peer` is the other office. It's called at startup, and again after each `--pause` (30s).
  One office or both may have it. There can't be a third office.

Nothing is encrypted, so connect the offices over a private network or a tunnel.

Once they're listening, this makes two numbers collide, in bash:

    ask() { (exec 3<>/dev/tcp/127.0.0.1/$1; printf "LOGIN a-token-for-the-desk\n$2" >&3; timeout 1 cat <&3); }
    ask 7001 'DELIVER inbox 4\nowls'   # inbox 1
    ask 7002 'DELIVER inbox 4\neels'   # inbox 1 too
    ask 7001 'SYNC\n'                  # two RENUMBER steps
    ask 7002 'LIST inbox\n'            # 2 and 3, as at 7001

## The protocol for mail programs
Each request is a line of words, over TCP. A reply to a write comes once it's on disk.

| Request | Reply |
|-|-|
| `LOGIN token`, first | `OK` |
| `DELIVER folder size`, and that many bytes | `OK folder number id` |
| `FOLDERS` | `OK n`, and n lines of `folder count next-number` |
| `LIST folder [first-number]` | `OK n`, and n lines of `number id flags…`, 1,000 at most |
| `FETCH folder number` | `OK size`, and that many bytes |
| `MOVE folder number to-folder` | `OK to-folder number` |
| `FLAG folder number flag`, or `UNFLAG` | `OK`. A flag is `seen`, `answered`, `flagged` or `draft` |
| `DELETE folder number` | `OK` |
| `SYNC` | Calls the peer now. `OK n`, and n `RENUMBER` steps: those that the peer took, then those that this office took |

A message's `id` is the SHA-256 of its bytes. No newline follows a message's bytes.

A refusal is `ERR word`, and src/rejection.stet explains each word but `down`. That one means that
the disk failed, and a write may or may not have been saved. Any request is safe to send again. The
server hangs up after `bad`, `denied` and `down`.

## The protocol between offices
A connection carries one exchange. Here `>` is the caller, and the ids are shortened.

    > EXCHANGE a-token-for-the-offices
    < OK
    > BATCH south 0 2
    > FOLDER inbox 2
    > MESSAGE beda… inbox 1 0 1 0 0 0
    > END
    < WANT beda…
    < END
    > BODY 4
    > owls
    < RENUMBER answerer 0ee9… inbox 1 2
    < RENUMBER caller beda… inbox 1 3
    < END
    < BATCH north 0 4 south 2
    < FOLDER inbox 4
    < MESSAGE 0ee9… inbox 2 0 0 0 0 0
    < MESSAGE beda… inbox 3 0 1 0 0 0
    < END
    > WANT 0ee9…
    > END
    < BODY 4
    < eels

- `BATCH run since until [your-run merged]` begins the sender's changes from its version `since` up
  to `until`, and says how far it has merged yours. `run` is a name that a server picks at random
  when it starts. A `since` of 0 means the whole mailbox.
- `FOLDER name next-number` is sent for every folder.
- `MESSAGE id folder number moves seen answered flagged draft` counts how often the message has
  moved and each flag has changed, so an odd count is a flag that's set. `DELETED id` is the other
  kind of entry.
- Each `WANT` gets a `BODY`, or `GONE` if the message has just been deleted.
- `RENUMBER side id folder from to` is a step for one side. The answer's entries already have the
  new numbers, and the answerer has saved its own steps. It has steps for the caller only for the
  messages in the call, so the caller works out its own as it merges the entries.
- `ERR stale` tells the caller to call again with the whole mailbox. So the first exchange after a
  restart compares every entry, which is also how a restored or replaced office catches up.

An office merges a batch whole or not at all, and its other writes wait meanwhile. With every number
colliding, an exchange takes about 1.5 s for 10,000 messages at each office. At the quota of 250,000
each, it takes 40 to 60 s and 1 GB (slow/quota.sh).

## How sure we are
**Proved,** of the functions that decide (src/numbering.stet and src/entries.stet):
- In a merge, a message keeps the number that an office shows it under, or takes one that's above
  all that the office has used in that folder. No two messages come to share a number.
- Two messages whose numbers collide both get numbers that are new to both offices.
- A message keeps a number that both offices agree on, or that the other office hasn't reached.
- Merging two entries loses a message only if one of them is a deletion, and a deletion always wins.
  It gives the same result at either office and in any order, and repeating it changes nothing.
- Setting or clearing a flag leaves the other flags alone.

Finding the messages and numbers to give those functions, and saving their answers, is only tested.

**Checked on every change,** which isn't saved if it breaks one (`rules` in src/state.stet): a
folder's next number never falls, a message only takes a number above all that its folder has had,
no two messages share one, no message is forgotten, and a deleted one never returns.

**Only tested:** that one exchange brings agreement, that a second alters nothing, and that no mail
is lost, in random histories with lost, late and repeated batches; recovery from crashes, power
failures, partitions and restored backups; the protocol; and tokens.
