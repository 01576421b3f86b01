# Notes

## Rules that always hold
1. A number that my mail program has seen at an office never means a different message there. After
   a restore, that takes a high enough `--numbers-from`.
2. Numbers only rise: whatever appears in a folder has a higher number than any that it had before.
   An office started with `--numbers-from N` never again gives a message a number below N.
3. While the offices are apart, each may give one number to different mail. Once they have
   exchanged, that number means nothing, and both messages survive under fresh numbers. So rule 1
   then holds across the two.
4. After an exchange, both offices show the same folders, numbers and flags, apart from what has
   changed since it began. That holds whatever arrived late before it, even from the old server of
   an office that has been restored.
5. A second exchange with no new changes alters nothing at either office.
6. Mail that was accepted is never lost unless someone deletes it, and deleted mail never returns,
   even if a reply is lost or a server crashes.
7. Only someone with a token can read or change the mail, whether they call or answer. Every request
   needs a mail program's token, and any of those gives access to all of the mail. The peer's token
   only allows exchanges, and is never sent.
8. The steps that `SYNC` reports, applied to what each office showed, give the numbers that it shows
   afterwards. A message that is new, deleted or now in another folder has no step.
9. A delivery only gets `OK` if the message can then be fetched, and a fetch gives exactly the bytes
   that were delivered. Deleting a message frees them.
10. The memory that an exchange needs doesn't grow with the total size of the messages in it.
11. A mail program that starts from `CHANGES 0` and applies each reply has, whenever it catches up,
    exactly what the office showed at that reply. Whatever happened between its requests, it misses
    nothing, or it's told `ERR stale`.
12. A request by id only ever reads or changes that message. Removing a folder changes no message
    and no other folder, and asking for changes alters no mail.
13. A folder that has mail is always shown, and one that becomes empty stays until someone removes
    it. A removed folder doesn't come back by itself, after any restart, crash or exchange. Only mail
    that's put in it brings it back.
14. Closing my sending side doesn't change the replies that I get. The one exception is that a
    shutdown then ends my wait for memory at once, with `ERR busy`, since I can't be told from a
    program that has gone.
15. A damaged message never costs another request its reply, until the damage has stopped all
    writes. From then on the server hangs up after `ERR down`, as on a failing disk.
16. A slow line, within README.md's limit, only makes an exchange take longer.

## Other rules
- The same bytes, delivered twice or to both offices, are one message, which is in one folder at a
  time. The reply to a second delivery says where it is.
- A moved message gets the next number in its new folder. Moving it to its own folder does nothing.
- A folder is created by its first message. Case matters in its name. Listing a folder that doesn't
  exist gives no lines.
- An exchange may take an office past its quota of messages or of folders.
- If the offices move a message equally often, to different folders, it goes to the one whose name
  sorts last by its bytes. No clock is involved.
- A number also collides if the other office has used it for mail that has since moved or been
  deleted. Renumbered messages keep their order among themselves. One that the offices have under
  different numbers goes by the higher.
- Mail that arrives during an exchange may collide with the answer's numbers. Then both are
  renumbered, and the other office learns of it in the next exchange.
- Nobody is told the steps of a periodic call, but `CHANGES` gives the new numbers.
- If one office removes a folder while at the other some mail comes into it and leaves again, the
  removal wins. But if an exchange finds that mail there, the folder stays after it leaves (rule 13).
- A restored office shows the folders that its backup had, until an exchange brings their removals.
- A `--numbers-from` that isn't a whole number from 1 to 10^12 stops the start, with exit code 2,
  before the data is opened.
- A mark covers every change up to its reply, even if more pages were to come. So it's stale after
  a restore that loses any of them. A mark that has been altered or cut short is stale too.
- `CHANGES` doesn't list a message that this office only ever heard of as deleted, or one whose flag
  the other office changed and changed back between two exchanges.
- A shutdown ends a waiting `CHANGES` as if its time had run out, but closing the sending side
  doesn't end it. Requests that follow it on its connection are answered after it.
- When memory is short, a large reply waits its turn, and gets `ERR busy` if a minute in the queue
  isn't enough. A program that has closed its sending side waits for everyone ahead of it, and later
  large requests wait for it, for up to a minute more.
- The answerer refuses an exchange that doesn't fit in its memory as `down`.
- An office whose disk is full still takes the peer's deletions. The rest of an exchange may fail
  until there's room, and so may `REMOVE`, which frees nothing.
- A request that gets `ERR down` for a damaged message changes nothing. That message can't be
  deleted, since the store can't free bytes that it can't read (rule 9).
- A connection is closed after five idle minutes, or a minute of silence inside a request.
