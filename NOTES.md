# Notes

## Open questions
- Once damage has stopped the store's writes, its error doesn't say that damage is the cause. So the
  server hangs up after `ERR down`, as on a failing disk, which bends rule 19. Should it stay
  connected after every `down` that saved nothing, even on a full disk? For now it doesn't.

## Settled by the owner
SPEC.md left these open. The owner has also accepted rules 8 to 10, and that a failed exchange's
deletions stand.

- A message's permanent identity is the SHA-256 of its bytes. So the same mail, delivered twice or
  to both offices, is one message, and it's in one folder at a time.
- If one office deletes a message while the other moves or flags it, the deletion wins.
- If the offices move a message to different folders, the one that moved it more times wins, and in
  a tie the folder whose name sorts last. No clock is involved.
- While the offices are apart, each may give out the same number. So rule 1 holds at each office at
  all times, and across the two once they have exchanged: a number that was given to different mail
  then means nothing.
- The answer has all of the answerer's steps, but the caller's only for the messages in the call.
  `SYNC` reports all that both took in its own call. Nobody is told the steps of a periodic call,
  but `CHANGES` gives the new numbers.
- The other office takes up `--numbers-from` too, at their next exchange.
- If one office removes a folder while at the other some mail comes into it and leaves again, the
  removal wins.

## Rules that always hold
1. A number that my mail program has seen at an office never means a different message there.
   After a restore, that takes a high enough `--numbers-from`.
2. Numbers only rise: whatever appears in a folder has a higher number than any that it had before.
3. When both offices gave one number to different mail, both messages survive under fresh numbers.
4. After an exchange, both offices show the same folders, numbers and flags, apart from what has
   changed since it began. That holds whatever arrived late before it, even from the old server of
   an office that has been restored.
5. A second exchange with no new changes alters nothing at either office.
6. Mail that was accepted is never lost unless someone deletes it, and deleted mail never returns,
   even if a reply is lost or a server crashes.
7. Only someone with a token can read or change the mail, whether they call or answer. The peer's
   token is never sent.
8. The steps that `SYNC` reports, applied to what each office showed, give the numbers that it shows
   afterwards. A message that is new, deleted or now in another folder has no step.
9. A fetch gives exactly the bytes that were delivered. Deleting a message frees them.
10. The memory that an exchange needs doesn't grow with the total size of the messages in it.
11. An office started with `--numbers-from N` never again gives a message a number below N.
12. A mail program that starts from `CHANGES 0` and applies each reply has, whenever it catches up,
    exactly what the office showed at that reply. Whatever happened between its requests, it misses
    nothing, or it's told `ERR stale`.
13. A request by id only ever reads or changes that message.
14. Asking for changes alters no mail, and needs a mail program's token.
15. A removed folder doesn't come back by itself, after any restart, crash or exchange. Only mail
    that's put in it brings it back.
16. Removing a folder changes no message and no other folder, and needs a mail program's token.
17. A folder that has mail is always shown. One that becomes empty stays until someone removes it.
18. Closing my sending side doesn't change the replies that I get.
19. A damaged message never costs another request its reply.
20. A slow line, within README.md's limit, only makes an exchange take longer.

## Other rules
- Delivering mail that's already here changes nothing, and the reply says where it is. If it has
  been deleted, the delivery gets `ERR deleted`.
- A number also collides if the other office has used it for mail that has since moved or been
  deleted. Renumbered messages keep their order among themselves. One that the offices have under
  different numbers goes by the higher.
- If both offices change one flag, the office that changed it more times wins.
- Mail that arrives during an exchange may collide with the answer's numbers. Then both are
  renumbered, and the other office learns of it in the next exchange.
- A `--numbers-from` that isn't a whole number from 1 to 10^12 stops the start, with exit code 2,
  before the data is opened.
- A moved message gets the next number in its new folder. Moving it to its own folder does nothing.
- A folder is created by its first message. Its name is one word of up to 255 bytes, and case
  matters. Listing a folder that doesn't exist gives no lines.
- A removed folder that's made again goes on from the numbers that it had (rules 1 and 2).
- If an exchange leaves mail in a folder that one office removed, the folder is shown at both, and
  stays when that mail leaves (rules 6 and 17).
- A restored office shows the folders that its backup had, until an exchange brings their removals.
- A message may have 25 MiB. An office refuses deliveries while it has 250,000 messages that
  aren't deleted, and new or removed folders once it shows 10,000. An exchange may take it past
  either.
- Every mail program's token gives access to all of the mail. The peer's token only allows exchanges.
- When memory is short, a large reply waits its turn, and gets `ERR busy` if a minute in the queue
  isn't enough. A program that has closed its sending side waits for everyone ahead of it, and later
  large requests wait for it, for up to a minute more. It can't be told from one that has gone, so a
  shutdown ends its wait at once, with `ERR busy`. That's the one exception to rule 18.
- An exchange that doesn't fit in memory, by README.md's rule, fails by itself. The answerer refuses
  it as `down`. Mail programs carry on, and may have to wait for its merge to end.
- An exchange can only get a mail program's connection reset if a request that carries megabytes was
  already under way, and the two together fill three quarters of the memory. That request, or any
  other that's under way just then, may be the one.
- An office whose disk is full still takes deletions, from mail programs and from the peer. The rest
  of an exchange may fail until there's room, and so may `REMOVE`, which frees nothing.
- Fetching, deleting or delivering a message whose bytes are damaged on disk gets `ERR down`, changes
  nothing and leaves the connection open. An exchange that has to carry or delete it is refused as
  `down`. It can't be deleted, since the store can't free bytes that it can't read (rule 9). Nor can
  a message whose id the store files among the damaged bytes.
- A delivery only gets `OK` if the message can then be fetched.
- A mark covers every change up to its reply, even if more pages were to come. So it's stale after
  a restore that loses any of them. A mark that has been altered or cut short is stale too.
- `CHANGES` doesn't list a message that this office only ever heard of as deleted, or one whose flag
  the other office changed and changed back between two exchanges.
- A shutdown ends a wait as if its time had run out. Requests that follow a waiting `CHANGES` on
  its connection are answered after it, and closing the sending side doesn't end the wait.
- A connection is closed after five idle minutes, or a minute of silence inside a request.
- Once the offices have proved themselves, either gives up five minutes after the last byte that
  reached it, whether it's reading or writing.
- A call fails if the answerer hasn't shown that it holds the token within 20 seconds.
