# Notes

## Rules that must always hold
1. My subscription gets a reading once under each matching name that the rules lead to, however
   many chains lead there, and under no other name.
2. The value that I get is the exact result of the conversions, rounded once, at delivery.
3. Circular rules never make a message repeat or run forever.
4. No edit or draft makes rules live that could give one reading two different values under one name,
   even a name that nobody has published yet, and whatever others did since the draft's `BEGIN`.
5. If I keep up, I miss nothing and stay connected, whatever others do, so long as there's about 100 KB
   for each client that isn't behind. Only one that's behind is cut off for memory. That's one that has
   over 64 KiB waiting, has left a reply unread for 2 s, or has stalled in the middle of a line.
   - My `SUB` gets the last reading under each matching name, and then every later one in order, with
     no gap and no repeat, also when I'm cut off. Or else it gets one line of `ERR full`, my other
     subscriptions carry on, and the id is free. I'm never cut off because it had to wait.
   - With ample memory, I may fall 16 MiB behind and lose nothing. Past that, or when memory is short
     and I'm behind, I may lose all that's waiting for me, and I'm then cut off with `BYE slow`. If I
     have stalled in the middle of a line, that may be `BYE full`.
   - A client that's behind never gets me refused or held up. In the 2 s before its reply counts as
     unread, short memory may make a `SUB` or an edit wait, and get new names refused. A `SUB` also waits
     for its turn, but never longer for a client that isn't reading. A `PUB` that needs the memory of a
     tool's held-back readings may wait a quarter of a second for that tool, which is cut off if it
     doesn't read in that time.
   - Once I've been let in, I can report kept names, and get `ERR full` for what there's no room for. A
     client that there's no room for gets `BYE full` as it connects.
6. A change to the rules that was refused changes nothing, and one that was confirmed isn't lost.
   Only the connection that made it can take it back with `UNDO`.
7. A draft or an `UNDO` goes live whole or not at all, even across a crash. Each reading, and each
   `SUB`'s last readings, follows all of it or none of it.
8. Until its `COMMIT` succeeds, my draft changes nothing for anyone but the memory that's left. It
   holds up to about 16 MiB, gets that at the cost of clients that are behind, and isn't spoiled to
   free it for others. It never undoes another's confirmed edit to a rule or entry that it doesn't
   name or clear.
9. A file that begins with `BEGIN` and ends with its only `COMMIT` changes no rule if its `BEGIN` or
   any edit is malformed, which includes `RULES` or `TABLES` with anything after it.

## Other rules
### Requests and readings
- A blank line is ignored, and gets no reply.
- A malformed request is `ERR syntax`, even during a spoiled draft. A malformed `COMMIT` or `CANCEL`
  doesn't end a draft, and like any other request that isn't an edit or a `BEGIN`, doesn't spoil it.
- A reading is also delivered under the name that it was published with, and to its own publisher.
- One reading's lines come name by name, and for each name in the order of the subscriptions.
- Last readings are kept as published, and a new subscription gets them by the rules as they are then.
- Where several published names lead to one name, each may have its own conversion, and the newest
  reading is that name's last. After a `FORGET` of that one, an older reading from another shows again.
- `SUB`s are prepared in the order that they came. Those for a single name have a line of their own.
- Readings that are published while my `SUB` is being prepared, or a reply is being sent, are held back
  until after that reply, and count toward my 16 MiB.
- A reading counts toward my backlog once under each matching name, as the name's length and 12 bytes,
  however many of my subscriptions match.
- A client that's being sent something and reads none of it for a minute is disconnected, with no `BYE`.

### Rules and tables
- Rules work on whole parts. One can't split `TC3` into `TC` and `3`, but it can look `TC3` up.
- A source can't capture the same label twice, and a step can't multiply or divide by zero.
- Outside a draft, a table has to exist before a rule uses it, and stay while one does.
- A table goes with its last entry.
- A rule, a table or an entry keeps its place in a listing when it's replaced. One that's removed and
  added again comes last.
- Removing a rule or an entry is never refused as a conflict or as too complex, and nor is a draft of
  only removals, of which `CLEAR` is one.
- A change applies once it's on disk, to existing subscriptions too, from the next reading on. It
  replays nothing, and doesn't alter last readings that are already being sent.
- `TRY`s and `COMMIT`s are checked one at a time. A `COMMIT` also takes its turn with single edits.
- Any accepted edit, or a committed draft with any edit in it, counts as a change for `UNDO`, even if it
  left the listings as they were. A refused `UNDO` doesn't use up its step.
- The broker won't start on a data file that it can tell is damaged, but it can't always tell.

### When memory is short
- The clients that are behind pay one by one until there's enough, starting with the one that has gone
  longest without reading. A `SUB` or an edit first gives those that are reading up to 3 s to catch up,
  except for room to keep a buried change's `UNDO`.
- I don't pay for readings that were held back, until I've kept the broker's writes waiting for 2 s in
  all since then. Meanwhile a `SUB` that's being prepared may be refused, and `PUB`s pause while the
  broker works on getting those readings out.
- Only a client that has kept the broker's write waiting for 2 s, or has lost live readings already,
  can lose the rest of a reply.
- Below the most clients that fit, a new one is only turned away once those that are behind have paid.
  It never takes the place of one that's in, even a silent one.
- `BEGIN` is never refused for memory. A draft of up to 64 KiB is noted for as long as `RULE` is
  accepted, and a larger one stops 2 MiB before new names would.
- An edit, a `COMMIT` or an `UNDO` that there's no room to check and save is refused, even a removal.
  `TRY` saves nothing, so it may pass where `COMMIT` wouldn't.
- An edit of over 300 words may get `ERR full` before it's read, and so may any request that would have
  to wait along with hundreds of others.
