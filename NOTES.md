# Notes

## Open questions
- **Who gives way when a `PUB` needs the memory that a tool's held-back readings are in?** That's a new
  name when memory is full, or a burst that takes the very last of it during a long reply. Rule 9 keeps
  a reading tool connected, and rule 7 says that one which has stopped holds nobody up. But any reader's
  socket is full now and then, so the two can't be told apart at once. Here that `PUB` waits up to a
  quarter of a second for the tool to read, and then the tool is cut off. It could be cut off at once.
- **Does a client that has stalled in the middle of a line count as behind, for rule 16?** It's treated
  so. If memory is full and a hundred or so have each left a 16 KiB line unfinished for seconds, the
  server library sends them `BYE full`. Keeping them would take reading lines without that library.

## Rules that must always hold
1. My subscription gets a reading once under each matching name that the rules lead to, however
   many chains lead there, and under no other name.
2. The value that I get is the exact result of the conversions, rounded once, at delivery.
3. Circular rules never make a message repeat or run forever.
4. The broker never accepts rules that could give one reading two different values under one name,
   even for a name that nobody has published yet.
5. When I subscribe, I get the last reading under each matching name, and then every later one in
   order, with no gap and no repeat, also when I'm cut off. If I can't keep up, I'm disconnected, and
   nobody waits for me.
6. A change to the rules that was refused changes nothing, and one that was confirmed isn't lost.
   Only the connection that made it can take it back with `UNDO`.
7. A tool that stops reading never gets one that keeps up refused, cut off or held up, so long as
   there's about 100 KB for each tool that's at most 64 KiB behind, since those aren't cut off for
   memory. A reply counts as unread after 2 s. Until then, if memory is short, a `SUB` or an edit may
   wait, and new names may be refused. What's waiting for a client that's over 64 KiB behind is never
   why another is refused.
8. With ample memory, I may fall 16 MiB behind and lose nothing. When memory is short and I'm over
   64 KiB behind, I may lose all that's waiting for me, and I'm then cut off with `BYE slow`.
9. If I keep reading, my `SUB` gets its whole reply or one line of `ERR full`, and I stay connected.
   After a refusal my other subscriptions carry on, and the id is free. A `SUB` may wait for its turn,
   and if memory is short, for the 2 s after which another's reply counts as unread. It never waits
   longer for a client that isn't reading.
10. A draft goes live whole or not at all, even across a crash. Each reading, and each `SUB`'s last
    readings, follows all of it or none of it.
11. Until its `COMMIT` succeeds, my draft changes nothing for anyone but the memory that's left. It
    holds up to about 16 MiB, gets that at the cost of clients that are behind, and isn't spoiled to
    free it for others. It never undoes another's confirmed edit to a rule or entry that it doesn't
    name or clear.
12. No draft can make live any rules that conflict, whatever others did since its `BEGIN`.
13. An `UNDO` happens whole or not at all, even across a crash. Each reading, and each `SUB`'s last
    readings, follows all of it or none of it.
14. A file that begins with `BEGIN` and ends with its only `COMMIT` changes no rule if its `BEGIN` or
    any edit is malformed, which includes `RULES` or `TABLES` with anything after it.
15. A tool that reads all that it's sent is never cut off because its `SUB` had to wait.
16. While nobody is behind, full memory never gets a client dropped once it has been let in. It can
    report kept names, and gets `ERR full` for what there's no room for. A client that there's no room
    for gets `BYE full` as it connects.

## Other rules
- Two published names may feed one name, each with its own conversion. That isn't a conflict.
- Rules work on whole parts. One can't split `TC3` into `TC` and `3`, but it can look `TC3` up.
- A restart doesn't check the saved rules again. The broker won't start on a damaged file.
- A reading is also delivered under the name that it was published with, and to its own publisher.
- Last readings are kept as published, and a new subscription gets them by the rules as they are then.
- A change to the rules applies once it's on disk, to existing subscriptions too, from the next reading
  on. It replays nothing, and doesn't alter last readings that are already being sent.
- One reading's lines come name by name, and for each name in the order of the subscriptions.
- A client that's being sent something and reads none of it for a minute is disconnected, with no `BYE`.
- When memory is short, the clients that are behind pay one by one until there's enough, starting with
  the one that has gone longest without reading. A `SUB` or an edit first gives those that are reading
  up to 3 s to catch up, except for room to keep a buried change's `UNDO`.
- Readings keep coming while my request waits, for its turn, for memory or for the disk. They're only
  held back while my `SUB` is being prepared, and while a reply is being sent.
- I don't pay for readings that were held back, until I've kept the broker's writes waiting for 2 s in
  all since then. If memory is short meanwhile, a `SUB` that's being prepared may be refused, and `PUB`s
  pause while the broker works on getting those readings out.
- `SUB`s are prepared one at a time, in the order that they came. Those for a single name have a line
  of their own.
- `TRY`s and `COMMIT`s are checked one at a time. A `COMMIT` also takes its turn with single edits.
- Only a client that has kept the broker's write waiting for 2 s, or has lost live readings already,
  can lose the rest of a reply, and only when memory is short. It then gets `BYE slow` and no `OK`.
- Where several published names lead to one name, the newest reading is that name's last. `FORGET`
  takes a published name, and an older reading from another one then shows again.
- Below the most clients that fit, a new one is only turned away once those that are behind have paid,
  and like a `SUB` it may wait for them. It never takes the place of one that's in, even a silent one.
- When there's no room to keep a reading under a new name, `PUB` is refused and nothing is delivered.
  Names that are already kept can still report.
- A table has to exist before a rule uses it, and stay while one does. In a draft, that's judged on
  the end result. A table goes with its last entry, in a draft too.
- Removing a rule or an entry is never refused as a conflict or as too complex, and nor is a draft of
  only removals, of which `CLEAR` is one.
- A rule, a table or an entry keeps its place in a listing when it's replaced. One that's removed and
  added again comes last, in a draft too.
- A malformed request is `ERR syntax` whether or not there's a draft, or it's spoiled. A malformed
  `TRY`, `COMMIT`, `CANCEL` or `UNDO` doesn't spoil or end one. An edit of over 300 words may get
  `ERR full` before it's read, which spoils a draft too.
- An accepted edit, or a committed draft with any edit in it, is the change that `UNDO` takes back,
  even if it left the rules as they were. A refused `UNDO` doesn't use up that step.
- `UNDO` is refused while another's later change stands, whatever that change touched, and even if it
  left the listings as they were.
- When memory is short even after the clients that are behind have paid, a change that others have
  buried under later ones loses its `UNDO`, which gets `ERR full` once theirs are taken back. The
  newest change never loses it.
- A source can't capture the same label twice, and a step can't multiply or divide by zero.
- A blank line is ignored, and gets no reply.
