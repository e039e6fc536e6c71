# Notes

## Open questions
- **May a client that's at most 64 KiB behind be cut off, if hundreds of them fill memory?** It isn't,
  by rule 8. So rule 7 only holds while there's about 100 KB for each such tool.
- **When has a tool stopped reading a long reply?** After 2 s with no progress. Rule 9 protects it until
  then, so if memory is short, rules 7 and 9 give way for that long: a `SUB` or an edit waits to find
  out, and a burst of new names may be refused.

## Rules that must always hold
1. My subscription gets a reading once under each matching name that the rules lead to, however
   many chains lead there, and under no other name.
2. The value that I get is the exact result of the conversions, rounded once, at delivery.
3. Circular rules never make a message repeat or run forever.
4. The broker never accepts rules that could give one reading two different values under one name,
   even for a name that nobody has published yet.
5. When I subscribe, I get the last reading under each matching name, and then every later one in
   order, with no gap and no repeat, also when I'm cut off. If I can't keep up, I'm disconnected, and
   nobody waits for me.
6. A change to the rules that was refused changes nothing, and one that was confirmed isn't lost.
7. A tool that stops reading never gets one that keeps up refused, cut off or held up. What's waiting
   for a client that's over 64 KiB behind is never why another is refused.
8. With ample memory, I may fall 16 MiB behind and lose nothing. When memory is short and I'm over
   64 KiB behind, I may lose all that's waiting for me, and I'm then cut off with `BYE slow`.
9. If I keep reading, my `SUB` gets its whole reply or one line of `ERR full`, and I stay connected.
   After a refusal my other subscriptions carry on, and the id is free. A `SUB` may wait for its turn,
   but never for a client that isn't reading.

## Other rules
- Two published names may feed one name, each with its own conversion. That isn't a conflict.
- Rules work on whole parts. One can't split `TC3` into `TC` and `3`, but it can look `TC3` up.
- A restart doesn't check the saved rules again. The broker won't start on a damaged file.
- A reading is also delivered under the name that it was published with, and to its own publisher.
- Last readings are kept as published, and a new subscription gets them by the rules as they are then.
- A change to the rules applies once it's on disk, to existing subscriptions too, from the next reading
  on. It replays nothing, and doesn't alter last readings that are already being sent.
- One reading's lines come name by name, and for each name in the order of the subscriptions.
- A client that's being sent something and reads none of it for a minute is disconnected, with no `BYE`.
- When memory is short, the clients that are behind pay one by one until there's enough, starting with
  the one that has gone longest without reading. A `SUB` or an edit first gives those that are reading
  up to 3 s to catch up.
- `SUB`s are prepared one at a time, in the order that they came. Those for a single name have a line
  of their own.
- Only a client that has kept the broker's write waiting for 2 s, or has lost live readings already,
  can lose the rest of a reply, and only when memory is short. It then gets `BYE slow` and no `OK`.
- Where several published names lead to one name, the newest reading is that name's last. `FORGET`
  takes a published name, and an older reading from another one then shows again.
- When there's no room to keep a reading under a new name, `PUB` is refused and nothing is delivered.
  Names that are already kept can still report.
- A table has to exist before a rule uses it, and stay while one does. It goes with its last entry.
- Removing a rule or an entry is never refused as a conflict or as too complex.
- A source can't capture the same label twice, and a step can't multiply or divide by zero.
- A blank line is ignored, and gets no reply.
