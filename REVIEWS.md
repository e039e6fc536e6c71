# Reviews
Bugs 1 to 3 have since been fixed, and so have the gaps about restoring from a bad file, a malformed
`BEGIN`, and readings that stop while a `SUB` waits.

## 2027-01-09, at e021f91
Two bugs. I read the code, and tried the built broker in these ways.
- 630,000 random edits, drafts, `UNDO`s, `PUB`s and `SUB`s from three clients, with 1,970 kills and
  restarts. A separate Python model agreed on every outcome, value and listing.
- Odd numbers, whitespace and line ends, a last line cut short, and an `UNDO` whose client hangs up.
- The largest rulebook (13 MB of listings): loading, restoring, editing, undoing and restarting.
- Up to 200 controllers flooding one tool, and heavy rule checks beside a controller at 32M to 128M.
- Edits and `UNDO`s once names have filled memory, and many connections and drafts at 32M to 256M.
- Data files that were cut, changed, removed, replaced in use, reached by a link or unable to grow.

### Bug 1: a draft with `TABLES` or `RULES` typed for `TABLE` or `RULE` goes live without that edit
On a fresh broker, load these.

    TABLE names K1=north K2=south
    TABLE codes north=K1 south=K2
    RULE up g1/{k} g2/{names:k} -32 *5/9
    RULE down g2/{k} g1/{codes:k} *9/5 +32

Then send this file, which swaps two kilns and has one letter too many on its third line.

    BEGIN
    TABLE names K1=south K2=north
    TABLES codes north=K2 south=K1
    COMMIT

**The right answer** is a refused `COMMIT`, and no change. README.md says "a file with a typo in an
edit changes nothing", and rule 10 that a draft goes live whole or not at all.

**The broker** answers `OK`, `OK`, `ERR syntax write TABLES` and `OK`, and saves half of the swap.
After `SUB s g2/#`, `PUB g1/K1 212` gives both `MSG s g2/south 100.00` and `MSG s g2/north 100.00`, so
one kiln's temperature shows as the other's too. Likewise `BEGIN`, `CLEAR`,
`RULES up g1/{k} g2/{k} -32 *5/9` and `COMMIT` leave no rules at all. After `nc -N` the connection is
gone, so there's no `UNDO`. A test has `RULES all` and `TABLES all` leave a draft unspoiled, but none
has a whole rule or entry after those words.

### Bug 2: with memory full, more connections get working controllers dropped without a word
Start with `STET_MEMORY=64M`. A controller sends `PUB kiln 1`, and then `PUB P/n 0` for n from 0 until
it gets `ERR full`, where P is 15 parts of 64 characters. That's about 14,000 names. Then open more
connections one by one. Each sends `PING` and stays open, and after each the controller sends
`PUB kiln 2`. Nobody is behind.

**The right answer** is `BYE full` for a client that there's no room for (README.md), and `OK` for the
controller, since "names that are already kept can still report" (NOTES.md). Without the names, the
1,637th does get `BYE full`, and the controller carries on.

**The broker** closes the 1,021st with no line. The controller's next `PUB` gets no reply, and its
connection is closed too. The log has two panics: "the shared state can't grow, because the process
is near its memory limit". It's the same at 32M with about 680 connections, and at 256M with 2,050.
- If instead 500 of those clients then each report a name that's kept, about 100 of them are dropped.
- With ordinary names (89,900 like `g1/K7/p3`), those who are connected can still report. But each
  newcomer after about 1,020 is closed with that panic and no `BYE full`.
- With no names, let each client note a 62 KB draft, of 450 `TABLE` lines with 64-character keys and
  values. After about 540 drafts, some clients are dropped where they should get `ERR full`, and at
  the 677th so is the controller.

README.md's 100 KB for each tool is about tools that freeze. These are idle or keeping up.

### Gaps for the owner to decide
I saw each of these. They're documented or look deliberate, but could hurt a user.
- **README.md's restore command wipes the rules if saved.txt isn't there.** It then sends just `BEGIN`,
  `CLEAR` and `COMMIT`, gets three `OK`s and hangs up, so there's no `UNDO`.
- **After a malformed `BEGIN`, a file's edits go live one by one.** With `BEGIN now` on top, an
  `UNRULE` was carried out, though a later line was refused.
- **Anyone's later change blocks my `UNDO`, for good once they hang up.** I couldn't take back a wrong
  `+2731.5` after another client added an unrelated rule and left. That's NOTES.md's open question.
- **After a crash, a data file that's cut short loses confirmed edits, and the broker starts.** With
  `state.1` cut to half of its contents, it listed none of five rules, and only logged that it removed
  5 bytes. NOTES.md says that it won't start on a damaged file. After a clean stop it does refuse.
- **A `SUB` keeps its turn after its client has hung up.** With 1,000 rules that each apply to 250
  names, and only 200 last readings, the next `SUB` waited 11 s, though the rules had been cleared.
- **One plain rule can be `too_complex`.** `RULE r {k}/{p}/F {p}/{kilns:k}/C` chains with nothing. It's
  accepted with 6,000 entries in `kilns`, and refused with 9,000 as taking too long to check.

## 2027-01-09, a second review, at 64faf41
One more bug, numbered after the two above. The code is the same, so those still stand. I read it, and
tried the built broker in ways that the first review doesn't list.
- `SUB`s while controllers keep reporting, at 32M to 128M: alone, twenty at once, and beside frozen tools.
- Tools that read slowly but steadily, requests from a tool that's being flooded, and 1,000 `SUB`s in one go.
- The largest rulebook that fits in each of 16M to 128M, and then a kill and a restart in that memory.
- 100 slow edits at once beside a controller and new tools, and a shutdown while 20 were waiting.
- Writes to disk that fail and later work, no files left to open, and two brokers on one folder or port.
- 80,000 connections that subscribe, draft, undo and then hang up or reset, at 32M.

### Bug 3: in limited memory, a tool that keeps reading is cut off for sending a second `SUB`
Start with `STET_MEMORY=64M` and these rules.

    RULE a g1/{k}/{p} g2/{k}/{p} -32 *5/9
    RULE c g2/{k}/{p} g3/{p}/{k} +273.15

Publish `g1/Kj/pn 1200` for j from 0 to 1399 and n from 0 to 49, which is 70,000 names. A controller
then keeps reporting those names in turn, 5,000 readings a second. Twenty tools connect at once, as
after an outage. Each sends `SUB a g3/#`, and on its `OK` sends `SUB b g2/#`. All of them read
whatever comes at once.

**The right answer** is that each `SUB` gets its whole reply or `ERR full`, and every tool stays
connected. That's rule 9, which also says that after a refusal the other subscriptions carry on.
Rule 8 lets a client be cut off that's over 64 KiB behind, but these have read all that they were sent.

**The broker** refuses one tool's first `SUB`, and cuts off the other nineteen. Each is sent nothing
for 18 to 37 s after its second `SUB`, not even readings for `a`. It then gets the `LAST` lines, `OK`
and `BYE slow`. Without the second `SUB`, all twenty stay connected.
- It was nineteen in all five runs, with 70,000 or 75,000 names. With 75,000, one of them got
  `ERR full` and then `BYE slow`, and at 2,000 readings a second fifteen were cut off. None was at
  1,000 a second, or with 60,000 names, or with 100,000 names in 96M.
- **Frozen tools do it to one that keeps up, against rule 7.** With 75,000 names, one tool has
  `SUB a g3/#` and is reading. Thirty others send `SUB s #` and read nothing. A second later the first
  sends `SUB b g2/#`. Its reply takes 13 s, and `BYE slow` follows. That was so in both runs, and in
  three of five with twenty frozen. With none, the reply takes 0.3 s and the tool stays.

### More gaps for the owner to decide
I saw each of these, with no limit on memory. They're documented, look deliberate or come from the
server library, but could hurt a user.
- **A tool that reads slowly but steadily is reset partway through its `SUB`.** With those two rules
  and 100,000 names, one that read 200 bytes of `SUB s #` every 0.1 s was reset after 64 s, with no
  `BYE`. Its last line was cut to `LAST s g2/K1969/p10 64`, for 648.89. At 3 KB a second it wasn't.
  The library's timeout sees progress only in large steps, but rule 9 names no least speed.
- **An `UNDO` that meets a failing disk is lost for good.** It got `BYE storage`, which closes the
  connection. Once writes worked again, a wrong `+2731.5` was still live, and `UNDO` was `ERR missing`.
- **A tool's live readings stop while its next `SUB` waits its turn.** In bug 3's case with ample
  memory nobody is cut off, but the tools' first subscriptions are silent for 5 to 17 s.
- **Subscribing name by name is slow in a large plant.** With two rules and 100,000 last readings, one
  tool's 1,000 `SUB`s for single names took 145 s, where `SUB s #` takes 0.4 s.
- **Every `PUB` pays for every subscription.** With 100 tools that each have 1,000 for single names,
  a `PUB` that matches none takes 2.9 ms, so the broker tops out at 340 readings a second. README.md's
  "microseconds" is only for following the rules.
- **A slip in a table mixes two kilns without warning.** `TABLE names K1=north K2=north` is accepted,
  and `g2/north` then alternates between their temperatures. NOTES.md allows two names to feed one.
- **Wrapping a file of two drafts in `BEGIN` and `COMMIT` doesn't make it all or nothing.** The first
  inner `BEGIN` spoils the outer draft and the first `COMMIT` ends it, so just the second draft goes live.
