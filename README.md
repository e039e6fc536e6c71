# Old Names for New Kilns

This is a TCP broker for a plant that has several generations of kiln controllers, each with its own
topic names and temperature units. Controllers publish their readings to it, and technicians give it
rules that rewrite names and convert values. Each tool can then subscribe in the vocabulary that it
already knows. The broker chains the rules, converts with exact fractions, and refuses any rule that
would make two chains disagree.

## Running it
Build the broker and start it. It runs until you stop it.

    stet build
    tmp/main --listen 127.0.0.1:7400 --data data

Rules and lookup tables are saved in the `--data` folder. Last readings are kept in memory, and don't
survive a restart. There's no sign-in and no encryption: anyone who can reach the port can publish,
subscribe and edit rules. So listen only on a network that you trust.

### An example
In another terminal, connect with any line-based client, such as `nc 127.0.0.1 7400`. Type the lines
that are marked `>`, without the mark. Here the oldest controllers report in Fahrenheit, the next in
Celsius, and the newest in kelvins. A chart that only knows the newest gets the oldest one's readings.

    > TABLE kilns K1=north K2=south
    OK
    > RULE gen2 {kiln}/{probe}/F kiln/{kilns:kiln}/{probe} -32 *5/9
    OK
    > RULE gen3 kiln/{kiln}/{probe} temp/{probe}/{kiln} +273.15
    OK
    > RULE back temp/{probe}/{kiln} kiln/{kiln}/{probe} -273.15
    OK
    > PUB K1/top/F 2000
    OK
    > SUB chart temp/+/north 1
    LAST chart temp/top/north 1366.5
    OK
    > PUB K1/top/F 2012
    OK
    MSG chart temp/top/north 1373.2
    > TRACE K1/top/F 2012
    START K1/top/F = 2012
    STEP K1/top/F gen2 kiln/north/top *5/9 -160/9 = 1100
    STEP kiln/north/top gen3 temp/top/north *5/9 +45967/180 = 27463/20
    AGAIN temp/top/north back kiln/north/top
    OK
    > RULE quick K2/{probe}/F temp/{probe}/south +460 *5/9
    ERR conflict K2/any1/F would reach temp/any1/south as *5/9 +2300/9 by quick but as *5/9 +45967/180 by gen2 then gen3

## The protocol
A request is one line of words. Its reply is any number of lines and then `OK`, or else one line,
`ERR reason explanation`. A refused request changes nothing, though it may leave a draft spoiled or
end one. Requests may be sent without waiting, but a client has to read its replies. `MSG` lines come
between replies, and never inside one.

| Request | What it does |
|-|-|
| `PUB name value` | Delivers a reading, and keeps it as the last one that was published under that name. |
| `FORGET name` | Drops the last reading that was published under that name. |
| `SUB id filter [places]` | Sends `LAST id name value` for each matching name that has a last reading, newest first. After the `OK`, sends `MSG id name value` for each new one. |
| `UNSUB id` | Ends a subscription. Closing the connection ends them all. |
| `RULE id source target [step ...]` | Adds a rule, or replaces the one with that id. |
| `UNRULE id` | Removes a rule. |
| `TABLE table key=value ...` | Adds or replaces entries of a lookup table. |
| `UNTABLE table [key ...]` | Removes those entries, or the whole table. |
| `RULES`, `TABLES` | List them, as the commands that would add them. |
| `TRACE name [value]` | Shows where a reading would go, without publishing it. |
| `BEGIN` | Opens a draft on this connection. The four edits above then get `OK`, and are only noted. |
| `CLEAR` | An edit that removes every rule and table, but no last reading or subscription. Only in a draft. |
| `TRY name [value]` | Answers as `TRACE` would after a `COMMIT` now, or with the refusal that `COMMIT` would get. |
| `COMMIT` | Makes the draft live as one change, once it's on disk. The draft ends even if that's refused. |
| `CANCEL` | Drops the draft, as closing the connection does. |
| `UNDO` | Takes back this connection's last change to the rules and tables, once that's on disk. |
| `PING` | Does nothing. |

- **A name** is parts with `/` between them. A part, like an id, a key or a table's name, is printable
  ASCII without spaces or `/ + # { } =`. Case matters.
- **A filter** is a name in which `+` stands for any one part, and a final `#` for any number of them.
- **A value** is written like `1200`, `-17.25` or `5/9`. It's delivered with `places` decimal places,
  from 0 to 18, or 2 if that's left out. A tie rounds away from zero.
- **A rule** works one way. In its source, `{x}` captures a part. In its target, `{x}` puts that part
  back, and `{table:x}` looks it up. If the table has no such key, the rule doesn't apply.
- **Steps** convert the value, from left to right. Each is `+`, `-`, `*` or `/` and then a number.
- **A conflict** is two chains from one name to another that convert differently, or a circle that
  doesn't come back to the same value. `RULE` and `TABLE` check every possible name, and a refusal
  shows one, with `any1`, `any2` and so on for parts that could be anything.
- **A trace** has `STEP from rule to` for each new name, followed by the whole conversion from the
  start and the exact value. `AGAIN from rule to` leads to a name that was already reached, and
  `MISS from rule table key` is a rule that would apply if the table had that key.

The reasons for `ERR` are `syntax`, `missing`, `in_use`, `conflict`, `too_complex`, `full`, `spoiled`
and `unknown`, which also closes the connection. When the broker closes one for another reason, it
sends one of these if it can.

| Line | Why |
|-|-|
| `BYE slow` | The client fell too far behind (see [Memory](#memory)). What it was sent has no gap, but a reply that was cut short has no `OK`. |
| `BYE storage` | An edit, a `COMMIT` or an `UNDO` couldn't be confirmed on disk. It may have been saved, so look at `RULES` or `TABLES`. |
| `BYE idle` | The client had never subscribed and was silent for an hour, or it left a line unfinished for a minute. |
| `BYE too_long`, `BYE full`, `BYE shutdown` | A line was over 16 KiB, there's no room for another client or for many long unfinished lines, or the broker is stopping. |

### Drafts
A draft makes several edits live at once. Either half of a two-way pair conflicts with the other if
it's corrected alone, so correct both in a draft. This one would mend `gen3` and `back` if they had
been given 273.

    > BEGIN
    OK
    > RULE gen3 kiln/{kiln}/{probe} temp/{probe}/{kiln} +273.15
    OK
    > RULE back temp/{probe}/{kiln} kiln/{kiln}/{probe} -273.15
    OK
    > TRY kiln/north/top 100
    START kiln/north/top = 100
    STEP kiln/north/top gen3 temp/top/north *1 +5463/20 = 7463/20
    AGAIN temp/top/north back kiln/north/top
    OK
    > COMMIT
    OK

Until the `COMMIT`, every request but `TRY` uses the live rules, and others may edit or draft. With no
draft open, `CLEAR`, `TRY`, `COMMIT` and `CANCEL` get `ERR missing`.

- **`COMMIT` carries out the edits in order,** on the rules as they stand then. Removing something that
  isn't there at that point is `ERR missing edit N: ...`, counting from 1.
- **All else is judged on the end result,** so a rule may come before its table. A rule that's left
  without its table is `missing`, too many rules or entries is `full`, and then come `conflict` and
  `too_complex`.
- **A refused edit or a second `BEGIN` spoils the draft.** Until it ends, well-formed edits, `TRY` and
  `COMMIT` get `ERR spoiled`. `RULES` or `TABLES` with anything after it counts as a malformed edit.
  So a file with a typo in an edit changes nothing.
- **`BEGIN` with anything after it leaves a spoiled draft,** whether or not one was open. So the rest of
  that file changes nothing either. `CANCEL` ends it.

### Taking a change back
`UNDO` puts the rules and tables back as they were just before this connection's last change, with
the listings in their old order. Here a factor is typed upside down.

    > RULE gen2 {kiln}/{probe}/F kiln/{kilns:kiln}/{probe} -32 *9/5
    OK
    > PUB K1/top/F 212
    OK
    MSG chart temp/top/north 597.2
    > UNDO
    OK
    > PUB K1/top/F 212
    OK
    MSG chart temp/top/north 373.2
    > UNDO
    ERR missing you have no change to take back

It applies from the next reading on. It replays nothing, and leaves last readings and subscriptions
alone.

- **A change** is one accepted `RULE`, `UNRULE`, `TABLE` or `UNTABLE`, or one whole committed draft. A
  refused request, a cancelled draft and an empty draft don't count.
- **It goes back one step,** and can't itself be taken back. A new connection has nothing to take
  back, so stay connected until you've seen the charts.
- **It never loses someone else's change.** If another connection has made one since yours, you get
  `ERR conflict`, unless they take theirs back first.
- **While you have a draft,** even a spoiled one, it gets `ERR in_use` and leaves the draft as it was.

### Loading a file of rules
A client that closes without reading its replies may lose its later requests. So `cat rules.txt >
/dev/tcp/HOST/PORT` may load only the first few rules. Close just the sending side, as OpenBSD's
`nc -N` does, and read until the broker closes the connection.

    nc -N 127.0.0.1 7400 < rules.txt > replies.txt
    grep -c '^OK$' replies.txt

The count should equal the number of requests in the file, whose last line has to end in a newline.
To load all of the file or none of it, begin it with `BEGIN` and end it with `COMMIT`.

### Saving and restoring the rules
Save the two listings while nobody is editing. The count should be 2, or the file isn't whole.
**The first command overwrites saved.txt even when the broker is down,** so keep an earlier save under
another name.

    printf 'RULES\nTABLES\n' | nc -N 127.0.0.1 7400 > saved.txt
    grep -c '^OK$' saved.txt

To restore them in place of whatever is there, send their lines in a draft. The broker can't tell
that a file is missing, empty or cut short, so these commands check that first.

    if [ "$(grep -c '^OK$' saved.txt)" = 2 ] && [ "$(tail -n 1 saved.txt)" = OK ]; then
      (echo BEGIN; echo CLEAR; grep -v '^OK$' saved.txt; echo COMMIT) | nc -N 127.0.0.1 7400 | uniq -c
    else
      echo "saved.txt isn't whole, so nothing was changed"
    fi

A restore should print only `OK`, with a count that's one more than the number of lines in saved.txt.

## Memory
### What to set
Set `STET_MEMORY` to the most memory that the broker may use, or it may use all of the machine's.

    STET_MEMORY=256M tmp/main --listen 127.0.0.1:7400 --data data

This table shows what was measured to fit together, with no rules and names like `g1/K7/p3`. Rules,
tables and longer names take more. Clients get half of memory at most, and each has 96 KB kept for it.

| `STET_MEMORY` | Published names | Clients |
|-|-|-|
| `64M` | 85,000 | 120 |
| `128M` | 100,000 | 600 |
| `256M` | 100,000 | 1,300 |

If clients get `ERR full the broker is short of memory` or `BYE full`, give the broker more, or
`FORGET` the names that are no longer used.

### What a client sees
With enough memory, a client may fall 16 MiB behind and lose nothing. Past that, it gets `BYE slow`.
As memory runs short, these things happen in turn.

1. **The clients that are behind are cut off** with `BYE slow`, and lose what was waiting for them.
   Those are the ones that have over 64 KiB waiting, or have left a long reply unread for 2 s. Such a
   tool should connect and subscribe again, which gets it the last readings.
2. **Older changes lose their `UNDO`,** which then gets `ERR full`. The newest change keeps it.
3. **Requests get `ERR full`.** Large drafts are refused first, then new names and subscriptions, then
   edits, and last listings and traces. A `SUB`, an edit or a new client may first wait a few seconds
   for others to catch up. A refused request can be sent again later, but a refused edit spoils its
   draft, and a refused `COMMIT` ends it.

A new client that there's no room for gets `BYE full` as it connects. One that was let in and keeps up
stays connected. It can report the names that are already kept, unless memory has run out altogether.
NOTES.md has the finer rules.

## Limits
A name has up to 16 parts of 64 characters, a number 40 characters, and a rule 8 steps. There can be
1,000 rules, 50,000 table entries, 100,000 published names and 1,000 subscriptions for each client.
A draft holds 100,000 edits and 16 MiB of their lines, not counting line ends.

An edit is refused as `too_complex` if a reading might get over 256 names, if a chain's conversion
would need numbers of over 1,024 bits, or if the check would take more than a few seconds or find
over 250,000 chains. A chain counts once for each combination of keys that it looks up, so rules in
both directions between three generations fit some 25,000 probes. Even one rule can be too much:
`RULE r {k}/{p}/F {p}/{kilns:k}/C` is `too_complex` with 9,000 entries in `kilns`.

### What takes time
- Each edit checks and saves all the rules and tables, so put many entries on one `TABLE` line, or many
  edits in one draft.
- Every `PUB` pays for every subscription, so one wildcard is better than many single names.
- Everyone waits while a reading is followed through the rules, and that work has no limit of its own.
  It takes microseconds for three generations. The worst rules that are accepted, 1,000 that each apply
  to all 256 of a reading's names, take about 3 s for each `PUB`.
- A `SUB` follows every last reading, however narrow its filter is. For 100,000 ordinary ones that takes
  from 0.1 s with two rules to 1.2 s with 1,000, and for each of the worst it takes those 3 s again.
- `SUB`s take turns at being prepared, and one keeps its turn even after its client hangs up. A client's
  readings keep coming while its `SUB` or its edit waits.

### What to watch for
- Two keys with one value, as in `TABLE kilns K1=north K2=north`, mix two kilns' readings under one
  name. The broker accepts that without a warning.
- After a crash, the broker may start on a data file that has been cut short, with confirmed edits
  missing.
- A tool that reads a long reply at about 2 KB a second may be reset in the middle of a line, so don't
  trust a last line that has no line end.
- An `UNDO` that gets `BYE storage` can't be sent again, since its connection has ended.
- A file that has drafts can't be wrapped in another draft. Its first draft would be refused, and its
  later ones would go live by themselves.

## What's proved
In short, the compiler proves that accepted rules never conflict, that following them always ends, and
that each reading is queued under the right names with its exact value. Reading requests, writing to
sockets, saving to disk and running short of memory are only tested. `stet prove` checks the proofs,
and `stet test --thorough --scripts` runs the tests.

The proofs are about the broker's parts, each on its own. They start from requests that have been
parsed, and from the meaning of a rule and of a chain in src/rule.stet and src/meaning.stet. They rely
on the claims of Stet's libraries, and say nothing of a request that panics or runs out of memory.

**Rules**
- A rule makes exactly the name that its source, its target and the tables call for, or else none.
- Under rules that were accepted, any two chains from one name to another give the same value, for
  every name and value. That holds for an empty rulebook, and every edit or `COMMIT` keeps it so,
  whatever others did since the `BEGIN`. Rules that an `UNDO` or a restart brings back aren't checked
  again.
- Under those rules, no reading has over 256 names, so following them never stops at that limit.
- Following the rules always ends, even in circles. It finds every name that a chain leads to, once
  each, and no other.
- An edit, alone or in a draft, adds, replaces or removes the rule or the entries that it names, and no
  others. `CLEAR` removes them all. That the result then goes live is only tested.
- An edit or a `COMMIT` makes an exact record of the rules and tables that it replaced. Taking it back
  restores just what's in that record, and is refused while a later change stands. Counting each
  change, and using the right connection's record for an `UNDO`, are only tested.

**Values**
- Until it's rounded, a value is the exact result of every chain that leads to its name.
- Rounding is never off by more than half of the last place, and a tie goes away from zero.
- Two conversions count as different only if they differ on some value. That takes as given that the
  library's greatest common divisor is right, which is only tested. Refusing conflicts doesn't need it.

**Delivery**
- A `PUB` queues its reading for each subscription under every name that it matches, and under no
  other, behind what was queued before. The exception is a client that's marked as too far behind, for
  which nothing more is ever queued. Queuing it just once is proved if each client is visited once.
- A `PUB` leaves writing the lines to each client's own task. It queues no more items for a client than
  the reading has names, however many subscriptions the client has.
- A `PUB` becomes the newest reading of its published name, and leaves the others alone. Unless memory
  has run out altogether, a well-formed one is refused only for lack of room for a new name. Telling
  when it has run out is only tested.
- When the broker frees a client's backlog or reply to get memory, that client was over 64 KiB behind,
  was marked as too far behind, or was found to have stopped reading a reply. Nothing more is then
  queued for it, and the other clients' queues and replies are left alone.
- A `SUB` looks through all the last readings. It picks each matching name once and no other, with the
  exact value of the newest reading that leads there.
- Subscribing, unsubscribing, being sent readings and leaving don't change the last readings, or the
  other clients' subscriptions and queues. But making room for a `SUB` may cut off those that are
  behind. `FORGET` changes only the name that it's given.
- Replies that are ready go out before an edit or a `SUB` begins. Picking a `SUB`'s last readings never
  writes to a socket.

Some facts that these need are checked on every call, and a request that broke one would panic. Among
them are that a rule's source has at most 16 parts, that a chain's target uses only parts that its
source captured, that reducing a fraction leaves no remainder, that no two rules have one id, and that
putting a draft's result in order takes each rule and entry once.

## What's only tested
No proof covers these statements, but tests check them.

**Rules**
- Requests and rules are read as this page says, and steps such as `-32 *5/9` become the right
  conversion. Names, numbers and traces are written correctly, and the other limits are kept.
- Nothing but a conflict is refused as one. This is compared with a plain model that tries every name
  of a small world, which has two tables, names of up to four parts, and fractions such as 5/9.
- A `COMMIT` carries out just the lines that were noted, is `missing` or a `conflict` when it should be,
  and leaves the listings in the right order. This is compared with a plain model too.
- Drafts are opened, spoiled and dropped as this page says, so a slip in a file changes no rule. Nobody
  sees a draft before its `COMMIT`, and `TRY` says what `TRACE` then would.
- An `UNDO` takes back the right change as clients edit, undo and leave, which is compared with a plain
  model. It's refused during a draft.
- A confirmed edit survives a crash or a power failure, a draft or an `UNDO` is saved whole or not at
  all, and a refused one changes nothing.

**Delivery**
- A `PUB` visits each client only once, and all that's queued comes out again, once and in order, even
  from a long backlog that was packed into bytes. This is compared with plain lists.
- The last readings that a `SUB` picked are kept and written out unchanged.
- A client is woken and sent what's in its queue, with no gap or repeat between last and live readings.
- A `PUB` or a `SUB` that overlaps an edit, a `COMMIT` or an `UNDO` follows either the old rules or the
  new ones.
- Readings keep coming while a request waits, and a tool that reads isn't cut off for those that were
  held back.

**Memory**
- A backlog is measured correctly. A client is marked as too far behind only past 16 MiB, or past 64 KiB
  when memory is short, and is then disconnected.
- Memory counts as short in time, the right clients pay, and that frees enough. A `SUB` is either
  answered in full or refused.
- A client is let in only if there's room, and full memory doesn't drop it. The room that's kept for
  each was measured, and isn't a bound.

A test also takes this page's example sessions, and its commands for saving and restoring, and runs them.
