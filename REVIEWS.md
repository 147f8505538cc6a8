# Reviews

## 2027-01-07, at 4525661
I found three bugs. None loses or changes a stored byte. Times are from the built server, on 4 cores.

### What I tried
These all gave the right answers:
- 45,000 random descriptions against a model of a rotating machine, with and without ids and quotas, with overlapping writes, kills, and data that looks like the protocol. The model checked RESUME, READ, TAIL, USAGE and which copies were dropped.
- Four connections writing 1.9 GiB under a 30 MiB quota, with two readers and 37 kills. 21 copies were dropped in mid-reply. The disk held at most 167 MiB.
- Odd requests, wrong tokens, another sender's log, a file of 2^50 bytes, 100 identical files, an ASK of 80,000 lines, a copy that's dropped during ASK, and README.md's example.
- Writes at 500 bytes a second, readers at 10 KB a second, a pause of 280 s after ASK, and an idle connection.
- Store files that were cut short, changed or removed, a data folder behind a link, and a second server on the same folder. Damage that mattered gave exit code 4 or `ERR down`, and never wrong bytes.

I didn't try a full disk, a power failure, or data from an older build.

### Bugs
**1. A write that has to drop very many copies never succeeds, and each try stalls other senders for minutes.**
- *Input:* With no quota, `web` stores 20,000 finished generations of 100 bytes in each of 50 logs, as two years of hourly rotation might. Restart with `QUOTAS=web:1000:10000000`. `web` describes a new 3-byte file, and writes it. A second later, `db` sends a 3-byte file of its own.
- *Right:* `OK 3`, since README.md says that copies are dropped until the write fits. It should take under a minute: lowering the same quota in ten steps dropped the same copies in 27 s, all told. README.md advises such steps, but warns only that other writes wait.
- *Got:* `ERR down` after about 3 minutes, with nothing dropped, and `db` took 119 s. A retry, which is what `down` asks for, did the same. Smaller drops succeed, but the time grows with about the square of their number: 3 s for 100,000 copies, 10 s for 200,000, 36 s for 400,000 and 89 s for 600,000.

**2. TAIL through many generations is up to 170 times slower while others read, and far slower than READ of the whole log.**
- *Input:* The log `quiet` has one closed file, `"only line\n"`, and then 99,900 empty ones. The log `hourly` has 8,700 closed files of 10 short lines each. Other readers keep reading a third log, of 128 MiB, with READ.
- *Right:* About as long as READ of the same log, at worst. The ticket says that a few ordinary lines should be quick, and README.md gives 0.4 s for a log like `quiet`.
- *Got:* These times. The lines are right, but nothing is sent until the search ends, and test/client.py gives up after 60 s.

| Request | No other reader | One | Two |
|-|-:|-:|-:|
| `TAIL web quiet 1` | 0.6 s | 44 s | 100 s |
| `READ web quiet` | 0.3 s | 2.4 s | 2.8 s |
| `TAIL web hourly 100000` | 0.5 s | 12 s | 16 s |
| `READ web hourly` | 0.3 s | 1.7 s | 1.8 s |

**3. If two descriptions are held up on an abandoned connection, the second undoes a newer one.**
- *Input:* Connection A signs in as `web`. Without waiting between them, it sends FILES for the new log `p`, with `a open "p1\n"`, and for the new log `q`, with `a open "q1\n"`. The network holds both up. Connection B sends `a open "p1\np2\n"` to `p`, and `a open "q1\nq2\n"` to `q`. Then A's two requests arrive, and B sends `q`'s file again.
- *Right:* Neither changes anything, and `q` has one generation. README.md says that `ERR stale` "keeps a description that was held up on an abandoned connection from undoing a newer one". Its sentence before that, "or last sent FILES", allows what happened, but nothing tells a sender to wait for each reply.
- *Got:* `ERR stale` for `p`, but `RESUME 1` and `2 0 new` for `q`. In the end, `READ web q` gives `GENERATION 1 cut 6 6 a` with a `GAP 6 ?` where nothing was lost, and then the same six bytes as generation 2. `TAIL web q 4` gives each line twice.

### For the owner to decide
These look deliberate, and NOTES.md or README.md gives them. I saw each, and each could hurt a user.
- **Whole files can be lost with no gap.** With no ids, send `a open ""`, and come back with only `"day 8\n"` and `"day 9\n"`. Day 8 takes generation 1, and nothing marks days 1 to 7. Even with ids, send day 1 as `closed` and come back with only day 9: both are `complete`, with no gap between them.
- **With no ids, a new file with exactly the old one's bytes isn't stored.** So a job that replaces its log with `"ok\n"` on each run seems to have run once.
- **One description that leaves a file out has it stored again,** after a `GAP n ?`, even with the same id. A log folder that's unmounted for a moment would do that. Readers get the lines twice, and both copies count toward the quota.
- **So can an older file that's described late.** Send `a open "H\n"` with an id. Then describe an older file that has the same header, and `a` with that id and more rows. Its generation is cut, with a `GAP 2 ?`, and it begins another.
- **TAIL can give old lines with no sign that newer ones are on their way.** Send `a.1`, and describe `a open` with 36 bytes but write none, as when its quota is full. `TAIL web app 1` gives only `a.1`'s last line, under `complete`. The ticket asks for that, but only LIST or READ shows that the server is behind.
- **A very slow reader is cut off, though it's still reading.** At 2 KB a second, READ and TAIL were reset after 65 s. NOTES.md gives the rule as "a minute of not reading a reply", but the server library sees progress only in large steps.

## 2027-01-07, a second review, at 2839ba5
I found three more bugs. The first can cost confirmed bytes, if the sender has a quota. The code hasn't changed since the review above, so its bugs are still open.

### What I tried
I looked where that review didn't. These all gave the right answers:
- Data from three older builds (a205c9a, 58e2946 and 99d7d4b), read, resumed and dropped under a new quota, and an old store of 1,000,000 generations. Going back to an older build either worked, or was refused with exit code 2.
- A full disk, and failing syncs, reads and opens, injected with strace under three connections that were writing and dropping. Writes worked again within a second, and after a kill, every confirmed file was exact or dropped, and USAGE added up.
- 17 GiB through a 6 GB quota, with 256 MB of memory. No write failed or took much over 2 s, and the disk held about 8 GiB at most.
- 150 senders and then 150 readers at once, a restart with memory full, 800 strangers who never sign in, and SIGTERM during a write and a read.
- Writes, descriptions of 100 alike files, and logs of 40-byte writes, beside up to eight busy readers.
- Clients that close their sending side early, CRLF, and odd tokens and settings. A token that has a space or is over 2,041 bytes is accepted at the start, but can never sign in.

I didn't try a real power failure, or a disk that's really full.

### Bugs
**1. If another connection's write overtakes a description, the file is cut and stored twice. Under a quota, that drops a good copy.**
- *Input:* `QUOTAS=web:20:9`. Connection A sends `a.1 closed "monday\n"` and `a open "one\n"`, each with an id. Connection B then signs in, and looks at the same two files. `a` grows by `"two\n"`, and A writes that, and gets `OK 8`. Then B's description arrives, with `a` at 4 bytes, and B sends all of `a`, as RESUME tells it to. Both are truthful, and wait for each reply. This is what happens when a sender's new process starts before its old one has stopped.
- *Right:* `ERR stale`, or generation 2 resumed. The log should end with `a.1` and one copy of `a`, which is 15 bytes. The file only grew, SPEC.md says that resending never duplicates a byte, and NOTES.md's list of files that are stored again doesn't have this case.
- *Got:* `3 0 new` for `a`. `READ web app` then gives `GENERATION 1 dropped 0 7 a.1`, `GENERATION 2 cut 8 8 a` with a `GAP 8 ?` where nothing was lost, and the same eight bytes as generation 3. So `"monday\n"` is gone, to make room for a duplicate. With no quota, the gap and the duplicate are the same.
- *How often:* It needs no slow network. I handed a real file over between two copies of test/client.py on the loopback address, with ids. It happened in 21 of 100 handovers at 100 lines a second, and in all 100 at 1,000 lines a second. With no ids, that client describes a file faster, and it never happened in 200.

**2. Through a tunnel, a single held-up description undoes a newer one.**
- *Input:* A sender connects through a relay, which accepts at once but takes a second to reach the server. It sends its greeting and FILES together, as README.md's example does, with `a open "one\n"` and an id. It hears nothing, and hangs up. On a new connection that isn't held up, it sends `a open "one\ntwo\n"` with the same id. Then the relay delivers the first, and the sender sends its file again.
- *Right:* The old description changes nothing, and the log has one generation. README.md advises a tunnel, and says that `ERR stale` "keeps a description that was held up on an abandoned connection from undoing a newer one". Nothing tells a sender to wait for `OK web` before it looks at its files. Unlike bug 3 above, this takes only one FILES.
- *Got:* `2 0 new` for the abandoned description, and `ERR stale` for the live connection. In the end, `READ web app` gives `GENERATION 1 cut 8 8 a`, a false `GAP 8 ?`, and the same eight bytes as generation 2.

**3. With many generations, a sender inside its quotas uses up to four times the disk that README.md says to allow.**
- *Input:* `QUOTAS=web:1000000:1000000`. In each of 50 logs, describe 20,000 different closed files, 100 at a time, and write none of them. Each has a 255-character name, a 30-character id and eight samples.
- *Right:* At most 503 MB, by "How much disk to allow", which counts bytes and writes but not generations. An owner who sizes the disk by it could have it fill, and that stops every sender.
- *Got:* 2,084 MiB at the most, and 757 MiB afterward. With 21-character names and two samples, it was 605 MiB, and 367 MiB afterward.

### For the owner to decide
I saw each of these. The first two follow README.md's rules, but could hurt a user.
- **A file that can never fit still has good copies dropped for it.** With a quota of 10 MB, send a closed file of 3 MiB, and then one of 20 MiB to another log. The first is dropped, and the second sticks at 9 MiB with `ERR full`, though its description gave its length.
- **Sending an old file late drops newer ones.** With `web:12:99`, send `a.1 closed "tue\n"` and `a open "wed\n"`, and then those with `a.2 closed "mon\nmon\n"` in front. Tuesday is dropped, and Monday is kept.
- **Once a small memory limit is full, a long log can't be listed.** With `STET_MEMORY=64M`, describe files until `ERR full`, which took 91,600 in one log. LIST of that log then has its connection reset, with no `ERR`, and still did 40 s later. That's the server library stopping a request for memory. At 256M, a log of 90,000 could still be listed.
