# Growing Log Receiver

A TCP server that keeps exact copies of log files while they grow. When a sender comes back after an absence, the server works out which stored copy each of its files continues, through rotation, truncation and renaming, and says where to resume. Readers get each log's generations in order, with known gaps marked.

## Running it
Build it with `stet build`, and give each client a name and a random token. For several, put commas between them.

    export SENDERS=web:change-this-sender-token READERS=ann:change-this-reader-token
    tmp/main --listen 127.0.0.1:7000 --data data

A sender can write only its own logs, and a reader can read them all. There's no TLS, so use a private network or a tunnel.

In another bash shell, this sends a file, comes back once it has grown and been rotated, and reads the log:

```bash
sum() { printf "$1" | sha256sum | cut -c1-64; }
sign_in() { exec 3<>/dev/tcp/127.0.0.1/7000; echo "$@" >&3; head -n 1 <&3; }  # waits for OK
talk() { cat >&3; timeout 1 cat <&3; exec 3>&-; }

sign_in SENDER change-this-sender-token
talk <<END
FILES app 1
app.log 4 open 0+4=$(sum 'one\n')
WRITE app 1 0 4 $(sum '')
one
END

sign_in SENDER change-this-sender-token
talk <<END
FILES app 2
app.log.1 8 closed 0+2=$(sum 'on')
app.log 0 open
$(sum 'one\n')
WRITE app 1 4 4 $(sum 'one\n')
two
END

sign_in READER change-this-reader-token
talk <<END
READ web app
END
```

It prints these, one after another:

    OK web        OK web           OK ann
    RESUME 1      ASK 1            GENERATION 1 complete 8 8 app.log.1
    1 0 new       1 0+4            DATA 0 8
    OK 4          RESUME 2         one
                  1 4 renamed      two
                  2 0 new          GENERATION 2 growing 0 0 app.log
                  OK 8             END

test/client.py is a small sender and reader for real files.

## Quotas
    export QUOTAS=web:5000000000:50000,db:800000:900

Each entry gives a sender a quota of bytes and one of generations, across all its logs, from 1 to 2^50. A sender that isn't listed has none, and nothing of its is ever deleted. A malformed entry, a repeated name or one that isn't in SENDERS stops the start with exit code 2. Data that's already stored counts. Quotas may change between starts, and starting drops nothing.

**Bytes.** If a write's new bytes wouldn't fit, the server drops that sender's `complete` or `cut` copies, whole, until they do. Each time it takes the first such copy in the log that holds the most bytes, of the logs that have one, and a tie goes to the first name. If dropping them all wouldn't be enough, the write gets `ERR full` and drops nothing. A dropped generation keeps its number and place, and its file is still recognized, so it isn't sent again.

**A file that's larger than the whole quota** can never fit. Once its generation's `length` is more than the quota, open or closed, a write that would add to it gets `ERR full`, and stores and drops nothing. LIST shows that length. Raise the quota and restart, or give up the rest of the file by leaving it out of the next description, which marks a gap. The server knows only the length that it was told, so an open file can still outgrow the quota between descriptions, and have copies dropped for it as it does.

**Generations.** Every one counts, even if it's dropped or empty, since each keeps up to about 750 bytes of memory for good. A description whose new generations would pass the quota gets `ERR full`, and only raising the quota ends that. So allow for years of rotations.

**When unfinished files fill a quota,** writes get `ERR full`, since a `growing` or `arriving` copy is never dropped. LIST shows which they are. Raise the quota and restart, or have the sender finish them:
- Rotate an open file, and describe it as `closed`. It can be dropped once all of it has arrived.
- If the rest of a file can't fit, leave it out of the next description. It's then `cut`, and can be dropped, so read what you need of it first.

To stay clear of this, rotate early enough that the open files of all a sender's logs fit well inside its quota.

**How much disk to allow.** Add up the quotas, and about 120 bytes for each write that they hold. Allow three times that, and 500 MB more for the store's reserve and journal. Generations come on top, at about 650 bytes each, or 2,200 with the longest names and eight samples. So it's three times the quota for large writes, and about seven times for 100-byte lines that are written one at a time. Space comes back in the background, which took under a minute in each of these runs. The sizes are in MiB, without the reserve of up to 350 MB.

| What was sent | Quota | Most on disk | Afterward |
|-|-:|-:|-:|
| 5,000 MiB, in files of 100 MiB | 1,024 | 1,758 | 1,364 |
| 4,000 MiB, in files of 10 MiB, on 40 connections | 1,024 | 2,104 | 1,304 |
| One file of 3 GiB, which was then dropped | 3,072 | 3,244 | 2 |
| A million 100-byte lines, which took 191 MiB, and then a file as large. Both were dropped | 95 | 497 | 22 |

A full disk refuses writes whatever the quotas are, and a refused write drops nothing.

**Other writes wait while one makes room,** for a time that's about in proportion to the copies that it drops. A million at once took 6 s, with the server's memory peaking at 850 MB, and four million took 42 s. To keep the wait short, lower a large quota in steps. A write that drops one took about 2 ms among 10,000 logs, and 20 ms in a log of 100,000 generations.

## The protocol
A *log* is a series of files on one machine. A *generation* is the life of one of them, from its first byte until it's emptied or deleted, whatever it's renamed to.

Lines are words with single spaces between them. Names are 1 to 255 visible ASCII characters, and checksums are SHA-256 in hex. A client begins with `SENDER token` or `READER token`, and gets `OK name`.

### Senders
**`FILES log count`** describes all of a log's files, up to 100, **oldest first**. That's the order in which they began, and not that of their last writes. Send it on connecting, and whenever the log rotates. A line follows for each file:

    name length open|closed id=word start+size=checksum …

A file is `closed` if nothing will write to it again. So keep a renamed file `open` until its writer has let go, and call a finished copy `closed` at once. Leave out a copy until its original has been emptied, and a compressed form of a file that was sent, or their rows are stored twice. A file that isn't empty has 1 to 8 samples of up to 4,096 bytes. Always sample its first bytes, and its last are a good choice too.

The id is optional, file by file. Its word is 1 to 64 visible ASCII characters, compared exactly. A generation remembers the id that its file had in the latest description that got RESUME, or that it had none. If a file and a generation both have an id, and they differ, the file never continues that generation. Otherwise ids decide nothing: two files may have the same one, and an equal id saves no checksum. Readers don't see ids.

- **A good id is the inode together with the birth time,** as from `stat -c %i-%.9W`. It stays the same through a rename, and a later file that reuses the inode gets another.
- **Without ids, whole files can be lost with no gap.** If you go away while the open file is empty or holds only a header, and it's filled and deleted meanwhile, a later file is taken for it. So is a file that has exactly the bytes of the one that it replaced. A file that's emptied in place keeps its id, so ids don't help there.
- **Give none where a log is rotated by copy and truncate.** The copy has another id, so it would be stored again.
- **After moving the files to another disk, describe them once without ids,** and wait for RESUME. Their ids have changed, so otherwise they'd all be stored again.

If a file looks like any stored copies, the server replies **`ASK count`**, and that many lines of `file start+size`, where the first file is 1. Some may be about the other files, to learn whether they share a header. Read them all, and then send a line for each with that stretch's checksum, or `-` if the file has changed meanwhile.

Then it replies **`RESUME count`**, and for each file `generation offset new|same|renamed`.

It replies `ERR stale` instead, and changes no generation, if another connection has described the log or added bytes to it since this one was opened or last sent FILES for that log. Look at the files afresh, and send FILES again.
- If the other has described the log, it keeps its right to write. So a description that was held up on an abandoned connection can't undo a newer one.
- If it has only added bytes, the refusal counts as a description, and ends that right. So a sender's new process takes over at its second try, however fast the old one writes.

**Wait for `OK name`, and for the RESUME or `ERR` that ends your last FILES for a log, before you look at that log's files.** The server can't know how long a greeting or a request was held up on its way. So if you look sooner, it may take an old description for a new one, and store a file twice after a false gap. Once you've looked, send FILES before any more WRITEs to that log. Your own writes never make it stale, so a file that's shorter than they made its copy is taken to have been emptied.

**`WRITE log generation offset size seam`** is followed by `size` bytes, up to 1 MiB, with no newline after them. `seam` is the checksum of the file's 1,024 bytes before `offset`, or as many as there are. Get them in the same read as the data, so the server notices if the file was emptied and refilled. A write may overlap what's stored, and an open file may grow past its described length. The reply, `OK stored`, is the copy's size, and comes once that's on disk.

If a file is shorter than you described it, send FILES again and don't write. It has been emptied, and while the copy is empty too, no seam can show that. If it has already grown as long again, the sample of its first bytes shows it, so have the first write cover that sample.

### Readers
Each of these replies ends with a line `END`.

| Request | Reply |
|-|-|
| `LOGS` | `LOG sender log` for each log |
| `READ sender log` | For each generation, oldest first, its heading, data and gaps |
| `READ sender log generation offset` | The same, from that position on |
| `TAIL sender log count` | As READ, but only the last `count` lines, from 1 to 1,000,000, or all of them if there are fewer |
| `LIST sender log` | Just the headings and gaps |
| `USAGE sender` | `BYTES held quota` and `GENERATIONS count quota`, with `-` for no quota |

| Line | Meaning |
|-|-|
| `GENERATION number progress stored length name` | The server has the first `stored` of the `length` bytes that it knows of |
| `DATA offset size` | That many bytes follow, with no newline after them |
| `GAP start end` | These bytes were written, and will never arrive |
| `GAP start ?` | The sender never saw this file's end. Anything from here to the next generation is lost, which may be nothing, or whole files |

Progress is `growing` (the file is open), `arriving` (it's closed, and has bytes left to send), `complete`, `cut` (it has gaps), or `dropped`. A generation that's complete or cut gets no more bytes, and can only become dropped.

A dropped generation has `stored` 0, then `GAP 0 length`, and `GAP length ?` if it had that gap. READ gives those lines from any offset up to its length. If it's dropped while you read it, its data may stop early, with a `GAP` from there to its length, and the reply goes on.

Reading from a position skips everything before it, where an older generation may still be getting bytes, or a late one may have been put. So to follow a log, use LIST to see which generations have grown.

**TAIL** counts lines back from the end of the listing, through as many generations as it takes. A line ends with a newline, or where its generation's stored bytes end, and may be blank or of any length. The lines come oldest first, at their own offsets. They're those that the log had when the request was taken up, however it grows meanwhile.

A generation with no lines or gaps to show gets no heading. Every gap after the first line is shown, and so are the earlier ones if the log has fewer than `count` lines. A dropped copy has no lines, and any that are dropped once they've been counted become a gap.

The time goes by the length of the lines and the number of generations, and not by the log's bytes. The last 10 lines of 256 MiB took under 1 ms, and the last line of 100,000 generations took 4 ms, or 0.1 s if they were all empty. Going back through many short generations takes about as long as READ of them all, even while others read. Nothing is sent until the first line is found, which took 11 s for a line of 4 GiB. Writes go on meanwhile.

### Errors
A rejected request gets `ERR word`. The first three also close the connection.

| Word | Meaning |
|-|-|
| `bad` | The request is malformed, over a limit or for the other role |
| `denied` | The client didn't begin with a valid token for its role |
| `down` | Try again later. A change may or may not have been saved, and it's safe to repeat |
| `changed` | The file isn't the one that was described. Send FILES again |
| `stale` | This connection hasn't described the log, or another has since described it or added to it. Send FILES again |
| `ahead` | The offset is past the end of the copy, or of a dropped generation's length |
| `ended` | The generation's file is gone or was cut short, its copy was dropped, or the write passes a closed file's end |
| `missing` | There's no such log or generation, or USAGE's name isn't in SENDERS and has no logs |
| `full` | The disk, memory or a quota is used up, and nothing was added |

## What's proved and what's tested
The proofs say what a call has done if it returns, and not how long it takes. They trust the store library, and treat equal checksums as equal bytes.

They show that the server follows the evidence. They can't show that the evidence tells every new file from an old one, or reveals every loss. NOTES.md lists the cases where it doesn't.

**Proved of every change to the stored data** (`State.rules` in src/state.stet):
- A stored byte is never changed, and is removed only if its copy has been dropped. A log is never removed, and a generation's saved place in the order never changes.
- A copy only grows until it's complete or cut. Its size, length and progress are then final, except that it may be dropped, for good. No other copy is ever dropped.
- Unless it's dropped, a copy has exactly the number of bytes that it counts as stored, with no hole. No two logs share a generation. Each generation is either in its log's latest description, once, or is *gone*, which means that its sender no longer has the file.

The first two are also checked on every change as the server runs. The third is proved of a new store and kept by every change, and the proofs below rely on it.

**Proved of a description** (src/generations.stet, src/matching.stet, src/state.stet and src/proofs/state.stet):
- Nothing is chosen until each file has been asked about every copy of its log that its id, length, state and samples fit. That leaves out generations that are gone, and copies that would share no bytes with it.
- A file resumes a copy only if its sender gave that copy's checksum, up to the offset in RESUME. That's the whole copy, unless the generation will take no more bytes. An empty copy needs no such checksum, and a dropped one needs the checksum that was taken as it was dropped.
- An open file that's shorter than before never continues its old copy.
- A file never resumes a generation that has a different id. If an open generation has an id, and every file has a different one, it's left with a `GAP n ?`.
- An id can only rule a copy out. Otherwise the file has to pass the same checks as with no ids.
- Dropping a copy doesn't change which ids, lengths and states fit it, the checks that a file has to pass, or the offset that it resumes from.
- No two files go into one copy, no file goes into two, and matched files keep their order. Of the ways to pair the files that passed their checks, none has better evidence than the one chosen, as NOTES.md measures it.
- What's recorded is what was decided. A file with no match begins a new generation, and a generation with no match is gone. A matched generation takes its file's id, or has none if the file has none. No write changes an id.

These cover a log that doesn't change while its sender is being asked. That no other connection can describe it or add to it unnoticed meanwhile is only tested. A write to another of the sender's logs can still drop its finished copies then.

Also only tested are which files are asked whether they share a header, and refusing a description that arrives late or that a write has overtaken. src/main.tests checks those refusals against a model of overlapping connections, and test/handover.py with a real file.

**Proved of a write** (`State.write`):
- It passes just when all of these are true, though saving it may still fail:
  - The log hasn't been described again since its connection's last RESUME for it.
  - The generation still takes bytes, and the write leaves no hole and doesn't pass a closed file's end.
  - Its seam and its overlap agree with the copy, and its bytes agree with any of the description's samples that they complete.
  - If it has new bytes, they can fit in the quota, and the generation's known length is no more than the whole quota.
- Otherwise it gets the error for its case, and `full` only if there's no other.
- The copy is then its old bytes and the write's bytes beyond them, each once and at its own offset. The size that's confirmed is that copy's, and comes only after the store has accepted the change.

One refusal comes before those rules, and is only tested. Once a write gets `ERR changed`, even a correct one to that log gets `ERR stale`, until the connection describes the log again.

**Proved of quotas** (`State.write`, `State.record_files` and src/state/dropping.stet), going by the running totals in src/ledger.stet:
- A write that adds bytes, or a description that begins generations, leaves its sender's total within that quota.
- A write drops copies only if it passes and its new bytes wouldn't otherwise fit. They're its own sender's, and were complete or cut before it.
- No copy is dropped for a generation whose known length is more than the whole quota.

That those totals are the real ones is only tested, against a slow model in src/models/quotas.tests. So are which copies go, and that no more go than are needed. That a drop changes no RESUME is tested in src/models/machine.tests, and that the disk space comes back in test/quotas.py. slow/mass_drop.py and slow/lower_quota.py, which are run by hand, have one write drop up to a million copies.

**Proved of reading** (src/content.stet, src/generations.stet and src/tail.stet):
- Any stretch that's looked up in a copy is the bytes that were stored there, and any checksum of one is their SHA-256. That a lookup has found all of its bytes is checked on every call.
- Once a generation is complete, cut or dropped, every byte that it's known to lack is in a gap, and no byte that it holds is. If its end was never seen, it has a `GAP n ?` too.
- TAIL searches backward in steps. Each step counts exactly the lines that begin in the bytes that it passes, and if it has enough, it stops at the start of one.

Putting those into a reply is only tested. That includes that READ, LIST and TAIL give the right generations in the right order, with all of their gaps, and that DATA skips no byte and has the right offset. It also includes that TAIL's steps add up to the log's last `count` lines, and leave out any that are written meanwhile. src/tail.tests checks that against a slow model, test/tail.py on large logs, and test/busy_tail.py beside busy readers. slow/long_search.py, which is run by hand, has searches that last over a minute.

**Proved of who may do what** (src/talk.stet, src/sending.stet and src/main.stet):
- A reader's requests are served only after a reader's token, and change nothing.
- A connection describes and writes only as the sender whose token it gave. Those requests leave every other sender's logs, generations and bytes as they were, though a write may help to clear away any sender's dropped copies.
- Whether a write passes, and its size or error, doesn't depend on another sender's logs. All senders share the disk and memory, so one can still cause another's `full`, or slow it down.

**The rest is only tested:**
- reading the tokens and quotas from the settings, parsing requests, and formatting replies
- that a request goes to the log that it names, under its sender's quota, and that each answer goes with its question
- races between connections, and the gap for a copy that's dropped while it's read
- surviving crashes and a full disk, and counting data from before there were quotas
- that ids which never differ change no reply, and that the reply to a description doesn't depend on another sender's logs.

Two tests compare the server with a model of a machine that rotates its log. In src/main.tests, every file can be told apart, and the real server runs through crashes. In src/models/machine.tests, files may be empty or hold only one of two headers, stay open after a rename, or be deleted from the middle. Unless each file has an id of its own, that model excuses the limits that NOTES.md lists for files with no rows: one may be taken for another that vanished, and the files before a header that only one file has may be out of order.
