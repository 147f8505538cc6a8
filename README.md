# Growing Log Receiver

A TCP server that keeps exact copies of log files while they grow. When a sender comes back after an absence, the server works out which stored copy each of its files continues, through rotation, truncation and renaming, and says where to resume. Readers get each log's generations in order, with known gaps marked.

## Running it
Build it with `stet build`, and give each client a name and a random token. For several, put commas between them.

    export SENDERS=web:change-this-sender-token READERS=ann:change-this-reader-token
    tmp/main --listen 127.0.0.1:7000 --data data

A sender can write only its own logs, and a reader can read them all. There's no TLS, so use a private network or a tunnel.

In another bash shell, this sends a file, comes back once it has grown and been rotated, and reads the log:

```bash
sum() { printf "$1" | sha256sum | cut -c1-64; }
sign_in() { exec 3<>/dev/tcp/127.0.0.1/7000; echo "$@" >&3; head -n 1 <&3; }  # waits for OK
talk() { cat >&3; timeout 1 cat <&3; exec 3>&-; }

sign_in SENDER change-this-sender-token
talk <<END
FILES app 1
app.log 4 open 0+4=$(sum 'one\n')
WRITE app 1 0 4 $(sum '')
one
END

sign_in SENDER change-this-sender-token
talk <<END
FILES app 2
app.log.1 8 closed 0+2=$(sum 'on')
app.log 0 open
$(sum 'one\n')
WRITE app 1 4 4 $(sum 'one\n')
two
END

sign_in READER change-this-reader-token
talk <<END
READ web app
END
```

It prints these, one after another:

    OK web        OK web           OK ann
    RESUME 1      ASK 1            GENERATION 1 complete 8 8 app.log.1
    1 0 new       1 0+4            DATA 0 8
    OK 4          RESUME 2         one
                  1 4 renamed      two
                  2 0 new          GENERATION 2 growing 0 0 app.log
                  OK 8             END

PROTOCOL.md gives every request and reply, and QUOTAS.md says how to limit what a sender keeps.

## What's proved and what's tested
The proofs say what a call has done if it returns, and not how long it takes. They trust the store library, and treat equal checksums as equal bytes.

They show that the server follows the evidence. They can't show that the evidence tells every new file from an old one, or reveals every loss. NOTES.md lists the cases where it doesn't.

**Proved of every change to the stored data** (`State.rules` in src/state.stet):
- A stored byte is never changed, and is removed only if its copy has been dropped. A log is never removed, and a generation's saved place in the order never changes.
- A copy only grows until it's complete or cut. Its size, length and progress are then final, except that it may be dropped, for good. No other copy is ever dropped.
- Unless it's dropped, a copy has exactly the number of bytes that it counts as stored, with no hole. No two logs share a generation. Each generation is either in its log's latest description, once, or is *gone*, which means that its sender no longer has the file.

The first two are also checked on every change as the server runs. The third is proved of a new store and kept by every change, and the proofs below rely on it.

**Proved of a description** (src/generations.stet, src/matching.stet, src/state.stet and src/proofs/state.stet):
- Nothing is chosen until each file has been asked about every copy of its log that its id, length, state and samples fit. That leaves out generations that are gone, and copies that would share no bytes with it.
- A file resumes a copy only if its sender gave that copy's checksum, up to the offset in RESUME. That's the whole copy, unless the generation will take no more bytes. An empty copy needs no such checksum, and a dropped one needs the checksum that was taken as it was dropped.
- An open file that's shorter than before never continues its old copy.
- A file never resumes a generation that has a different id. If an open generation has an id, and every file has a different one, it's left with a `GAP n ?`.
- An id can only rule a copy out. Otherwise the file has to pass the same checks as with no ids.
- Dropping a copy doesn't change which ids, lengths and states fit it, the checks that a file has to pass, or the offset that it resumes from.
- No two files go into one copy, no file goes into two, and matched files keep their order. Of the ways to pair the files that passed their checks, none has better evidence than the one chosen, as NOTES.md measures it.
- What's recorded is what was decided. A file with no match begins a new generation, and a generation with no match is gone. A matched generation takes its file's id, or has none if the file has none. No write changes an id.

These cover a log that doesn't change while its sender is being asked. That no other connection can describe it or add to it unnoticed meanwhile is only tested. A write to another of the sender's logs can still drop its finished copies then.

Also only tested are which files are asked whether they share a header, and refusing a description that arrives late or that a write has overtaken. src/main.tests checks those refusals against a model of overlapping connections, and test/handover.py with a real file.

**Proved of a write** (`State.write`):
- It passes just when all of these are true, though saving it may still fail:
  - The log hasn't been described again since its connection's last RESUME for it.
  - The generation still takes bytes, and the write leaves no hole and doesn't pass a closed file's end.
  - Its seam and its overlap agree with the copy, and its bytes agree with any of the description's samples that they complete.
  - If it has new bytes, they can fit in the quota, and the generation's known length is no more than the whole quota.
- Otherwise it gets the error for its case, and `full` only if there's no other.
- The copy is then its old bytes and the write's bytes beyond them, each once and at its own offset. The size that's confirmed is that copy's, and comes only after the store has accepted the change.

One refusal comes before those rules, and is only tested. Once a write gets `ERR changed`, even a correct one to that log gets `ERR stale`, until the connection describes the log again.

**Proved of quotas** (`State.write`, `State.record_files` and src/state/dropping.stet), going by the running totals in src/ledger.stet:
- A write that adds bytes, or a description that begins generations, leaves its sender's total within that quota.
- A write drops copies only if it passes and its new bytes wouldn't otherwise fit. They're its own sender's, and were complete or cut before it.
- No copy is dropped for a generation whose known length is more than the whole quota.

That those totals are the real ones is only tested, against a slow model in src/models/quotas.tests. So are which copies go, and that no more go than are needed. That a drop changes no RESUME is tested in src/models/machine.tests, and that the disk space comes back in test/quotas.py. slow/mass_drop.py and slow/lower_quota.py, which are run by hand, have one write drop up to a million copies.

**Proved of reading** (src/content.stet, src/generations.stet and src/tail.stet):
- Any stretch that's looked up in a copy is the bytes that were stored there, and any checksum of one is their SHA-256. That a lookup has found all of its bytes is checked on every call.
- Once a generation is complete, cut or dropped, every byte that it's known to lack is in a gap, and no byte that it holds is. If its end was never seen, it has a `GAP n ?` too.
- TAIL searches backward in steps. Each step counts exactly the lines that begin in the bytes that it passes, and if it has enough, it stops at the start of one.

Putting those into a reply is only tested. That includes that READ, LIST and TAIL give the right generations in the right order, with all of their gaps, and that DATA skips no byte and has the right offset. It also includes that TAIL's steps add up to the log's last `count` lines, and leave out any that are written meanwhile. src/tail.tests checks that against a slow model, test/tail.py on large logs, and test/busy_tail.py beside busy readers. slow/long_search.py, which is run by hand, has searches that last over a minute.

**Proved of who may do what** (src/talk.stet, src/sending.stet and src/main.stet):
- A reader's requests are served only after a reader's token, and change nothing.
- A connection describes and writes only as the sender whose token it gave. Those requests leave every other sender's logs, generations and bytes as they were, though a write may help to clear away any sender's dropped copies.
- Whether a write passes, and its size or error, doesn't depend on another sender's logs. All senders share the disk and memory, so one can still cause another's `full`, or slow it down.

**The rest is only tested:**
- reading the tokens and quotas from the settings, parsing requests, and formatting replies
- that a request goes to the log that it names, under its sender's quota, and that each answer goes with its question
- races between connections, and the gap for a copy that's dropped while it's read
- surviving crashes and a full disk, and counting data from before there were quotas
- that ids which never differ change no reply, and that the reply to a description doesn't depend on another sender's logs.

Two tests compare the server with a model of a machine that rotates its log. In src/main.tests, every file can be told apart, and the real server runs through crashes. In src/models/machine.tests, files may be empty or hold only one of two headers, stay open after a rename, or be deleted from the middle. Unless each file has an id of its own, that model excuses the limits that NOTES.md lists for files with no rows: one may be taken for another that vanished, and the files before a header that only one file has may be out of order.
