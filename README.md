# Growing Log Receiver

This is a TCP server that keeps exact copies of log files while they grow. Machines rename their log files, or empty them and start again, and may do so while they're out of touch. When one comes back, the server works out which stored copy each of its files continues, and tells it where to resume. Anyone who reads the copies gets them in order, with the known gaps marked.

A *sender* is a machine that sends its files, and a *reader* is a client that fetches them. A *log* is a series of files on one sender, such as `app.log` and the files that it's rotated to. A *generation* is the life of one of those files, from its first byte until it's emptied or deleted, whatever it's renamed to. The server keeps one copy of each generation, which is in one of these states:

| State | Meaning |
|-|-|
| `growing` | The file is still being written. |
| `arriving` | The file is closed, and some of its bytes have yet to be sent. |
| `complete` | The file is closed, and the server has all of it. |
| `cut` | The file vanished or was cut short, so some of it is lost, or may be. |
| `dropped` | The server deleted the copy to keep its sender inside a quota. |

## Running it
Build the server, give each client a name and a random token, and start it. For several senders or readers, put commas between them.

```bash
stet build
export SENDERS=web:change-this-sender-token READERS=ann:change-this-reader-token
tmp/main --listen 127.0.0.1:7000 --data data
```

A sender can write only its own logs, and a reader can read them all. There's no TLS, so use a private network or a tunnel.

No sending program comes with the server, so you'll need to write one from [PROTOCOL.md](PROTOCOL.md). This example plays both clients by hand. Run it in another bash shell, once the new server says that it's listening.

```bash
sum() { printf "$1" | sha256sum | cut -c1-64; }
sign_in() { exec 3<>/dev/tcp/127.0.0.1/7000; echo "$@" >&3; head -n 1 <&3; }  # waits for OK
talk() { cat >&3; timeout 1 cat <&3; exec 3>&-; }

# The sender describes a file by its length and a checksum, and sends its one line.
sign_in SENDER change-this-sender-token
talk <<END
FILES app 1
app.log 4 open 0+4=$(sum 'one\n')
WRITE app 1 0 4 $(sum '')
one
END

# It comes back after the file has grown and been rotated. The server asks for the
# checksum of the first 4 bytes, recognizes the file, and needs only the second line.
sign_in SENDER change-this-sender-token
talk <<END
FILES app 2
app.log.1 8 closed 0+2=$(sum 'on')
app.log 0 open
$(sum 'one\n')
WRITE app 1 4 4 $(sum 'one\n')
two
END

# A reader fetches the log.
sign_in READER change-this-reader-token
talk <<END
READ web app
END
```

It prints this:

```text
OK web
RESUME 1
1 0 new
OK 4
OK web
ASK 1
1 0+4
RESUME 2
1 4 renamed
2 0 new
OK 8
OK ann
GENERATION 1 complete 8 8 app.log.1
DATA 0 8
one
two
GENERATION 2 growing 0 0 app.log
END
```

A reader can also ask for a log's last lines with `TAIL web app 10`, or for just its generations and gaps with `LIST web app`.

The server deletes nothing unless you give a sender a quota. If you set `QUOTAS=web:5000000000:50000` before you start it, `web` may keep 5 GB in 50,000 generations, and its `complete` and `cut` copies are dropped to make room for new bytes. [QUOTAS.md](QUOTAS.md) says which ones go, and how much disk to allow.

## Limits
- The server goes by the evidence that a sender gives. Unless each file has an id, such as its inode and birth time, whole files can be lost with no gap. [NOTES.md](NOTES.md) lists the cases where the evidence falls short, with ids and without.
- A line of a request may have only about 2 KB. A token that's too long for that, or has a space in it, is accepted when the server starts but can never sign in.
- A very slow reader is cut off, though it's still reading. One that read 2 KB a second was reset after 64 seconds.
- Once memory is full, LIST or TAIL of a long log may be reset with no `ERR`. That was seen with `STET_MEMORY=64M`.
- Under a quota, an old file that's sent late can have newer copies dropped for it.
- TAIL may not show that newer bytes are still on their way, but LIST does.

## What's proved
`stet prove` checks these for every input. The proofs say what a call has done if it returns, and not how long it takes. They trust the store library, and treat equal checksums as equal bytes. They show that the server follows the evidence, but not that the evidence reveals every new file or every loss.

**Stored data**
- A stored byte never changes, and is removed only if its copy has been dropped. No log is removed, and no generation's saved place in the order changes.
- A copy only grows until it's complete or cut, and after that it can only be dropped. Until it's dropped, it has exactly the bytes that it counts as stored, with no hole.

**Recognizing files.** These cover a log that doesn't change while its sender is being asked.
- Nothing is chosen until each file has been asked about every copy that it looks like and would share bytes with.
- A file resumes a copy only if its sender gave that copy's checksum, up to the offset where it resumes. That's the whole copy, unless the generation will take no more bytes. An open file that has become shorter never continues its old copy.
- An id can only rule a copy out, and a file never resumes a generation that has a different one. If an open generation has an id and every file has a different one, it's left with a gap.
- No two files go into one copy, no file goes into two, and matched files keep their order. No other pairing has better evidence, as NOTES.md measures it, and the chosen one is what's recorded.
- Dropping a copy doesn't change the checks that its file has to pass, or the offset that it resumes from.

**Writes**
- A write passes just when the log hasn't been described again since its connection's last `RESUME`, the generation still takes its bytes, they leave no hole, they agree with the copy and the file's samples, and any new ones can fit in the quota, as can the file's known length. Saving it may still fail. One earlier refusal, after `ERR changed`, is only tested.
- The copy is then its old bytes and the write's new ones, each once and at its own offset. Its size is confirmed only after the store has accepted the change.

**Quotas.** These go by the server's running totals.
- A write that adds bytes, or a description that begins generations, leaves its sender within that quota.
- A write drops only its own sender's complete or cut copies, and only if it passes and wouldn't otherwise fit. Nothing is dropped for a file that's known to be larger than the whole quota.

**Reading**
- Any stretch that's looked up in a copy is the bytes that were stored there. That a lookup has found all of them is checked on every call.
- Once a generation is complete, cut or dropped, every byte that it's known to lack is in a gap, and no byte that it holds is. If its end was never seen, it has a gap for that too.
- Each step of TAIL's search counts exactly the lines that begin in the bytes that it passes, and stops at the start of a line if it has enough.

**Access**
- A reader's requests are served only after a reader's token, and change nothing.
- A connection changes only the logs of the sender whose token it gave, though a write may help to clear away any sender's dropped copies.
- Whether a write passes doesn't depend on another sender's logs. But all senders share the disk and memory, so one can still slow another down, or cause its `ERR full`.

## What's only tested
- Reading the settings, parsing requests and building replies are only tested. That includes sending each request to the right log and quota, pairing each answer with its question, and giving readers the right generations, bytes and gaps in the right order.
- So are races between connections. Those include keeping a log unchanged while its sender is asked, refusing a description that arrives late or that a write has overtaken, and the gap for a copy that's dropped while it's read.
- Surviving crashes and a full disk is only tested, and so are getting the disk space back and counting data from before there were quotas.
- For quotas, it's only tested that the totals are the real ones, that the right copies go and no more than are needed, and that a drop changes no sender's `RESUME`.
- For recognizing files, it's only tested which files are asked whether they share a header, that ids which never differ change no reply, and that the reply doesn't depend on another sender's logs.
- It's only tested that TAIL's steps add up to the log's last lines, and leave out any that are written meanwhile.

`stet test --scripts` runs the tests. Those in src/scenes/ run the real server on a simulated network and disk, and those in src/models/ compare it, or just its store, with slow models. The model of files that look alike excuses the limits that NOTES.md lists for files with no id. The scripts in test/ run the built server at real sizes. The longer ones in slow/ are run by hand.
