# Growing Log Receiver

A TCP server that keeps exact copies of log files while they grow. When a sender comes back after an absence, the server works out which stored copy each of its files continues, through rotation, truncation and renaming, and says where to resume. Readers get each log's generations in order, with known gaps marked.

## Running it
Build it with `stet build`, and give each client a name and a random token. For several, put commas between them.

    export SENDERS=web:change-this-sender-token READERS=ann:change-this-reader-token
    tmp/main --listen 127.0.0.1:7000 --data data

A sender can write only its own logs, and a reader can read them all. There's no TLS, so use a private network or a tunnel.

In another bash shell, this sends a file, comes back once it has grown and been rotated, and reads the log:

```bash
sum() { printf "$1" | sha256sum | cut -c1-64; }
talk() { exec 3<>/dev/tcp/127.0.0.1/7000; cat >&3; timeout 1 cat <&3; exec 3>&-; }

talk <<END
SENDER change-this-sender-token
FILES app 1
app.log 4 open 0+4=$(sum 'one\n')
WRITE app 1 0 4 $(sum '')
one
END

talk <<END
SENDER change-this-sender-token
FILES app 2
app.log.1 8 closed 0+2=$(sum 'on')
app.log 0 open
$(sum 'one\n')
WRITE app 1 4 4 $(sum 'one\n')
two
END

talk <<END
READER change-this-reader-token
READ web app
END
```

It prints these, one after another:

    OK web        OK web           OK ann
    RESUME 1      ASK 1            GENERATION 1 complete 8 8 app.log.1
    1 0 new       1 0+4            DATA 0 8
    OK 4          RESUME 2         one
                  1 4 renamed      two
                  2 0 new          GENERATION 2 growing 0 0 app.log
                  OK 8             END

test/client.py is a small sender and reader for real files.

## The protocol
A *log* is a series of files on one machine. A *generation* is the life of one of them, from its first byte until it's emptied or deleted, whatever it's renamed to.

Lines are words with single spaces between them. Names are 1 to 255 visible ASCII characters, and checksums are SHA-256 in hex. A client begins with `SENDER token` or `READER token`, and gets `OK name`.

### Senders
**`FILES log count`** describes all of a log's files, up to 100, **oldest first**. Send it on connecting, and whenever the log rotates. A line follows for each file:

    name length open|closed start+size=checksum …

A file is `closed` if nothing will write to it again. So keep a renamed file `open` until its writer has let go, and call a finished copy `closed` at once. A file that isn't empty has 1 to 8 samples of up to 4,096 bytes. Its first and last bytes are a good choice.

If a file looks like any stored copies, the server replies **`ASK count`**, and that many lines of `file start+size`, where the first file is 1. Read them all, and then send a line for each with that stretch's checksum, or `-` if the file has changed meanwhile.

Then it replies **`RESUME count`**, and for each file `generation offset new|same|renamed`.

**`WRITE log generation offset size seam`** is followed by `size` bytes, up to 1 MiB, with no newline after them. `seam` is the checksum of the file's 1,024 bytes before `offset`, or as many as there are. Get them in the same read as the data, so the server notices if the file was emptied and refilled. A write may overlap what's stored, and an open file may grow past its described length. The reply, `OK stored`, is the copy's size, and comes once that's on disk.

### Readers
Each of these replies ends with a line `END`.

| Request | Reply |
|-|-|
| `LOGS` | `LOG sender log` for each log |
| `READ sender log` | For each generation, oldest first, its heading, data and gaps |
| `READ sender log generation offset` | The same, from that position on |
| `LIST sender log` | Just the headings and gaps |

| Line | Meaning |
|-|-|
| `GENERATION number progress stored length name` | The server has the first `stored` of the `length` bytes that it knows of |
| `DATA offset size` | That many bytes follow, with no newline after them |
| `GAP start end` | These bytes were written, and will never arrive |
| `GAP start ?` | The sender never saw this file's end. Anything from here to the next generation is lost, which may be nothing, or whole files |

Progress is `growing` (the file is open), `arriving` (it's closed, and has bytes left to send), `complete`, or `cut` (it has gaps). A generation that's complete or cut gets no more bytes.

### Errors
A rejected request gets `ERR word`. The first three also close the connection.

| Word | Meaning |
|-|-|
| `bad` | The request is malformed, over a limit or for the other role |
| `denied` | The client didn't begin with a valid token for its role |
| `down` | Try again later. A change may or may not have been saved, and it's safe to repeat |
| `changed` | The file isn't the one that was described. Send FILES again |
| `stale` | This connection hasn't described the log, or another has since |
| `ahead` | The offset is past the end of the copy |
| `ended` | The generation's file is gone or was cut short, or the write passes a closed file's end |
| `missing` | There's no such log or generation |
| `full` | The disk, memory or a quota is used up, and nothing was added |

## What's proved and what's tested
**Proved,** of the functions that decide (src/matching.stet and src/generations.stet):
- Given the copies that look like each file, none is chosen until every question about all of them is answered. A file continues a copy only if all of that pair's answers were right. No two files go into one copy, no file goes into two, and their order is kept.
- If a file could add to a copy, the questions cover the whole copy and the samples still awaited. An open file that's shorter than before never continues its old copy.
- A write to an open or closed file that leaves no hole and stays in range passes the offset checks. Just the bytes beyond the copy's end are passed on to be stored, each for its own offset.
- Once a generation is complete or cut, it takes no more bytes. Every byte that it's known to lack is in a gap, and no stored byte is.

**Checked on every change,** which isn't saved otherwise: stored bytes are never changed or removed, a copy never shrinks, and a generation whose file is gone never changes.

**Only tested:** finding the lookalikes, working out checksums, picking the best of several confirmed matches and recording it, noticing a changed file in a write, storing and reading the bytes, the order of a listing, parsing, sign-in, races between connections, and surviving crashes and a full disk. One test compares the server with a model of a machine that rotates its log.
