# The protocol
A *log* is a series of files on one machine. A *generation* is the life of one of them, from its first byte until it's emptied or deleted, whatever it's renamed to.

Lines are words with single spaces between them, and have up to 2,048 bytes. Names are 1 to 255 visible ASCII characters, and checksums are SHA-256 in hex. A client begins with `SENDER token` or `READER token`, and gets `OK name`.

## Senders
**`FILES log count`** describes all of a log's files, up to 100, **oldest first**. That's the order in which they began, and not that of their last writes. Send it on connecting, and whenever the log rotates. A line follows for each file:

    name length open|closed id=word start+size=checksum …

A file is `closed` if nothing will write to it again. So keep a renamed file `open` until its writer has let go, and call a finished copy `closed` at once. Leave out a copy until its original has been emptied, and a compressed form of a file that was sent, or their rows are stored twice. A file that isn't empty has 1 to 8 samples of up to 4,096 bytes. Always sample its first bytes, and its last are a good choice too.

The id is optional, file by file. Its word is 1 to 64 visible ASCII characters, compared exactly. A generation remembers the id that its file had in the latest description that got RESUME, or that it had none. If a file and a generation both have an id, and they differ, the file never continues that generation. Otherwise ids decide nothing: two files may have the same one, and an equal id saves no checksum. Readers don't see ids.

- **A good id is the inode together with the birth time,** as from `stat -c %i-%.9W`. It stays the same through a rename, and a later file that reuses the inode gets another.
- **Without ids, whole files can be lost with no gap.** If you go away while the open file is empty or holds only a header, and it's filled and deleted meanwhile, a later file is taken for it. So is a file that has exactly the bytes of the one that it replaced. A file that's emptied in place keeps its id, so ids don't help there.
- **Give none where a log is rotated by copy and truncate.** The copy has another id, so it would be stored again.
- **After moving the files to another disk, describe them once without ids,** and wait for RESUME. Their ids have changed, so otherwise they'd all be stored again.

If a file looks like any stored copies, the server replies **`ASK count`**, and that many lines of `file start+size`, where the first file is 1. Some may be about the other files, to learn whether they share a header. Read them all, and then send a line for each with that stretch's checksum, or `-` if the file has changed meanwhile.

Then it replies **`RESUME count`**, and for each file `generation offset new|same|renamed`.

It replies `ERR stale` instead, and changes no generation, if another connection has described the log or added bytes to it since this one was opened or last sent FILES for that log. Look at the files afresh, and send FILES again.
- If the other has described the log, it keeps its right to write. So a description that was held up on an abandoned connection can't undo a newer one.
- If it has only added bytes, the refusal counts as a description, and ends that right. So a sender's new process takes over at its second try, however fast the old one writes.

**Wait for `OK name`, and for the RESUME or `ERR` that ends your last FILES for a log, before you look at that log's files.** The server can't know how long a greeting or a request was held up on its way. So if you look sooner, it may take an old description for a new one, and store a file twice after a false gap. Once you've looked, send FILES before any more WRITEs to that log. Your own writes never make it stale, so a file that's shorter than they made its copy is taken to have been emptied.

**`WRITE log generation offset size seam`** is followed by `size` bytes, up to 1 MiB, with no newline after them. `seam` is the checksum of the file's 1,024 bytes before `offset`, or as many as there are. Get them in the same read as the data, so the server notices if the file was emptied and refilled. A write may overlap what's stored, and an open file may grow past its described length. The reply, `OK stored`, is the copy's size, and comes once that's on disk.

A write gets `ERR changed` if its seam or its overlap disagrees with the copy, or its bytes disagree with a sample that they complete. After that, even a correct write to that log gets `ERR stale`, until the connection describes the log again. A write gets `ERR full` for its quota only if there's no other error.

If a file is shorter than you described it, send FILES again and don't write. It has been emptied, and while the copy is empty too, no seam can show that. If it has already grown as long again, the sample of its first bytes shows it, so have the first write cover that sample.

## Readers
Each of these replies ends with a line `END`.

| Request | Reply |
|-|-|
| `LOGS` | `LOG sender log` for each log |
| `READ sender log` | For each generation, oldest first, its heading, data and gaps |
| `READ sender log generation offset` | The same, from that position on |
| `TAIL sender log count` | As READ, but only the last `count` lines, from 1 to 1,000,000, or all of them if there are fewer |
| `LIST sender log` | Just the headings and gaps |
| `USAGE sender` | `BYTES held quota` and `GENERATIONS count quota`, with `-` for no quota |

| Line | Meaning |
|-|-|
| `GENERATION number progress stored length name` | The server has the first `stored` of the `length` bytes that it knows of |
| `DATA offset size` | That many bytes follow, with no newline after them |
| `GAP start end` | These bytes were written, and will never arrive |
| `GAP start ?` | The sender never saw this file's end. Anything from here to the next generation is lost, which may be nothing, or whole files |

Progress is `growing` (the file is open), `arriving` (it's closed, and has bytes left to send), `complete`, `cut` (it has gaps), or `dropped`. A generation that's complete or cut gets no more bytes, and can only become dropped, which means that its bytes were deleted to keep its sender inside a quota (QUOTAS.md).

A dropped generation has `stored` 0, then `GAP 0 length`, and `GAP length ?` if it had that gap. READ gives those lines from any offset up to its length. If it's dropped while you read it, its data may stop early, with a `GAP` from there to its length, and the reply goes on.

Reading from a position skips everything before it, where an older generation may still be getting bytes, or a late one may have been put. So to follow a log, use LIST to see which generations have grown.

**TAIL** counts lines back from the end of the listing, through as many generations as it takes. A line ends with a newline, or where its generation's stored bytes end, and may be blank or of any length. The lines come oldest first, at their own offsets. They're those that the log had when the request was taken up, however it grows meanwhile.

A generation with no lines or gaps to show gets no heading. Every gap after the first line is shown, and so are the earlier ones if the log has fewer than `count` lines. A dropped copy has no lines, and any that are dropped once they've been counted become a gap.

The time goes by the length of the lines and the number of generations, and not by the log's bytes. The last 10 lines of 256 MiB took under 1 ms, and the last line of 100,000 generations took 4 ms, or 0.1 s if they were all empty. Going back through many short generations takes about as long as READ of them all, even while others read. Nothing is sent until the first line is found, which took 11 s for a line of 4 GiB. Writes go on meanwhile.

## Errors
A rejected request gets `ERR word`. The first three also close the connection.

| Word | Meaning |
|-|-|
| `bad` | The request is malformed, over a limit or for the other role |
| `denied` | The client didn't begin with a valid token for its role |
| `down` | Try again later. A change may or may not have been saved, and it's safe to repeat |
| `changed` | The file isn't the one that was described. Send FILES again |
| `stale` | This connection hasn't described the log, or another has since described it or added to it. Send FILES again |
| `ahead` | The offset is past the end of the copy, or of a dropped generation's length |
| `ended` | The generation's file is gone or was cut short, its copy was dropped, or the write passes a closed file's end |
| `missing` | There's no such log or generation, or USAGE's name isn't in SENDERS and has no logs |
| `full` | The disk, memory or a quota is used up, and nothing was added |
