# Notes

## Open questions
- **Are samples enough to resume on?** Two files can agree at every sample and differ between them,
  and the spec says that generations are *never* mixed. So samples only rule copies out. Before the
  server resumes a copy it asks for a checksum of all that it holds, even if there's only one
  candidate. That costs the sender one read of the file each time that it describes it.
- **What if no evidence can break a tie?** Two copies may be identical, or one may be the start of
  the other. After asking, the server takes the pairing with the most evidence that keeps the files
  in order, and then the newer copy and the older file. An empty file leaves nothing to ask about.
  Evidence is measured by how far into the file it reaches. If it's all within the first 64 KiB,
  every other file that might have it is asked too. Bytes that two files have are a header, and so
  are those that fit another of the same file's confirmed copies. Headers only break a tie.
- **Should a sender also identify a file, as by its inode?** The spec gives only lengths and
  checksums. These cases of rules 1 and 5 are beyond those, and an inode would settle most of them:
  - *Loss with no gap.* Growth looks like a new file that begins with all that's known of an open
    one. So if a sender leaves while its file is empty or holds only a header, and that file is
    filled and deleted, a later file takes its generation and its place, and no gap is marked. The
    alternative is never to resume such a copy, which leaves a `GAP n ?` after most rotations.
  - *A file that's written again exactly* is taken for the old one, and isn't stored.
  - *A refill between descriptions* is caught only if it differs in a write's seam, its overlap or a
    sample that it completes. If the copy had no rows yet, the new file's first bytes go into it.
  - *A header that's taken for a file's own bytes.* That's one that's over 64 KiB or that no other
    file has yet, unless it fits two copies. If it matches a file that has vanished, the new files
    before it are listed too early. If it's longer than the copy of such a file, it can outweigh
    that, and the file is then stored again or continues an older copy of its header.
- **Should a file that's described inconsistently be stored again?** Today it is, in full and as a
  new generation, so a reader gets its bytes twice, often after a gap where nothing was lost. The
  alternative is to refuse the description, or to let a generation reopen or move. It happens to:
  - a file that's left out of a description, and turns up again
  - a closed file that grows, or is called open again
  - one of two files that change places in the list
  - a file that's described beside its own copy, before it's emptied, or after being compressed
  - a rotated copy that's shorter than its file was described as, but has bytes that weren't sent.
- **How long are logs kept?** The spec doesn't say, so nothing is ever deleted, and senders share
  the disk with no quota of bytes. Each generation also keeps up to about 600 bytes of memory for
  good, so one sender that makes them without pause can get `ERR full` for all.

## Rules that must always hold
1. Bytes from a new generation are never appended to an old one.
2. Resending an overlapping stretch never duplicates a byte.
3. When the evidence fits two stored files equally well, the server asks again before choosing.
4. A byte that the server has confirmed is never lost or changed, even by a crash.
5. A reader gets a log's generations in order, and every byte known to be lost is marked as a gap.
6. A sender can change only its own logs, and only a reader can read them.

## Other rules
- A file's name is never evidence, and files are matched only within their own log.
- A file that's left out of a description is gone for good.
- A closed file that's shorter than an open copy, and is exactly its start, is taken for that
  generation, as after rotating by copy and truncate. The server keeps its longer copy, marked `cut`.
  If that file has bytes that the copy lacks, it might have been refilled, so it's stored anew.
- A file that's first described after a newer one is listed in front of that one, so generation
  numbers don't always rise. That takes a newer file that's matched by more than a header.
  Otherwise it and the files after it are all taken to be new.
- Once the server takes up a description, every earlier right to write to that log ends, even if its
  questions go unanswered. One that's malformed, cut off or stale on arrival ends nothing.
- A sender may have 10,000 logs, a log 100,000 generations, and a file 2^50 bytes.
- A connection is closed after 5 minutes of silence, or 30 seconds in the middle of a request, or a
  minute of not reading a reply. After ASK, a sender may pause for 5 minutes, and a second more for
  each 10 MB that it has to read.
