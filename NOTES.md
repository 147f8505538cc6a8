# Notes

## Open questions
- **Are samples enough to resume on?** Two files can agree at every sample and differ between them,
  and the spec says that generations are *never* mixed. So samples only rule copies out. Before the
  server resumes a copy it asks for a checksum of all that it holds, even if there's only one
  candidate. That costs the sender one read of the file each time that it describes it.
- **What if no evidence can break a tie?** Two copies may be identical, or one may be the start of
  the other. After asking, the server takes the pairing with the most evidence that keeps the files
  in order, and then the newer copy and the older file. An empty file leaves nothing to ask about.
  Evidence is measured by how far into the file it reaches. If it's all within the first 64 KiB,
  every other file that might have it is asked too. Bytes that two files have are a header, and so
  are those that fit another of the same file's confirmed copies. Headers only break a tie.
- **Should a sender also identify a file, as by its inode?** The spec gives only lengths and
  checksums, which can't tell growth from a new file that begins with all that's known of an open
  one. That takes an old file that was empty, held only a header, or was written again exactly. The
  copy is then exactly the new file, but the boundary isn't marked, nor is any loss at it. Between
  descriptions, a refilled file is caught only if it differs in a write's seam, its overlap or a
  sample that it completes.
- **Where does a file belong if nothing shows which it is?** Rule 5's order can be wrong in two
  cases, and both take a described file that has vanished. A file that continues an open copy with
  no rows is listed in that copy's place, even if it's really newer. And a header that no other file
  has yet, or that's over 64 KiB, counts as a file's own bytes. Several headers of that size can
  also outweigh a file's rows, which are then stored again. An inode would settle these too.
- **How long are logs kept?** The spec doesn't say, so nothing is ever deleted, and senders share
  the disk with no quota of bytes.

## Rules that must always hold
1. Bytes from a new generation are never appended to an old one.
2. Resending an overlapping stretch never duplicates a byte.
3. When the evidence fits two stored files equally well, the server asks again before choosing.
4. A byte that the server has confirmed is never lost or changed, even by a crash.
5. A reader gets a log's generations in order, and every byte known to be lost is marked as a gap.
6. A sender can change only its own logs, and only a reader can read them.

## Other rules
- A file's name is never evidence, and files are matched only within their own log.
- A file that's left out of a description is gone for good. If it turns up again, it's stored again
  as a new generation. So is a closed file that grows, or is called open again.
- A closed file that's shorter than an open copy, and is exactly its start, is taken for that
  generation, as after rotating by copy and truncate. The server keeps its longer copy, marked `cut`.
  If that file has bytes that the copy lacks, it might have been refilled, so it's stored anew.
- A file that's first described after a newer one is listed in front of that one, so generation
  numbers don't always rise. That takes a newer file that's matched by more than a header.
  Otherwise it and the files after it are all taken to be new.
- A description ends every earlier right to write to that log, even if it isn't finished.
- A sender may have 10,000 logs, a log 100,000 generations, and a file 2^50 bytes.
- A connection is closed after 5 minutes of silence, or 30 seconds in the middle of a request. After
  ASK, a sender gets 5 minutes, and a second more for each 10 MB that it has to read.
