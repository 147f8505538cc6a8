# Notes

## Rules that must always hold
1. Bytes from a new generation are never appended to an old one.
2. Resending an overlapping stretch never duplicates a byte.
3. When the evidence fits two stored files equally well, the server asks again before choosing.
4. A byte that the server has confirmed is never changed, or lost in a crash. READ and TAIL give it
   at the generation and offset where it was stored.
5. A reader gets a log's generations in order, and each confirmed byte that it asks for or a gap
   that covers it. Every byte that's known to be lost is marked as a gap.
6. A sender can change only its own logs, and only a reader can read them.
7. An id never stands in for a checksum, and a file never continues a generation that has a
   different id. So where each file has an id of its own, an open file that vanishes while its
   sender is away always leaves a `GAP n ?`.
8. No request takes a sender past its quota. A generation counts toward that for good, even once
   it's dropped.
9. A copy is dropped only to make needed room for its own sender's accepted write. It's never a
   growing or arriving one, and never for a file that's known to be larger than the whole quota.
10. Dropping a copy never changes the RESUME that a truthful sender gets.
11. TAIL's data begins at the start of a line, and has no more than `count` lines, even if the log
    grows meanwhile.
12. A truthful sender's overlapping connections never cause a file to be stored twice, or a false
    gap. For that, each has to wait for `OK name` and for the end of its last FILES for a log before
    it looks at that log's files, and then send FILES before any more WRITEs to that log.

## Other rules
These are besides those in README.md and its two references, PROTOCOL.md and QUOTAS.md.
- A file's name is never evidence, and files are matched only within their own log.
- Samples only rule copies out, since two files can agree at every sample. Before the server resumes
  a copy it asks for the checksum of all that it holds, even if there's only one candidate. That
  costs the sender one read of the file each time that it describes it.
- Two copies may be identical, or one may be the start of the other. After asking, the server takes
  the pairing with the most evidence that keeps the files in order, and then the newer copy and the
  older file. An empty file leaves nothing to ask about. Evidence is measured by how far into the
  file it reaches. If it's all within the first 64 KiB, every other file that might have it is asked
  too, whatever its id. Bytes that two files have are a header, and so are those that fit another of
  the same file's confirmed copies. Headers only break a tie.
- A file that's described inconsistently is stored again, in full and as a new generation, even if
  its id is the same. So a reader gets its bytes twice, often after a gap where nothing was lost.
  That's better than losing any, and a finished copy takes no more. It happens to:
  - a file that turns up again after a description left it out, since that ends its generation
  - a closed file that grows, or is called open again
  - one of two files that change places in the list
  - an open file that's described as it was before the same connection's latest write
  - a file that's described beside its own copy, before it's emptied, or after being compressed
  - a rotated copy that's shorter than its file was described as, but has bytes that weren't sent.
- A closed file that's shorter than an open copy, and is exactly its start, is taken for that
  generation, as after rotating by copy and truncate. The server keeps its longer copy, marked `cut`.
  If that file has bytes that the copy lacks, it might have been refilled, so it's stored anew.
- A file that's first described after a newer one is listed in front of that one, so generation
  numbers don't always rise. That takes a newer file that's matched by more than a header.
  Otherwise it and the files after it are all taken to be new.
- Once the server takes up a description, every earlier right to write to that log ends, even if its
  questions go unanswered or its new generations get `ERR full`. A new log is listed from then on,
  even with no generations. A description that's malformed or cut off ends nothing. Nor does one
  that's stale on arrival because of another description, whatever was written.
- If another description arrives during an ASK, the answers get `ERR stale`. That connection's last
  FILES then counts from the refusal, so its next one is stale only for what happens afterward.
- Samples can't rule out a dropped copy, so each closed file of the right length is asked about it,
  unless their ids differ.
- If a generation grows and is then dropped while it's being read, the reader's gap runs to its
  latest length, which is past the one in its heading.
- A sender may have 10,000 logs, a log 100,000 generations, and a file 2^50 bytes.
- A connection is closed, with no `ERR`, after 5 minutes of silence, or 30 seconds in the middle of
  a request, or a minute of not reading a reply. After ASK, a sender may pause for 5 minutes, and a
  second more for each 10 MB that it has to read.
- Rules 1 and 5 go only as far as the evidence. These are their limits where no id rules a copy out:
  - *Loss with no gap.* Growth looks like a new file that begins with all that's known of an open
    one. So if a sender leaves while its file is empty or holds only a header, and that file is
    filled and then deleted or emptied, a later file takes its generation and its place, and no gap
    is marked.
  - *A file that's written again exactly* is taken for the old one, and isn't stored.
  - *A header that's taken for a file's own bytes.* That's one that's over 64 KiB or that no other
    file has yet, unless it fits two copies. If it matches a file that has vanished, the new files
    before it are listed too early. If it's longer than the copy of such a file, it can outweigh
    that, and the file is then stored again or continues an older copy of its header.
- These are their limits with or without ids:
  - *A refill between descriptions* is caught only if it differs in a write's seam, its overlap or a
    sample that it completes. If the copy had no rows yet, the new file's first bytes can go into
    it. PROTOCOL.md's advice prevents that, unless the refill is as long as the file was described
    as, and agrees with every sample that the write completes, as it may if they cover only a
    header.
  - *A file that's never described* is marked only by a `GAP n ?` in front of it. There's none if
    the file before it was seen closed, as when files are deleted from the middle of a log.
