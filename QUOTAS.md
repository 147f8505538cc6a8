# Quotas
A quota limits what the server keeps for one sender. README.md explains the words *generation*, `complete` and `cut`, and PROTOCOL.md the requests. This lets `web` keep 5 GB in 50,000 generations:

    export QUOTAS=web:5000000000:50000

For several senders, put commas between the entries. Each gives a sender a quota of bytes and one of generations, across all its logs, from 1 to 2^50. A sender that isn't listed has none, and nothing of its is ever deleted. A malformed entry, a repeated name or one that isn't in SENDERS stops the start with exit code 2. Data that's already stored counts. Quotas may change between starts, and starting drops nothing.

**Bytes.** If a write's new bytes wouldn't fit, the server drops that sender's `complete` or `cut` copies, whole, until they do. Each time it takes the first such copy in the log that holds the most bytes, of the logs that have one, and a tie goes to the first name. If dropping them all wouldn't be enough, the write gets `ERR full` and drops nothing. A dropped generation keeps its number and place, and its file is still recognized, so it isn't sent again.

**A file that's larger than the whole quota** can never fit. Once its generation's `length` is more than the quota, open or closed, a write that would add to it gets `ERR full`, and stores and drops nothing. LIST shows that length. Raise the quota and restart, or give up the rest of the file by leaving it out of the next description, which marks a gap. The server knows only the length that it was told, so an open file can still outgrow the quota between descriptions, and have copies dropped for it as it does.

**Generations.** Every one counts, even if it's dropped or empty, since each keeps up to about 750 bytes of memory for good. A description whose new generations would pass the quota gets `ERR full`, and only raising the quota ends that. So allow for years of rotations.

**When unfinished files fill a quota,** writes get `ERR full`, since a `growing` or `arriving` copy is never dropped. LIST shows which they are. Raise the quota and restart, or have the sender finish them:
- Rotate an open file, and describe it as `closed`. It can be dropped once all of it has arrived.
- If the rest of a file can't fit, leave it out of the next description. It's then `cut`, and can be dropped, so read what you need of it first.

To stay clear of this, rotate early enough that the open files of all a sender's logs fit well inside its quota.

**How much disk to allow.** Add up the quotas, and about 120 bytes for each write that they hold. Allow three times that, and 500 MB more for the store's reserve and journal. Generations come on top, at about 650 bytes each, or 2,200 with the longest names and eight samples. So it's three times the quota for large writes, and about seven times for 100-byte lines that are written one at a time. Space comes back in the background, which took under a minute in each of these runs. The sizes are in MiB, without the reserve of up to 350 MB.

| What was sent | Quota | Most on disk | Afterward |
|-|-:|-:|-:|
| 5,000 MiB, in files of 100 MiB | 1,024 | 1,758 | 1,364 |
| 4,000 MiB, in files of 10 MiB, on 40 connections | 1,024 | 2,104 | 1,304 |
| One file of 3 GiB, which was then dropped | 3,072 | 3,244 | 2 |
| A million 100-byte lines, which took 191 MiB, and then a file as large. Both were dropped | 95 | 497 | 22 |

A full disk refuses writes whatever the quotas are, and a refused write drops nothing.

**Other writes wait while one makes room,** for a time that's about in proportion to the copies that it drops. A million at once took 6 s, with the server's memory peaking at 850 MB, and four million took 42 s. To keep the wait short, lower a large quota in steps. A write that drops one took about 2 ms among 10,000 logs, and 20 ms in a log of 100,000 generations.
