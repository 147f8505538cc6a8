# Notes

## Open questions
- **Are samples enough to resume on?** Two files can agree at every sample and differ between them,
  and the spec says that generations are *never* mixed. So samples only rule copies out. Before the
  server resumes a copy it asks for a checksum of all that it holds, even if there's only one
  candidate. That costs the sender one read of the file each time that it describes it.
- **What if no evidence can break a tie?** Two copies may be identical, or one may be the start of
  the other. After asking, the server goes by the amount of evidence, and then by the files' order.

## Rules that must always hold
1. Bytes from a new generation are never appended to an old one.
2. Resending an overlapping stretch never duplicates a byte.
3. When the evidence fits two stored files equally well, the server asks again before choosing.
4. A byte that the server has confirmed is never lost or changed, even by a crash.
5. A reader gets a log's generations in order, and every byte known to be lost is marked as a gap.
6. A sender can change only its own logs, and only a reader can read them.
