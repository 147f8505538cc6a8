// How a sender is kept inside its quota of bytes.
part of state

fn State.is_dropped(self, id: GenerationId) -> Bool {
  @generations.get((id.log, id.number)) is some(generation) and generation.is_dropped()
}

// Gives up a finished copy in one of a sender's logs. It may have too many chunks to remove in one
// change, so they're left for `sweep`.
fn State.drop_copy(edit self, sender: Name, log: Name, id: GenerationId) {
  var generation = @generation(id)
  size = generation.droppable()
  generation.drop(@content.checksum(id, 0, generation.remaining_length()))
  @generations.put((id.log, id.number), generation)
  @leftovers.insert(@leftovers.size(), Leftover { id, start: 0 })
  @ledger.add(sender, log, Usage { held: -size, droppable: -size })
}

// Drops a sender's copies until it holds no more than `goal` bytes, to make room for a write to
// `written`. The ledger mustn't have counted that write yet.
fn State.make_room(edit self, sender: Name, goal: Int, written: GenerationId) {
  usage = @ledger.usage(sender)
  if usage.held - usage.droppable > goal { fail Rejection.full }

  // A log is listed only once, however many copies it loses.
  var waiting = Map<Name, List<GenerationId>>()
  while @ledger.usage(sender).held > goal {
    log = @ledger.fullest_log(sender) else panic("a sender's droppable bytes are in its logs")
    if not waiting.has(log) {
      waiting[log] = @droppable_copies(sender, log).filter(id => id != written).reversed()
    }

    oldest = waiting[log].pop() else panic("a log's droppable bytes are in its copies")
    @drop_copy(sender, log, oldest)
  }
}

// Returns a log's finished generations that hold bytes, oldest first.
fn State.droppable_copies(self, sender: Name, name: Name) -> List<GenerationId> {
  log = @logs.get((sender, name)) else panic("a log is never removed")
  sizes =
    @generations.all().under(log.id).map(row => row.read(generation => generation.droppable()))
  @listing(log).filter(id => sizes[id.number - 1] > 0)
}

// ## Getting the disk space back

// A dropped copy that may still have chunks, from `start` on.
data Leftover { id: GenerationId, start: Offset }

pub fn State.has_leftovers(self) -> Bool { @leftovers.has(0) }

// Removes up to `limit` chunks of dropped copies.
pub fn State.sweep(edit self, limit: Int) {
  var allowed = limit
  while allowed > 0 and @has_leftovers() {
    top = @leftovers.size() - 1
    Leftover { id, start } = @leftovers.get(top) else panic("the stack has no holes")
    if not @is_dropped(id) { panic("only a dropped copy is left over") }
    removed = @content.remove_chunks(id, start, allowed)
    if removed.size == allowed {
      @leftovers.put(top, Leftover { id, start: removed[allowed - 1] })
    } else {
      @leftovers.remove(top)
    }

    allowed -= removed.size
  }
}
