// How a sender is kept inside its quota of bytes.
part of state

// Gives up a finished copy in one of a sender's logs.
fn State.drop_copy(edit self, sender: Name, log: Name, id: GenerationId) {
  var generation = @generation(id)
  size = generation.droppable()
  generation.drop(@content.checksum(id, 0, generation.remaining_length()))
  @generations.put((id.log, id.number), generation)
  @ledger.add(sender, log, Usage { held: -size, droppable: -size })
}

// Drops a sender's copies until it holds no more than `goal` bytes, to make room for a write to
// `written`. The ledger mustn't have counted that write yet.
fn State.make_room(edit self, sender: Name, goal: Int, written: GenerationId) {
  usage = @ledger.usage(sender)
  if usage.held - usage.droppable > goal { fail Rejection.full }

  // A log is listed only once, however many copies it loses.
  var waiting = Map<Name, List<GenerationId>>()
  while @ledger.usage(sender).held > goal {
    log = @ledger.fullest_log(sender) else panic("a sender's droppable bytes are in its logs")
    if not waiting.has(log) {
      waiting[log] = @droppable_copies(sender, log).filter(id => id != written).reversed()
    }

    oldest = waiting[log].pop() else panic("a log's droppable bytes are in its copies")
    @drop_copy(sender, log, oldest)
  }
}

// Returns a log's finished generations that hold bytes, oldest first.
fn State.droppable_copies(self, sender: Name, name: Name) -> List<GenerationId> {
  log = @logs.get((sender, name)) else panic("a log is never removed")
  sizes =
    @generations.all().under(log.id).map(row => row.read(generation => generation.droppable()))
  @listing(log).filter(id => sizes[id.number - 1] > 0)
}
