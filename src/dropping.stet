// How a sender is kept inside its quota of bytes.
part of state

fn State.is_dropped(self, id: GenerationId) -> Bool {
  @generations.get((id.log, id.number)) is some(generation) and generation.is_dropped()
}

// Gives up a finished copy in one of a sender's logs. It may have too many chunks to remove in one
// change, so they're left for `sweep`.
fn State.drop_copy(edit self, sender: Name, log: Name, id: GenerationId) {
  claim identical(self, State {
    ..old self,
    generations: @generations,
    leftovers: @leftovers,
    ledger: @ledger,
  })

  claim @has_dropped(old self, id)
  claim @generations.differs_only_at(old @generations, (id.log, id.number))
  claim @ledger.differs_only_for(sender, old @ledger)

  var generation = @generation(id)
  size = generation.droppable()
  generation.drop(@content.checksum(id, 0, generation.remaining_length()))
  @generations.put((id.log, id.number), generation)
  @leftovers.insert(@leftovers.size(), Leftover { id, start: 0 })
  @ledger.add(sender, log, Usage { held: -size, droppable: -size })
}

// Drops a sender's copies until it holds no more than `goal` bytes, to make room for a write to
// `written`. The ledger mustn't have counted that write yet.
fn State.make_room(edit self, sender: Name, goal: Int, written: GenerationId) {
  spec was = old self
  spec earlier = was.ledger.usage(sender)
  claim if earlier.held - earlier.droppable > goal { fails :full } else { succeeds }
  claim if succeeds { @ledger.usage(sender).held <= goal }
  claim if fails or earlier.held <= goal { identical(self, was) }
  claim @has_only_made_room(was, sender, written)

  usage = @ledger.usage(sender)
  if usage.held - usage.droppable > goal { fail Rejection.full }

  // A log is listed only once, however many copies it loses.
  var waiting = Map<Name, List<Number>>()
  while @ledger.usage(sender).held > goal {
    invariant @has_only_made_room(was, sender, written)

    name = @ledger.fullest_log(sender) else panic("a sender's droppable bytes are in its logs")
    log = @logs.get((sender, name)) else panic("a log is never removed")
    edit numbers = waiting.get_or_insert_by(name, () => @droppable_copies(log).reversed())
    number = numbers.pop() else panic("a log's droppable bytes are in its copies")
    id = GenerationId { log: log.id, number }
    if id != written { @drop_copy(sender, name, id) }
  }
}

// Returns a log's finished generations that hold bytes, oldest first.
fn State.droppable_copies(self, log: StoredLog) -> List<Number> {
  sizes =
    @generations.all().under(log.id).map(row => row.read(generation => generation.droppable()))
  @listing(log).map(id => id.number).filter(number => sizes[number - 1] > 0)
}

// ## Getting the disk space back

// A dropped copy that may still have chunks, from `start` on.
data Leftover { id: GenerationId, start: Offset }

pub fn State.has_leftovers(self) -> Bool { @leftovers.has(0) }

// Removes up to `limit` chunks of dropped copies.
pub fn State.sweep(edit self, limit: Int) {
  spec was = old self
  claim identical(self, State { ..was, content: @content, leftovers: @leftovers })
  claim every each: GenerationId {
    @is_dropped(each) or @content.has_same_copy(was.content, each)
  }

  claim every each: GenerationId {
    if was.is_whole(each) and not @is_dropped(each) { @is_whole(each) }
  } by {
    content.same_copy_has_same_text(was.content, @content, each)
  }

  claim @has_only_swept(was)
  claim if was.is_valid() { @is_valid() }

  var allowed = limit
  while allowed > 0 and @has_leftovers() {
    invariant @has_only_swept(was)
    invariant every each: GenerationId {
      @is_dropped(each) or @content.has_same_copy(was.content, each)
    }

    top = @leftovers.size() - 1
    Leftover { id, start } = @leftovers.get(top) else panic("the stack has no holes")
    if not @is_dropped(id) { panic("only a dropped copy is left over") }
    removed = @content.remove_chunks(id, start, allowed)
    if removed.size == allowed {
      @leftovers.put(top, Leftover { id, start: removed[allowed - 1] })
    } else {
      @leftovers.remove(top)
    }

    allowed -= removed.size
  }
}
