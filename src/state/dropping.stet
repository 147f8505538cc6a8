// How a sender is kept inside its quota of bytes.
part of state

fn State.is_dropped(self, id: GenerationId) -> Bool {
  @generations.get((id.log, id.number)) is some(generation) and generation.is_dropped()
}

// Gives up a finished copy. It may have too many chunks to remove in one change, so they're left
// for `sweep`.
fn State.drop_copy(edit self, id: GenerationId) {
  claim identical(self, State { ..old self, generations: @generations, leftovers: @leftovers })
  claim @has_dropped(old self, id)
  claim @generations.differs_only_at(old @generations, (id.log, id.number))

  var generation = @generation(id)
  generation.drop(@content.checksum(id, 0, generation.remaining_length()))
  @generations.put((id.log, id.number), generation)
  @leftovers.insert(@leftovers.size(), Leftover { id, start: 0 })
}

// Drops a sender's copies until it holds no more than `goal` bytes. They're all chosen first, since
// each walk of a table has to step over the rows that the same change has edited.
fn State.make_room(edit self, sender: Name, goal: Int) {
  spec was = old self
  spec earlier = was.ledger.usage(sender)
  claim if earlier.held - earlier.droppable > goal { fails :full } else { succeeds }
  claim if succeeds { @ledger.usage(sender).held <= goal }
  claim if fails or earlier.held <= goal { identical(self, was) }
  claim @has_only_made_room(was, sender)

  usage = @ledger.usage(sender)
  if usage.held - usage.droppable > goal { fail Rejection.full }
  if usage.held <= goal { return }

  shares = @choose_drops(sender, usage.held - goal)
  for done, share in shares {
    invariant @has_only_made_room(was, sender)
    invariant @ledger.usage(sender).held == earlier.held - shares[..done].sum(each => each.size)

    log = @logs.get((sender, share.log)) else panic("a log is never removed")
    @ledger.add(sender, share.log, Usage { held: -share.size, droppable: -share.size })
    for spare in share.spares[..share.count] {
      @drop_copy(GenerationId { log: log.id, number: spare.number })
    }
  }
}

// A finished copy that holds bytes.
data Spare { number: Number, size: Offset }

// What one log gives up: the first `count` of its spare copies, which hold `size` bytes.
data Share { log: Name, spares: List<Spare>, count: Size = 0, size: Int = 0 }

// Takes the first spare copy of whichever log then holds the most, until they have `needed` bytes.
fn State.choose_drops(self, sender: Name, needed: Int) -> List<Share> {
  claim result.sum(share => share.size) >= needed

  // The queue has each log that has given something and has more, and the fullest of the others. An
  // entry is minus the bytes that the log would hold, its name, and the position of its share.
  var others = @ledger.fullest_logs(sender), queue = Heap<(Int, Name, Size)>()
  var shares = List<Share>(), freed = 0, needs_another = true
  while freed < needed {
    invariant freed == shares.sum(share => share.size)

    if needs_another and others.next() is some(row) {
      queue.push((-row.value().held, row.key().1, shares.size), (a, b) => a < b)
    }

    (rank, log, position) =
      queue.pop((a, b) => a < b) else panic("a sender's droppable bytes are in its logs")
    needs_another = position == shares.size
    if needs_another { shares.push(Share { log, spares: @spares(sender, log) }) }

    edit share = shares[position]
    size = share.spares[share.count].size
    share.count += 1
    share.size += size
    freed += size
    if share.count < share.spares.size { queue.push((rank + size, log, position), (a, b) => a < b) }
  }

  shares
}

// Returns a log's spare copies, oldest first.
fn State.spares(self, sender: Name, name: Name) -> List<Spare> {
  log = @logs.get((sender, name)) else panic("a log is never removed")
  sizes =
    @generations.all().under(log.id).map(row => row.read(generation => generation.droppable()))
  @listing(log)
    .filter(id => sizes[id.number - 1] > 0)
    .map(id => Spare { number: id.number, size: sizes[id.number - 1] })
}

// ## Getting the disk space back

// A dropped copy that may still have chunks, from `start` on.
data Leftover { id: GenerationId, start: Offset }

pub fn State.has_leftovers(self) -> Bool { @leftovers.has(0) }

// Removes up to `limit` chunks of dropped copies.
pub fn State.sweep(edit self, limit: Int) {
  spec was = old self
  claim identical(self, State { ..was, content: @content, leftovers: @leftovers })
  claim every each: GenerationId {
    @is_dropped(each) or @content.has_same_copy(was.content, each)
  }

  claim every each: GenerationId {
    if was.is_whole(each) and not @is_dropped(each) { @is_whole(each) }
  } by {
    content.same_copy_has_same_text(was.content, @content, each)
  }

  claim @has_only_swept(was)
  claim if was.is_valid() { @is_valid() }

  var allowed = limit
  while allowed > 0 and @has_leftovers() {
    invariant @has_only_swept(was)
    invariant every each: GenerationId {
      @is_dropped(each) or @content.has_same_copy(was.content, each)
    }

    top = @leftovers.size() - 1
    Leftover { id, start } = @leftovers.get(top) else panic("the stack has no holes")
    if not @is_dropped(id) { panic("only a dropped copy is left over") }
    removed = @content.remove_chunks(id, start, allowed)
    if removed.size == allowed {
      @leftovers.put(top, Leftover { id, start: removed[allowed - 1] })
    } else {
      @leftovers.remove(top)
    }

    allowed -= removed.size
  }
}
