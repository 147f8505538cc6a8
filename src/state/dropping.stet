// How a sender is kept inside its quota of bytes.
part of state

fn State.is_dropped(self, id: GenerationId) -> Bool {
  @generations.get((id.log, id.number)) is some(generation) and generation.is_dropped()
}

// Gives up a droppable copy. It may have too many chunks to remove in one change, so they're left
// for `sweep`.
fn State.drop_copy(edit self, id: GenerationId) {
  claim identical(self, State { ..old self, generations: @generations, leftovers: @leftovers })
  claim @has_dropped(old self, id)
  claim @generations.differs_only_at(old @generations, (id.log, id.number))

  var generation = @generation(id)
  generation.drop(@content.checksum(id, 0, generation.remaining_length()))
  @generations.put((id.log, id.number), generation)
  @leftovers.insert(@leftovers.size(), Leftover { id, start: 0 })
}

// Drops a sender's copies until it holds no more than `goal` bytes. They're all chosen first, since
// each walk of a table has to step over the rows that the same change has edited.
fn State.make_room(edit self, sender: Name, goal: Int) {
  spec was = old self
  spec earlier = was.ledger.usage(sender)
  claim if earlier.held - earlier.droppable > goal { fails :full } else { succeeds }
  claim if succeeds { @ledger.usage(sender).held <= goal }
  claim if fails or earlier.held <= goal { identical(self, was) }
  claim @has_only_made_room(was, sender)

  usage = @ledger.usage(sender)
  if usage.held - usage.droppable > goal { fail Rejection.full }
  if usage.held <= goal { return }

  shares = @choose_drops(sender, usage.held - goal)
  for done, share in shares {
    invariant @has_only_made_room(was, sender)
    invariant @ledger.usage(sender).held == earlier.held - shares[..done].sum(each => each.size)

    log = @logs.get((sender, share.log)) else panic("a log is never removed")
    @ledger.add(sender, share.log, Usage { held: -share.size, droppable: -share.size })
    for chosen in share.copies[..share.count] {
      @drop_copy(GenerationId { log: log.id, number: chosen.number })
    }
  }
}

data DroppableCopy { number: Number, size: Offset }

// What one log gives up: the first `count` of its droppable copies, which hold `size` bytes.
data Share { log: Name, copies: List<DroppableCopy>, count: Size = 0, size: Int = 0 }

// A log that still has a droppable copy to give.
data Candidate {
  log: Name,
  held: Int,     // its bytes, without those that it has given
  share: Size?,  // the position of its Share, or none if it hasn't given anything yet
}

// The log that holds the most gives next, and a tie goes to the first name.
fn gives_before(one: Candidate, other: Candidate) -> Bool {
  one.held > other.held or (one.held == other.held and one.log < other.log)
}

// Takes the first droppable copy of whichever log then holds the most, until they have `needed`
// bytes.
fn State.choose_drops(self, sender: Name, needed: Int) -> List<Share> {
  claim result.sum(share => share.size) >= needed

  // A sender may have many logs, and the ledger lists them in the queue's order. So the queue needs
  // only one newcomer at a time, which is the first log that hasn't given anything.
  var unqueued = @ledger.fullest_logs(sender), queue = Heap<Candidate>()
  var shares = List<Share>(), freed = 0, has_newcomer = false
  while freed < needed {
    invariant freed == shares.sum(share => share.size)

    if not has_newcomer and unqueued.next() is some(row) {
      queue.push(Candidate { log: row.key().1, held: row.value().held, share: none }, gives_before)
      has_newcomer = true
    }

    Candidate { log, held, share: earlier_position } =
      queue.pop(gives_before) else panic("a sender's droppable bytes are in its logs")
    position = earlier_position else {
      has_newcomer = false
      shares.push(Share { log, copies: @droppable_copies(sender, log) })
      shares.size - 1
    }

    edit share = shares[position]
    size = share.copies[share.count].size
    share.count += 1
    share.size += size
    freed += size
    if share.count < share.copies.size {
      queue.push(Candidate { log, held: held - size, share: position }, gives_before)
    }
  }

  shares
}

// Returns a log's droppable copies, oldest first.
fn State.droppable_copies(self, sender: Name, name: Name) -> List<DroppableCopy> {
  log = @logs.get((sender, name)) else panic("a log is never removed")

  // One walk of the table is quicker than a lookup for each. It goes by number, and a log's numbers
  // run from 1 with no hole (`State.tracks`), so generation n is at position n - 1.
  sizes =
    @generations.all().under(log.id).map(row => row.read(generation => generation.droppable()))
  @listing(log)
    .map(id => DroppableCopy { number: id.number, size: sizes[id.number - 1] })
    .filter(each => each.size > 0)
}

// ## Getting the disk space back

// A dropped copy that may still have chunks, from `start` on.
data Leftover { id: GenerationId, start: Offset }

pub fn State.has_leftovers(self) -> Bool { @leftovers.has(0) }

// Removes up to `limit` chunks of dropped copies.
pub fn State.sweep(edit self, limit: Int) {
  spec was = old self
  claim identical(self, State { ..was, content: @content, leftovers: @leftovers })
  claim every each: GenerationId {
    @is_dropped(each) or @content.has_same_copy(was.content, each)
  }

  claim every each: GenerationId {
    if was.is_whole(each) and not @is_dropped(each) { @is_whole(each) }
  } by {
    content.same_copy_has_same_text(was.content, @content, each)
  }

  claim @has_only_swept(was)
  claim if was.is_valid() { @is_valid() }

  var allowed = limit
  while allowed > 0 and @has_leftovers() {
    invariant @has_only_swept(was)
    invariant every each: GenerationId {
      @is_dropped(each) or @content.has_same_copy(was.content, each)
    }

    top = @leftovers.size() - 1
    Leftover { id, start } = @leftovers.get(top) else panic("the stack has no holes")
    if not @is_dropped(id) { panic("only a dropped copy is left over") }
    removed = @content.remove_chunks(id, start, allowed)
    if removed.size == allowed {
      @leftovers.put(top, Leftover { id, start: removed[allowed - 1] })
    } else {
      @leftovers.remove(top)
    }

    allowed -= removed.size
  }
}
