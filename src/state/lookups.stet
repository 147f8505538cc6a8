// What readers look up.
part of state

// Returns a log's generations, oldest first.
pub fn State.generation_order(self, sender: Name, name: Name) -> List<GenerationId> {
  @listing(@logs.get((sender, name)) else fail Rejection.missing)
}

fn State.listing(self, log: StoredLog) -> List<GenerationId> {
  late =
    Map.of(@comes_before.all().under(log.id).to_list(), (((_, number), next)) => (number, next))
  order.oldest_first(log.generation_count, late).map(number => GenerationId { log: log.id, number })
}

pub fn State.generation(self, id: GenerationId) -> Generation {
  @generations.get((id.log, id.number)) else panic("a generation is never removed")
}

// Returns the generations in a log's latest description. The others change only by being dropped.
pub fn State.present_generations(self, sender: Name, name: Name) -> Map<Number, Generation> {
  log = @logs.get((sender, name)) else fail Rejection.missing
  Map.of(log.present, number => (number, @generation(GenerationId { log: log.id, number })))
}

// Returns a stretch of a copy, or none if that has been dropped.
pub fn State.bytes(self, id: GenerationId, start: Offset, end: Offset) -> List<u8>? {
  claim (result is none) == @is_dropped(id)
  claim if result is some(bytes) and @has_whole_copies() and end <= (@row(id)?.stored else 0) {
    bytes == @content.text(id)[start..end]
  }

  if @is_dropped(id) { none } else { @content.bytes(id, start, end) }
}

pub fn State.has_logs(self, sender: Name) -> Bool { @logs.count_under(sender) > 0 }

// Returns up to `limit` logs, each as its sender and name, in the order of those.
pub fn State.logs_after(self, last: (Name, Name)?, limit: Int) -> List<(Name, Name)> {
  match last {
    some(key) => @logs.all().after(key).limit(limit).keys()
    none => @logs.all().limit(limit).keys()
  }
}
