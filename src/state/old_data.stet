// Counts the data from before there were quotas, which the ledger doesn't have.
part of state

// Brings a sender into the ledger, unless it's there already. This has to come before its visits.
// It isn't done at the start, since a store that's full has to open too.
pub fn State.count_old_logs(edit self, sender: Name) {
  claim identical(self, State { ..old self, ledger: @ledger })
  claim @ledger.differs_only_for(sender, old @ledger)

  if @ledger.has_counted(sender) { return }
  for ((_, name), log) in @logs.all().under(sender).to_list() {
    usage = @add_up(log)
    @ledger.add(sender, name, usage)
  }
}

// What a sender takes up, whether or not it's in the ledger yet.
pub fn State.usage(self, sender: Name) -> Usage {
  if @ledger.has_counted(sender) { return @ledger.usage(sender) }
  var total = Usage {}
  for row in @logs.all().under(sender) { total = total.plus(@add_up(row.value())) }
  total
}

fn State.add_up(self, log: StoredLog) -> Usage {
  var usage = Usage { generations: log.generation_count }
  for row in @generations.all().under(log.id) {
    generation = row.value()
    usage.held += generation.held()
    usage.droppable += generation.droppable()
  }

  usage
}
