// Running totals for each log and each sender, so that no request has to add up their generations.
import server/store
import ./values { Name }

// What some generations take up, or a change in that.
pub data Usage {
  held: Int = 0,       // bytes
  droppable: Int = 0,  // those of them that are in droppable copies
  generations: Int = 0,
}

pub fn Usage.plus(self, other: Usage) -> Usage {
  Usage {
    held: @held + other.held,
    droppable: @droppable + other.droppable,
    generations: @generations + other.generations,
  }
}

// `fullest` has the logs with a droppable copy, by sender and then from the most bytes held down.
data LogIndexes { fullest: store.Index<(Name, Int)> }

LogIndexes is store.Indexes<(Name, Name), Usage> {
  fn add_keys(edit self, key: (Name, Name), usage: Usage) {
    if usage.droppable > 0 { @fullest.add((key.0, -usage.held)) }
  }
}

pub type Ledger {
  // by sender and name
  logs: store.Table<(Name, Name), Usage, store.InMemory, LogIndexes> = store.Table(),
  senders: store.Table<Name, Usage> = store.Table(),
}

pub Ledger is store.Tables

pub fn Ledger.new() -> Ledger { Ledger {} }

pub fn Ledger.usage(self, sender: Name) -> Usage { @senders.get(sender) else Usage {} }

pub fn Ledger.has_counted(self, sender: Name) -> Bool { @senders.has(sender) }

// Walks a sender's logs that have a droppable copy, from the one that holds the most bytes down. A
// tie goes to the first name.
pub fn Ledger.fullest_logs(
  self,
  sender: Name,
) -> store.Iter<(Name, Name), Usage, store.InMemory, store.ByIndex<(Name, Int)>> {
  @logs.all_by(it => it.fullest).under(sender)
}

pub spec fn Ledger.differs_only_for(self, sender: Name, was: Ledger) -> Bool {
  every other: Name {
    other == sender or @senders.row(other) == was.senders.row(other)
  }
}

pub fn Ledger.add(edit self, sender: Name, log: Name, change: Usage) {
  claim @usage(sender) == (old self).usage(sender).plus(change)
  claim @differs_only_for(sender, old self)

  if change == Usage {} and @has_counted(sender) { return }
  @logs.put((sender, log), (@logs.get((sender, log)) else Usage {}).plus(change))
  @senders.put(sender, @usage(sender).plus(change))
}
