// How much each sender may keep, as the setting QUOTAS gives it.
import server/config
import ./values { Name }

type Allowance = Int where 1 <= it <= 1 << 50

// Each of these is across all of a sender's logs.
pub data Quota { bytes: Allowance, generations: Allowance }

pub type Quotas = Map<Name, Quota>

pub fn from_env(senders: config.Tokens) -> Quotas {
  var quotas = Quotas()
  for entry in config.list("QUOTAS") {
    (sender, quota) = parse_entry(entry)
      else fail config.invalid("QUOTAS", "an entry is name:bytes:generations, each from 1 to 2^50")

    if not senders.has(sender) { fail config.invalid("QUOTAS", "{sender} isn't in SENDERS") }
    if quotas.has(sender) { fail config.invalid("QUOTAS", "{sender} is listed twice") }
    quotas[sender] = quota
  }

  quotas
}

fn parse_entry(entry: Str) -> (Name, Quota)? {
  [sender, bytes, generations] = entry.split(':').list() else return none
  quota = Quota { bytes: try parse_allowance(bytes), generations: try parse_allowance(generations) }
  (try Name.of(sender), quota)
}

fn parse_allowance(word: Str) -> Allowance? { Allowance.of(try word.parse_digits(10)) }
