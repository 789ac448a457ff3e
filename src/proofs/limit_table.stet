part of limit_table

// Each chain has one link that leads to it, and comes after the chain that it's a call longer than.
spec fn is_tree(longer: Map<Link, Chain>, links: [Link]) -> Bool {
  every link, chain in longer {
    link.chain < chain <= links.size and links[chain - 1] == link
  }
}

proof fn begins_with_a_chain(longer: Map<Link, Chain>, calls: [Place], size: Int) {
  require 0 <= size <= calls.size
  claim if chain_of(longer, calls) is not none { chain_of(longer, calls[..size]) is not none }

  if size < calls.size { begins_with_a_chain(longer, calls[..calls.size - 1], size) }
}

// So a limit that's kept under one chain is never found for other calls.
proof fn chains_differ(longer: Map<Link, Chain>, links: [Link], a: [Place], b: [Place]) {
  require is_tree(longer, links)
  claim if chain_of(longer, a) is some(chain) and chain_of(longer, b) == chain { a == b }

  if not a.is_empty() and not b.is_empty() {
    chains_differ(longer, links, a[..a.size - 1], b[..b.size - 1])
  }
}

// The calls have the chain that they had, or else they had none and have the one that was added.
spec fn is_kept(
  before: Map<Link, Chain>,
  after: Map<Link, Chain>,
  calls: [Place],
  added: Int,
) -> Bool {
  chain_of(after, calls) == chain_of(before, calls)
    or (chain_of(before, calls) is none
      and chain_of(after, calls) is some(chain)
      and chain == added)
}

proof fn chains_are_kept(
  before: Map<Link, Chain>,
  links: [Link],
  after: Map<Link, Chain>,
  link: Link,
  calls: [Place],
) {
  require is_tree(before, links), link.chain <= links.size, not before.has(link)
  require after.get(link) is some(chain) and chain == links.size + 1
  require every other: Link { other == link or after.get(other) == before.get(other) }
  claim is_kept(before, after, calls, links.size + 1)

  if not calls.is_empty() {
    chains_are_kept(before, links, after, link, calls[..calls.size - 1])
  }
}

// The chains that some calls end with, longest first.
pub spec fn LimitTable.chains_after(self, calls: [Place]) -> [Chain] {
  if calls.is_empty() { return [] }
  shorter = @chains_after(calls[1..])
  if chain_of(@longer, calls) is some(chain) { [chain] + shorter } else { shorter }
}

// What `after_call` returns.
pub spec fn LimitTable.lengthened(self, chains: [Chain], call: Place) -> [Chain] {
  chains.filter_map(chain => @longer.get(Link { chain, call }))
    + if @longer.get(Link { chain: no_calls, call }) is some(chain) { [chain] } else { [] }
}

// What `limit_at` returns.
pub spec fn LimitTable.winner_of(self, chains: [Chain], place: Place) -> Limit? {
  chain = chains.first() else return @limits.get(LimitKey { chain: no_calls, place })
  @limits.get(LimitKey { chain, place }) else @winner_of(chains[1..], place)
}

// Going a call at a time loses no chain, and finds none that the calls don't end with.
pub proof fn chains_follow_a_call(table: LimitTable, calls: [Place], call: Place) {
  claim table.chains_after(calls + [call]) == table.lengthened(table.chains_after(calls), call)

  if not calls.is_empty() { chains_follow_a_call(table, calls[1..], call) }
}

// Following the chains finds the limit that applies, by its definition in runs.stet.
pub proof fn winner_applies(table: LimitTable, calls: [Place], place: Place) {
  claim table.winner_of(table.chains_after(calls), place) == runs.limit_after(table, calls, place)

  if not calls.is_empty() { winner_applies(table, calls[1..], place) }
}
