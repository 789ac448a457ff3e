// The limits of loops, each for the chain of calls that it was written with.
//
// The chains are kept as a tree, with each under the one that's a call shorter. So a search can
// follow them all at once, a call at a time, and never has to look at a whole stack of calls.

import ./source { Count }

// An instruction: its function's position in the firmware, and its own position in that.
pub data Place { function: Size, at: Size }

// How often a loop may repeat, each time that it's entered, and the label that this was written
// for.
pub data Limit { repeats: Count, label: Str }

// Stands for some calls that a limit's chain begins with. They're numbered from 1.
pub type Chain = Size

// A plain limit's chain.
const no_calls: Chain = 0

// An instruction that comes after a chain.
data Link { chain: Chain, place: Place }

pub type LimitTable {
  // Chain n is `links[n - 1]`, and `longer` leads the other way.
  links: List<Link> = [],
  longer: Map<Link, Chain> = Map(),
  limits: Map<Link, Limit> = Map(),
  limited_for_calls: Set<Place> = Set(),
  call_labels: Map<Place, Str> = Map(),
}

pub fn LimitTable.new() -> LimitTable { LimitTable {} }

pub fn LimitTable.chain_count(self) -> Size { @links.size }

// The limit that's written for just these calls. The claims about limits are stated in terms of it.
pub spec fn LimitTable.written(self, calls: [Place], place: Place) -> Limit? {
  @limits.get(Link { chain: try chain_of(@longer, calls), place })
}

spec fn chain_of(longer: Map<Link, Chain>, calls: [Place]) -> Chain? {
  call = calls.last() else return no_calls
  longer.get(Link { chain: try chain_of(longer, calls[..calls.size - 1]), place: call })
}

pub fn LimitTable.get(self, calls: [Place], place: Place) -> Limit? {
  claim result == @written(calls, place)

  var chain = no_calls
  for call in calls { chain = try @longer.get(Link { chain, place: call }) }
  @limits.get(Link { chain, place })
}

pub fn LimitTable.put(edit self, calls: [Place], place: Place, limit: Limit) {
  from self, limit

  var chain = no_calls
  for call in calls { chain = @extend(chain, call) }
  @limits[Link { chain, place }] = limit
  if not calls.is_empty() { @limited_for_calls.add(place) }
}

// Whether any limit for this instruction begins with a chain.
pub fn LimitTable.has_chain_to(self, place: Place) -> Bool { @limited_for_calls.has(place) }

fn LimitTable.extend(edit self, chain: Chain, call: Place) -> Chain {
  link = Link { chain, place: call }
  if @longer.get(link) is some(known) { return known }
  @links.push(link)
  @longer[link] = @links.size
  @links.size
}

// A call with several labels goes by the first that it's given here.
pub fn LimitTable.name_call(edit self, call: Place, label: Str) {
  from self, label

  _ = @call_labels.get_or_insert(call, label)
}

// Returns the function that makes each of a chain's calls, and the label that the call goes by.
pub fn LimitTable.named_calls(self, chain: Chain) -> List<(Size, Str)> {
  var calls = List<(Size, Str)>(), rest = chain
  while rest != no_calls {
    link = @links[rest - 1]
    label = @call_labels.get(link.place) else panic("every call in a chain is named")
    calls.push((link.place.function, label))
    rest = link.chain
  }

  calls.reverse()
  calls
}

// The chains that some calls end with, longest first.
pub spec fn LimitTable.chains_after(self, calls: [Place]) -> [Chain] {
  if calls.is_empty() { return [] }
  shorter = @chains_after(calls[1..])
  if chain_of(@longer, calls) is some(chain) { [chain] + shorter } else { shorter }
}

// Given the chains that some calls end with, longest first, returns those that they end with after
// one more. The chain of no calls is left out, since it's always there.
pub fn LimitTable.after_call(self, chains: [Chain], call: Place) -> List<Chain> {
  var after = chains.filter_map(chain => @longer.get(Link { chain, place: call }))
  if @longer.get(Link { chain: no_calls, place: call }) is some(chain) { after.push(chain) }
  after
}

// Returns the limit that wins, after calls that end with these chains.
pub fn LimitTable.winner(self, chains: [Chain], place: Place) -> Limit? {
  for chain in chains {
    if @limits.get(Link { chain, place }) is some(limit) { return limit }
  }

  @limits.get(Link { chain: no_calls, place })
}
