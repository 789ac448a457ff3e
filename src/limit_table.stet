// The limits of loops, each for the chain of calls that it was written with.
//
// The chains are kept as a tree, with each under the one that's a call shorter. So a search can
// follow them all at once, a call at a time, and never has to look at a whole stack of calls.

import ./runs
import ./source { Count }

part proofs/limit_table

// An instruction: its function's position in the firmware, and its own position in that.
pub data Place { function: Size, at: Size }

// An instruction, and the label that a line of the table names it by.
pub data Named { place: Place, label: Str }

pub fn places(calls: [Named]) -> List<Place> { calls.map(call => call.place) }

// How often a loop may repeat, each time that it's entered, and the label that this was written
// for.
pub data Limit { repeats: Count, label: Str }

// Stands for some calls that a limit's chain begins with. They're numbered from 1.
pub type Chain = Size

// A plain limit's chain.
const no_calls: Chain = 0

// A call that lengthens a chain.
data Link { chain: Chain, call: Place }

// The instruction that a limit is on, and the chain that it's for.
data LimitKey { chain: Chain, place: Place }

pub type LimitTable {
  // Chain n is `links[n - 1]`, and `longer` leads the other way.
  links: List<Link> = [],
  longer: Map<Link, Chain> = Map(),
  limits: Map<LimitKey, Limit> = Map(),
  limited_for_calls: Set<Place> = Set(),
  // A call with several labels goes by the first that a chain names it by.
  call_labels: Map<Place, Str> = Map(),
}
  claim is_tree(@longer, @links)
  claim every link in @links { @call_labels.has(link.call) }
  claim every key, _ in @limits { key.chain <= @links.size }

pub fn LimitTable.new() -> LimitTable { LimitTable {} }

pub fn LimitTable.chain_count(self) -> Size { @links.size }

// The limit that's written for just these calls. The claims about limits are stated in terms of it.
pub spec fn LimitTable.written(self, calls: [Place], place: Place) -> Limit? {
  @limits.get(LimitKey { chain: try chain_of(@longer, calls), place })
}

spec fn chain_of(longer: Map<Link, Chain>, calls: [Place]) -> Chain? {
  call = calls.last() else return no_calls
  longer.get(Link { chain: try chain_of(longer, calls[..calls.size - 1]), call })
}

pub fn LimitTable.get(self, calls: [Place], place: Place) -> Limit? {
  claim result == @written(calls, place)

  var chain = no_calls
  for done, call in calls {
    invariant chain_of(@longer, calls[..done]) == chain

    proof begins_with_a_chain(@longer, calls, done + 1)
    chain = try @longer.get(Link { chain, call })
  }

  @limits.get(LimitKey { chain, place })
}

pub fn LimitTable.put(edit self, calls: [Named], place: Place, limit: Limit) {
  from self, calls, limit

  claim @written(places(calls), place) == limit
  claim every other_calls: [Place], other: Place {
    (other_calls == places(calls) and other == place)
      or @written(other_calls, other) == (old self).written(other_calls, other)
  }

  var chain = no_calls
  for done, call in calls {
    invariant chain <= @links.size and chain_of(@longer, places(calls)[..done]) == chain
    invariant every other_calls: [Place], other: Place {
      @written(other_calls, other) == (old self).written(other_calls, other)
    }

    chain = @extend(chain, call)
  }

  prove every other: [Place] {
    if chain_of(@longer, other) == chain { other == places(calls) }
  } by {
    chains_differ(@longer, @links, other, places(calls))
  }

  @limits[LimitKey { chain, place }] = limit
  if not calls.is_empty() { @limited_for_calls.add(place) }
}

// Whether any limit for this instruction begins with a chain.
pub fn LimitTable.has_chain_to(self, place: Place) -> Bool { @limited_for_calls.has(place) }

fn LimitTable.extend(edit self, chain: Chain, call: Named) -> Chain {
  from self, call

  require chain <= @links.size

  claim result <= @links.size
  claim every calls: [Place] {
    if chain_of(old @longer, calls) == chain { chain_of(@longer, calls + [call.place]) == result }
  }

  claim every calls: [Place], place: Place {
    @written(calls, place) == (old self).written(calls, place)
  }

  link = Link { chain, call: call.place }
  if @longer.get(link) is some(known) { return known }
  _ = @call_labels.get_or_insert(call.place, call.label)
  @links.push(link)
  @longer[link] = @links.size
  prove every calls: [Place] { is_kept(old @longer, @longer, calls, @links.size) } by {
    chains_are_kept(old @longer, old @links, @longer, link, calls)
  }

  @links.size
}

// Returns a chain's calls, each with the label that it goes by.
pub fn LimitTable.named_calls(self, chain: Chain) -> List<Named> {
  var calls = List<Named>(), rest = chain
  while rest != no_calls {
    link = @links[rest - 1]
    calls.push(Named { place: link.call, label: @call_labels[link.call] })
    rest = link.chain
  }

  calls.reverse()
  calls
}

// Given the chains that some calls end with, longest first, returns those that they end with after
// one more. The chain of no calls is left out, since it's always there.
pub fn LimitTable.after_call(self, chains: [Chain], call: Place) -> List<Chain> {
  claim result == @lengthened(chains, call)

  var after = chains.filter_map(chain => @longer.get(Link { chain, call }))
  if @longer.get(Link { chain: no_calls, call }) is some(chain) { after.push(chain) }
  after
}

// Returns the limit that wins, after calls that end with these chains.
pub fn LimitTable.limit_at(self, chains: [Chain], place: Place) -> Limit? {
  claim result == @winner_of(chains, place)

  for done, chain in chains {
    invariant @winner_of(chains[done..], place) == @winner_of(chains, place)

    if @limits.get(LimitKey { chain, place }) is some(limit) { return limit }
  }

  @limits.get(LimitKey { chain: no_calls, place })
}

// Returns every limit that applies after calls that end with these chains, from the winner down.
pub fn LimitTable.all_limits_at(self, chains: [Chain], place: Place) -> List<Limit> {
  (chains + [no_calls]).filter_map(chain => @limits.get(LimitKey { chain, place }))
}
