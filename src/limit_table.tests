import random

const head = Place { function: 9, at: 0 }

// Each letter is a call.
fn calls_in(letters: Str) -> List<Place> {
  letters.bytes.map(letter => Place { function: 0, at: letter })
}

fn table_of(entries: [(Str, Count)]) -> LimitTable {
  var limits = LimitTable()
  for (chain, repeats) in entries {
    calls = calls_in(chain).map(place => Named { place, label: "call" })
    limits.put(calls, head, Limit { repeats, label: "a" })
  }

  limits
}

fn repeats_after(limits: LimitTable, letters: Str) -> Count? {
  var chains = List<Chain>()
  for call in calls_in(letters) { chains = limits.after_call(chains, call) }
  limits.limit_at(chains, head)?.repeats
}

test "the longest chain that the calls end with wins, even if its number is larger" {
  limits = table_of([("ab", 99), ("", 3), ("b", 7), ("cb", 0)])
  expect ["", "a", "b", "ab", "cb", "db", "dab", "abd", "adb"].map(
    calls => repeats_after(limits, calls)
  ) == [3, 3, 7, 99, 0, 7, 99, 3, 7]
}

test "a chain that breaks off doesn't hide one that began inside it" {
  limits = table_of([("abcd", 1), ("bce", 2), ("c", 3)])
  expect ["abcd", "abce", "abc", "bcd", "ab"].map(calls => repeats_after(limits, calls))
    == [1, 2, 3, none, none]
}

test "a limit is only written for its own calls and instruction" {
  limits = table_of([("ab", 1)])
  expect limits.get(calls_in("ab"), head)?.repeats == 1
  expect limits.get(calls_in(each("", "a", "b", "ba", "aab")), head) is none
  expect limits.get(calls_in("ab"), Place { function: 9, at: 1 }) is none
}

test "a call goes by the first label that it's put with, in every chain" {
  (a, b) = (Place { function: 0, at: 0 }, Place { function: 1, at: 0 })
  (outer, first) = (Named { place: a, label: "outer" }, Named { place: b, label: "first" })
  var limits = LimitTable()
  limits.put([first], head, Limit { repeats: 1, label: "a" })
  limits.put([outer, Named { place: b, label: "second" }], head, Limit { repeats: 2, label: "a" })
  chains = limits.after_call(limits.after_call([], a), b)
  expect chains.map(chain => limits.named_calls(chain)) == [[outer, first], [first]]
}

fn draw_letters(edit rng: random.Rng) -> Text {
  List.filled_by(rng.below(6), _ => if rng.below(2) == 0 { "a" } else { "b" }).join("")
}

test "the winner is the one that a look at every line would find" (seed: u64) {
  var rng = random.new(seed)
  chains = Set.of(List.filled_by(8, _ => draw_letters(edit rng))).keys()
  limits = table_of(chains.map(chain => (chain[..], Count(chain.size))))
  calls = draw_letters(edit rng) + draw_letters(edit rng)
  expect repeats_after(limits, calls)
    == chains.filter(chain => calls.ends_with(chain)).map(chain => Count(chain.size)).max()
}
