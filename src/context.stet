// A function, with all that the limits can tell of the calls that reached it. Calls that have the
// same context have the same limits, all the way down, so they're timed once. There's at most one
// context for each function and one for each chain, however many ways the calls can nest.
import ./firmware { Firmware }
import ./limit_table { Chain, Limit, Place }

// `chains` are those that the calls end with, longest first. The routine itself has none.
pub data Context { function: Size, chains: List<Chain> = [] }

pub fn count(firmware: Firmware) -> Size { firmware.functions.size + firmware.limits.chain_count() }

// Numbers the contexts, up to their `count`. One without chains has its function's position, and
// otherwise the longest chain decides the rest.
pub fn Context.position(self, firmware: Firmware) -> Size {
  if @chains.first() is some(chain) { firmware.functions.size + chain - 1 } else { @function }
}

// It's none if the instruction isn't a call.
pub fn Context.callee(self, firmware: Firmware, at: Size) -> Context? {
  :call(function) = firmware.functions[@function].code[at].flow else return none
  Context {
    function,
    chains: firmware.limits.after_call(@chains, Place { function: @function, at }),
  }
}

pub fn Context.limit_at(self, firmware: Firmware, at: Size) -> Limit? {
  from firmware, self

  firmware.limits.limit_at(@chains, Place { function: @function, at })
}

// The one that wins, and those that lose to it.
pub fn Context.all_limits_at(self, firmware: Firmware, at: Size) -> List<Limit> {
  from firmware, self

  firmware.limits.all_limits_at(@chains, Place { function: @function, at })
}
