// Simulated annealing: a walk from one order to the next, by small random changes. It keeps any
// change that helps, and also some that hurt, fewer and fewer as it cools. The caller judges how
// much each one hurts.
import random { Rng }
import ./film { Film }
import ./order { Order }

pub type Walk {
  current: Order,
  pub readonly candidate: Order,  // the current order, with the change that's being tried
  pub readonly temperature: F64,  // a change that hurts this much is kept about a third of the time
  cooling: F64,                   // what's left of the temperature after each step
}

// After so many steps, `final_share` of the temperature is left.
pub fn Walk.new(start: Order, steps: Int, temperature: F64, final_share: F64) -> Walk {
  Walk { current: start, candidate: start, temperature, cooling: final_share.pow(1.0 / F64(steps)) }
}

// Begins a step, with a new candidate.
pub fn Walk.propose(edit self, film: Film, edit rng: Rng) {
  @candidate.copy_from(@current)
  @candidate.vary(film, edit rng)
}

// Ends the step, given how much worse the candidate is. Returns whether the walk moved to it.
pub fn Walk.decide(edit self, rise: F64, edit rng: Rng) -> Bool {
  is_kept = rise <= 0.0 or rng.float() < (-rise / @temperature).exp()
  if is_kept { swap(edit @current, edit @candidate) }
  @temperature *= @cooling
  is_kept
}
