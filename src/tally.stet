// Adds up where each purchase's cost went, as one security's steps go by.
import ./book { Lot }
import ./holding { ByMethod, Carried, by_method }
import ./matching { Method }
import ./outlay { Outlay }
import ./replay { Replay, Step }

// Sales are counted only under `methods`, since average-cost draws on every lot at every one.
pub type Tally {
  methods: List<Method>,
  outlays: Map<Size, ByMethod<Outlay>> = Map(),
  // The merges and spin-offs from or into the security.
  pub readonly carry_count: Int = 0,
}

pub fn Tally.new(methods: [Method]) -> Tally { Tally { methods } }

pub fn Tally.count(edit self, run: Replay, step: Step) {
  match run.history.entries[step.position].action {
    :buy(purchase) => @outlays[step.position] = by_method(_ => Outlay { paid: purchase.cost })
    :split(_) => {}
    :sell(_) => @count_sale(step)
    :carry(carry) =>
      @count_carry(run.carried[step.position], is_arrival: carry.into == step.security)
  }
}

fn Tally.count_sale(edit self, step: Step) {
  for method in @methods {
    for draw in step.draws.under(method) {
      @outlays[draw.lot.purchase].place_for(method).assigned += draw.lot.cost
    }
  }
}

fn Tally.count_carry(edit self, carried: Carried, is_arrival: Bool) {
  @carry_count += 1
  for method in Method.all {
    for lot in carried.lots.under(method) {
      edit outlay =
        @outlays.get_or_insert(lot.purchase, by_method(_ => Outlay {})).place_for(method)
      if is_arrival {
        outlay.carried_in += lot.cost.units
      } else {
        outlay.carried_out += lot.cost.units
      }
    }
  }
}

pub fn Tally.is_empty(self) -> Bool { @outlays.is_empty() }

// The purchases that any method has had a lot of, oldest first.
pub fn Tally.purchases(self) -> List<Size> { @outlays.keys().sorted() }

// `left` is what that method still holds of the purchase.
pub fn Tally.outlay_of(self, left: Lot, method: Method) -> Outlay {
  Outlay { ..@outlays[left.purchase].under(method), held: left.cost }
}
