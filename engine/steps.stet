// Limits the steps that one question takes. A step is one tick of a stretch's clock.

import ./stretch

// The question needs more steps than this limit allows.
pub data TooManySteps { max_steps: Int }

pub TooManySteps is Shown {
  fn text(self) -> Text {
    "the question needs more steps than max_steps, which is {@max_steps}"
  }
}

// A question's limit, and the steps that have counted toward it. The fields are private, so that a
// limit can stop the work but can't steer it.
pub type Budget { max_steps: Int?, taken: Int = 0 }
  claim if @max_steps is some(most) { @taken <= most }

pub fn Budget.new(max_steps: Int?) -> Budget {
  require if max_steps is some(most) { most >= 1 }

  Budget { max_steps }
}

// Pays for a step that's about to be taken.
pub fn Budget.spend(edit self) fails TooManySteps {
  max_steps = @max_steps else return
  if @taken >= max_steps { fail TooManySteps { max_steps } }
  @taken += 1
}

// The steps that have been taken so far, by the call that a claim is about.
pub spec fn taken() -> Int { stretch.Stretch.tick.calls.size }

// The limit is never passed, even by a call that doesn't return. A limit below 1 allows no steps.
pub spec fn keeps_to(max_steps: Int?) -> Bool {
  if max_steps is some(most) { taken() <= max(most, 0) }
}

// The call has taken no more steps than this budget had left.
pub spec fn Budget.covers_the_call(self) -> Bool {
  if @max_steps is some(most) { taken() <= most - @taken }
}

// The call has paid for just the steps that it took. `earlier` is the budget as the call found it.
pub spec fn Budget.has_paid_since(self, earlier: Budget) -> Bool {
  @max_steps == earlier.max_steps and (@max_steps is none or @taken == earlier.taken + taken())
}

pub spec fn Budget.is_spent(self) -> Bool { @max_steps == @taken }
