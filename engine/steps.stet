// Limits the steps that one question takes. A step is one tick of a stretch's clock.

// The question needs more steps than this limit allows.
pub data TooManySteps { max_steps: Int }

pub TooManySteps is Shown {
  fn text(self) -> Text {
    "the question needs more steps than max_steps, which is {@max_steps}"
  }
}
