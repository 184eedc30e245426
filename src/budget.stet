// A limit on one request's work. Other writers wait for a commit, and checking one takes longer
// with both the size of the structure and the number of dates on which it changes.
import ./refusal { Refusal }

// A step is about as much work as reading one line of a parts list.
const steps_per_request = 10_000_000

pub type Budget { steps_left: Size }

pub fn Budget.new(steps: Size = steps_per_request) -> Budget { Budget { steps_left: steps } }

pub fn Budget.spend(edit self, steps: Size) {
  if steps > @steps_left { fail Refusal.too_complex }
  @steps_left -= steps
}
