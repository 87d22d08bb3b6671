// The calls that the captain means to make, and the speeds that they expect.
import ./charts { Spot }
import ./ways { Way }

pub type Minutes = Int where 0 <= it <= 10_080
pub type PlannedSpeed = Int where 1 <= it <= 200  // in kilometers an hour

pub data Call {
  name: Text,
  spot: Spot,
  stay: Minutes,
  way: Way,  // from the call before, if there's one
}

// The last call is the destination.
pub data Plan {
  calls: List<Call> = [],
  upstream: PlannedSpeed? = none,
  downstream: PlannedSpeed? = none,
}
