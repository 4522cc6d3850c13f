// What a client asks for in a PREPARE.
import ./cells { Fill, Hold }
import ./grid { Step }
import ./labels { Name, Selector }
import ./points { Time }
import ./tallies { Across }
import ./totals { Aggregate }

pub data Query {
  selector: Selector,
  keys: List<Name> = [],  // The labels to group by.
  step: Step,
  offset: Time = 0,
  formula: Formula,
}

// How a group's points become a row's values. A cursor keeps only this part of its query, since a
// selector can be large.
pub data Formula {
  aggregates: List<Aggregate>,
  fill: Fill? = none,
  across: Across? = none,
  hold: Hold = :off,  // Only ACROSS holds anything.
}
