// Fits what the writers are due under a cap. It knows nothing of songs, rates or sales.
import ./money { Amount, Usd }

// Whose money a writer's share is. The cap can only reduce a controlled one.
pub type Standing = outside | controlled

// What a share would be paid if there were no cap.
pub data Demand { standing: Standing, due: Amount }

// `paid` has a payment for each demand, in their order.
pub data Fit { paid: List<Amount>, label_cost: Amount, artist_charge: Amount }

// The cents that are due to the demands of one standing.
pub spec fn cents_due(demands: [Demand], standing: Standing) -> Int {
  demands.sum(demand => if demand.standing == standing { demand.due.units } else { 0 })
}

// Pays the outside shares first, rations what's left of the cap among the controlled ones, and
// charges the artist for whatever the outside shares take beyond the cap.
pub fn fit(cap: Amount, demands: [Demand]) -> Fit {
  spec outside = cents_due(demands, :outside)
  spec controlled = cents_due(demands, :controlled)

  claim fails == (outside > Int.max_value() or controlled > Int.max_value())
  claim if succeeds { result.paid.size == demands.size }

  // An outside writer is paid in full, and nobody is paid less than nothing or more than their due.
  claim if succeeds {
    every i, demand in demands {
      0 <= result.paid[i] <= demand.due
        and (demand.standing == :controlled or result.paid[i] == demand.due)
    }
  }

  // The books balance.
  claim if succeeds {
    result.paid.sum(paid => paid.units) == result.label_cost.units + result.artist_charge.units
  }

  // The label bears all that fits under the cap, and the artist is only charged for outside
  // writers.
  claim if succeeds {
    result.label_cost.units == min(cap.units, outside + controlled)
  }

  claim if succeeds { result.artist_charge.units == max(outside - cap.units, 0) }

  // The artist isn't charged while a share of theirs is still paid, nor cut while there's room.
  claim if succeeds and result.artist_charge > 0 {
    every i, demand in demands {
      if demand.standing == :controlled { result.paid[i] == 0 }
    }
  }

  claim if succeeds and outside + controlled <= cap.units {
    every i, demand in demands { result.paid[i] == demand.due }
  }

  // Each squeezed share is less than a cent from its exact proportion of the room.
  claim if succeeds and outside <= cap.units < outside + controlled {
    every i, demand in demands {
      if demand.standing == :controlled {
        -controlled
          < result.paid[i].units * controlled - (cap.units - outside) * demand.due.units
          < controlled
      }
    }
  }

  protected = dues_of(demands, :outside)
  paid_first = money.total(protected)
  outside_in_cap = min(paid_first, cap)
  squeezed = money.ration(cap - outside_in_cap, dues_of(demands, :controlled))

  var paid = List<Amount>()
  for i in 0..demands.size { paid.push(protected[i] + squeezed[i]) }

  Fit {
    paid,
    label_cost: outside_in_cap + squeezed.sum(share => share),
    artist_charge: paid_first - outside_in_cap,
  }
}

// An amount for each demand: its due if it has this standing, and otherwise 0.
fn dues_of(demands: [Demand], standing: Standing) -> List<Amount> {
  claim result.sum(due => due.units) == cents_due(demands, standing)

  demands.map(demand => if demand.standing == standing { demand.due } else { 0 })
}
