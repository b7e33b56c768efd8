// How late changes share one charter: the days that it can come, and each one's part of its fee.
import time
import ./money { Price }
import ./planning { Need }

// A place on a shared charter, and the day that the boat arrives. A shared charter is just the
// changes that have a berth on it, so none can be on two.
pub data Berth { charter_id: Text, day: time.Date }

// Returns a part for each cost, in their order, which also settles a tie for an odd cent.
pub fn divide_fee(fee: Price, costs: [Price]) -> List<Price> {
  claim result.size == costs.size
  claim if costs.size > 0 { result.sum(part => part.units) == fee.units }

  // Each part is less than a cent from its exact proportion, or from an equal part.
  spec all_costs = costs.sum(cost => cost.units)
  claim every i, part in result {
    if all_costs > 0 {
      -all_costs < part.units * all_costs - fee.units * costs[i].units < all_costs
    } else {
      -costs.size < part.units * costs.size - fee.units < costs.size
    }
  }

  if costs.is_empty() { return [] }
  are_all_free = costs.all(cost => cost == 0)
  weights: List<Int> = costs.map(cost => if are_all_free { 1 } else { cost.units })
  parts = fee.split_by_weights(weights) else panic("some change has a weight")
  List.filled_by(costs.size, i => parts[i])
}

pub fn can_arrive(day: time.Date, need: Need) -> Bool {
  (need.not_before else day) <= day <= need.needed_by
}

// The latest day that one boat could bring them all, or none if there's no such day.
pub fn latest_day(needs: [Need], today: time.Date) -> time.Date? {
  claim if result is some(day) { today <= day and needs.all(need => can_arrive(day, need)) }
  claim every day: time.Date {
    if needs.size > 0 and today <= day and needs.all(need => can_arrive(day, need)) {
      result is some(latest) and day <= latest
    }
  }

  day = try needs.min_by(need => need.needed_by)?.needed_by
  if today <= day and needs.all(need => can_arrive(day, need)) { day } else { none }
}
