import ./fiji_time { march, oclock }

// A sailing in March that carries everything, and whose orders close at noon.
pub fn sailing(boat: BoatName, arrives: Int, closes: Int) -> Sailing {
  Sailing {
    boat,
    arrives_on: march(arrives),
    closes_on: march(closes),
    closes_at: oclock(12),
    carries: [:flowers, :food, :furniture, :other],
  }
}
