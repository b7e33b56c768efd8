// The supply boats.
import json { Json }
import time
import ./fiji_time

pub table Cargo | label: Str {
  flowers       | "Flowers"
  food          | "Food and drink"
  furniture     | "Furniture"
  other         | "Other goods"
}

pub type BoatName = Text
  where not it.is_blank() and it.char_count() <= 60, "Enter a name of up to 60 characters."

pub type Cargoes = List<Cargo> where 1 <= it.size <= Cargo.all.size, "Tick what this boat carries."

pub data Sailing {
  boat: BoatName,
  arrives_on: time.Date,
  closes_on: time.Date,
  closes_at: time.TimeOfDay,
  carries: Cargoes,
} where closes_on <= arrives_on, "Orders have to close by the day that the boat arrives."

// A manager sees and sets every field.
pub Sailing is Json

// The first moment at which it takes no more orders.
pub fn Sailing.deadline(self) -> Moment { fiji_time.moment_at(@closes_on, @closes_at) }

pub fn Sailing.a_week_later(self) -> Sailing? {
  Sailing {
    ..self,
    arrives_on: try @arrives_on.plus_days(7),
    closes_on: try @closes_on.plus_days(7),
  }
}
