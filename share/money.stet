// Fiji dollars, exact to the cent.

pub type Fjd = Decimal(2)

// The limit is far above any wedding's needs, and catches a slip of the keyboard.
pub type Price = Fjd where 0 <= it <= 1_000_000, "Enter an amount from 0 to 1,000,000."

pub fn dollars(amount: Fjd) -> Text {
  require amount >= 0

  "FJ${(amount.units / 100).with_commas()}.{(amount.units % 100).zero_pad(2)}"
}

expect dollars(0.05) == "FJ$0.05"
expect dollars(12_345.60) == "FJ$12,345.60"
