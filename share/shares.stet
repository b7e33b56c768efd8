// How a change's cost is divided among the people who pay for it.
import ./money { Fjd, Price }

// Parts go high enough to be used as percentages, or as whole dollars.
pub type Parts = Int where 1 <= it <= 1_000_000, "Enter a whole number from 1 to 1,000,000."

pub data Payer { key id: Text, parts: Parts = 1 }

pub type Payers = List<Payer>
  where 1 <= it.size <= 100 and are_different(it),
    "Choose who pays: from 1 to 100 different people."

fn are_different(payers: [Payer]) -> Bool {
  payers.all(payer => payers.count(other => other.id == payer.id) == 1)
}

// One person's part of the cost itself, and of the charter fee.
pub data Share { goods: Price, charter: Price }

pub fn Share.total(self) -> Fjd { @goods + @charter }

// Whether someone who approved this share has thereby approved `asked`. The two parts are compared
// separately, so that a discount on the goods can't hide a new charter fee.
pub fn Share.covers(self, asked: Share) -> Bool {
  claim if result { asked.goods + asked.charter <= @goods + @charter }
  claim if asked.charter > @charter { not result }
  claim if asked.goods <= @goods and asked.charter <= @charter { result }

  asked.goods <= @goods and asked.charter <= @charter
}

// Returns a share for each payer, in their order.
pub fn split(cost: Price, charter_fee: Price, payers: Payers) -> List<Share> {
  claim result.size == payers.size
  claim result.sum(share => share.goods.units) == cost.units
  claim result.sum(share => share.charter.units) == charter_fee.units
  claim are_in_proportion(result, cost, charter_fee, payers)

  (goods, charter) = (divide(cost, payers), divide(charter_fee, payers))
  List.filled_by(payers.size, i => Share { goods: goods[i], charter: charter[i] })
}

// Whether each payer's part of the cost, and of the fee, is less than a cent from their exact
// proportion. This is for the claims and the store's rules.
pub fn are_in_proportion(shares: [Share], cost: Price, fee: Price, payers: Payers) -> Bool {
  all_parts = payers.sum(payer => payer.parts)
  for i, payer in payers {
    share = shares.get(i) else return false
    if not is_in_proportion(share.goods, cost, payer.parts, all_parts) { return false }
    if not is_in_proportion(share.charter, fee, payer.parts, all_parts) { return false }
  }

  true
}

fn is_in_proportion(part: Price, amount: Price, parts: Parts, all_parts: Int) -> Bool {
  error = part.units * all_parts - amount.units * parts
  -all_parts < error < all_parts
}

fn divide(amount: Fjd, payers: Payers) -> List<Fjd> {
  weights: List<Int> = payers.map(payer => payer.parts)
  amount.split_by_weights(weights) else panic("there's a payer, and each has a part")
}
