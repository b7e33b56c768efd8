import ../../share/money { Price }
import ../../share/shares { Share }

test "a payer who's asked again is told of each part that has gone up, and of no other" {
  (cost, fee) = (each<Price>(50, 100, 150), each<Price>(0, 400, 850, 900))
  approved = Share { goods: 100, charter: each<Price>(0, 850) }
  share = Share { goods: cost, charter: fee }
  if approved.covers(share) { return }

  ask = Ask { change_id: "", revision: 1, answer_count: 1, share, standing: :asked_again, approved }
  explanation = explain(:waiting, ask)
  expect explanation.contains("the cost has gone up") == (cost > approved.goods)
  expect explanation.contains("charter") == (fee > approved.charter)
  expect explanation.contains("now needs a charter") == (fee > 0 and approved.charter == 0)
}
