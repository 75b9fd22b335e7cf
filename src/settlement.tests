import ./shares { Share }

const star: Shares = [
  Share { maker_id: "ann", amount: 300 },
  Share { maker_id: "bea", amount: 220 },
  Share { maker_id: "cy", amount: 80 },
]

fn final_shares(volunteered: [Amount], price: Price) -> List<Amount>? {
  settle(star, volunteered, price).map(payouts => payouts.map(payout => payout.amount))
}

test "the reduction follows what was volunteered, and not the size of a share" {
  expect final_shares([40, 0, 80], 510) == [270, 220, 20]
}

test "thirds of a dollar still add up to the price" {
  expect final_shares([50, 50, 50], 500) == [266.66, 186.67, 46.67]
}

test "a maker may give up her whole share" { expect final_shares([0, 0, 80], 520) == [300, 220, 0] }

test "there's no sale if the makers are a cent short" {
  expect final_shares([0, 0, 80], 519.99) is none
}
