// Works out what each maker is paid if a quilt is sold for less than its shares.
import ../share/money { Amount, Price, Usd }
import ../share/split { Cents, spread }
import ./rules
import ./shares { Shares }

pub data Payout { maker_id: Text, amount: Amount }

// `volunteered` has an amount for each share. Returns none if they don't close the gap.
pub fn settle(listed: Shares, volunteered: [Amount], price: Price) -> List<Payout>? {
  require volunteered.size == listed.size
  require every i in 0..listed.size { volunteered[i] <= listed[i].amount }
  require price <= shares.total(listed) <= 1_000_000

  spec gap = listed.sum(share => share.amount.units) - price.units
  spec offered = volunteered.sum(amount => amount.units)
  claim (result is none) == (offered < gap)

  // The final shares add up exactly to the sale price.
  claim if result is some(payouts) { payouts.sum(payout => payout.amount) == price }

  // No maker loses more than she volunteered, or gains from what another gave up.
  claim if result is some(payouts) {
    payouts.size == listed.size and every i in 0..listed.size {
      payouts[i].maker_id == listed[i].maker_id
        and listed[i].amount - volunteered[i] <= payouts[i].amount <= listed[i].amount
    }
  }

  // What each loses is less than a cent from gap × what she volunteered ÷ what they all did.
  claim if result is some(payouts) and gap > 0 {
    every i in 0..listed.size {
      loss = listed[i].amount.units - payouts[i].amount.units
      -offered < gap * volunteered[i].units - loss * offered < offered
    }
  }

  // The odd cents fall where `State.rules` wants them.
  claim if result is some(payouts) { rules.is_in_proportion(listed, volunteered, price, payouts) }

  in_cents: List<Cents> = volunteered.map(amount => amount.units)
  reductions = try spread((shares.total(listed) - price).units, in_cents)
  var payouts = List<Payout>()
  for i, share in listed {
    payouts.push(Payout {
      maker_id: share.maker_id,
      amount: share.amount - Usd.units(reductions[i]),
    })
  }

  payouts
}
