// What a quilt's makers are owed.
import ../share/money { Price, Usd }
import ../share/split { max_makers }

pub data Share {
  maker_id: Text,
  amount: Price,
  pieced: Bool = false,
  quilted: Bool = false,
  bound: Bool = false,
}

// A quilt's shares, one to a maker.
pub type Shares = List<Share> where it.size <= max_makers and has_one_each(it)

fn has_one_each(shares: [Share]) -> Bool {
  shares.all(share => shares.count(other => other.maker_id == share.maker_id) == 1)
}

pub fn total(shares: [Share]) -> Usd { shares.sum(share => share.amount) }
