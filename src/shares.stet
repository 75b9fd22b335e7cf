// What a quilt's makers are owed.
import ../share/money { Price, Usd }
import ../share/split { max_makers }

pub data Share {
  maker_id: Text,
  amount: Price,
  pieced: Bool = false,
  quilted: Bool = false,
  bound: Bool = false,
}

// A quilt's shares, one to a maker.
pub type Shares = List<Share> where it.size <= max_makers and has_one_each(it)

fn has_one_each(shares: [Share]) -> Bool {
  shares.all(share => shares.count(other => other.maker_id == share.maker_id) == 1)
}

pub fn total(shares: [Share]) -> Usd { shares.sum(share => share.amount) }

// The ids of the makers whose shares pass the test.
pub fn makers_of(shares: Shares, passes: fn(Share) -> Bool) -> List<Text> {
  claim every share in shares { result.has(share.maker_id) == passes(share) }
  claim result.is_empty() == not shares.any(passes)

  shares.filter(passes).map(share => share.maker_id)
}

pub fn Share.work(self) -> Text { work_in_words(@pieced, @quilted, @bound) }

table work_in_words(pieced: Bool, quilted: Bool, bound: Bool) -> Str {
  true  | true  | true  => "Pieced, quilted and bound"
  true  | true  | false => "Pieced and quilted"
  true  | false | true  => "Pieced and bound"
  false | true  | true  => "Quilted and bound"
  true  | false | false => "Pieced"
  false | true  | false => "Quilted"
  false | false | true  => "Bound"
  false | false | false => ""
}
