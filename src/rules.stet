// What each event may do to the holdings, in the words that the ledger's claims use. None of this
// runs. It says a second time what the code does, so that one slip can't change both.
import ./holding { Holding }
import ./pool { Pool }
import ./receipt { Portion, repaid_by }

pub type Pools = Map<Text, Pool>  // by product

// Someone who has put nothing into a product, even one that doesn't exist, has an empty holding.
pub spec fn holding_in(pools: Pools, person: Str, product: Str) -> Holding {
  if pools.get(product) is some(own) { own.holding(person) } else { Holding() }
}

// Whether the only change is that everyone has been repaid what these portions say.
pub spec fn is_settled(before: Pools, after: Pools, portions: [Portion]) -> Bool {
  every person: Text, product: Text {
    repaid = repaid_by(portions, person, product)
    holding_in(after, person, product).is_repaid(holding_in(before, person, product), repaid)
  }
}
