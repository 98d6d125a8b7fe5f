// Divides the money from a sale among the products that were sold, and then among people.
must only panic explicitly

import decimal
import time
import ./events { BundleItem, Refusal, Sold }
import ./pool { Pool }
import ./units { Money }
import ./waterfall { Payout, is_proportional, total_paid }

// One product's part of a receipt. Everyone who had a holding in it has a payout, which may be 0.
pub type Portion {
  pub readonly product: Text,
  pub readonly amount: Money,
  pub readonly payouts: List<Payout>,
}
  claim total_paid(@payouts) == @amount

pub type Receipt {
  pub readonly date: time.Date,
  pub readonly amount: Money,
  pub readonly portions: List<Portion>,
}
  // What people are paid adds up to exactly what came in.
  claim @portions.sum(portion => total_paid(portion.payouts)) == @amount

// Whether this went to its own product's holders alone, expenses first and then by stake.
pub spec fn Portion.is_fair(self, pools: Map<Text, Pool>) -> Bool {
  pools.get(@product) is some(own) and own.is_divided_fairly(@amount, @payouts)
}

// What these portions repay of one person's expenses on one product.
pub spec fn repaid_by(portions: [Portion], person: Str, product: Str) -> Int {
  portions.sum(portion => {
    if portion.product == product { pool.repaid_to(person, portion.payouts) } else { 0 }
  })
}

// Whether this has a portion for just the products that were sold, in proportion to their prices.
pub spec fn Receipt.is_for(self, sold: Sold) -> Bool {
  match sold {
    :alone(product) => @portions.size == 1 and @portions[0].product == product
    :bundle(items) => @portions.size == items.size and every i, portion in @portions {
      portion.product == items[i].product
        and is_proportional(portion.amount, @amount, items[i].price, items.sum(item => item.price))
    }
  }
}

spec fn has_stakes(product: Str, pools: Map<Text, Pool>) -> Bool {
  pools.get(product) is some(own) and any _, held in own.holdings { held.stake() > 0 }
}

// Whether someone has a stake in each product that was sold, and a bundle is well formed.
pub spec fn is_divisible(sold: Sold, pools: Map<Text, Pool>) -> Bool {
  match sold {
    :alone(product) => has_stakes(product, pools)
    :bundle(items) => is_divisible_bundle(items, pools)
  }
}

spec fn is_divisible_bundle(items: [BundleItem], pools: Map<Text, Pool>) -> Bool {
  items.sum(item => item.price) > 0 and every i, item in items {
    has_stakes(item.product, pools) and every j in 0..i { items[j].product != item.product }
  }
}

pub fn divide(date: time.Date, amount: Money, sold: Sold, pools: Map<Text, Pool>) -> Receipt {
  claim if is_divisible(sold, pools) { succeeds }
  claim if succeeds {
    result.date == date and result.amount == amount and result.is_for(sold)
  }

  claim if succeeds {
    every portion in result.portions { portion.is_fair(pools) }
  }

  portions: List<Portion> = match sold {
    :alone(product) => [divide_portion(amount, product, pools)]
    :bundle(items) => divide_bundle(amount, items, pools)
  }

  Receipt { date, amount, portions }
}

fn divide_bundle(amount: Money, items: [BundleItem], pools: Map<Text, Pool>) -> List<Portion> {
  // A product that's listed twice would have its expenses repaid twice.
  var listed = Set<Text>()
  for item in items {
    if not listed.add(item.product) { fail Refusal.twice_in_bundle(item.product) }
  }

  prices = items.map(item => Int(item.price))
  parts = decimal.split_by_weights(amount, prices) else fail Refusal.unpriced_bundle
  var portions = List<Portion>()
  for at, item in items {
    invariant portions.size == at and portions.sum(portion => portion.amount) == parts[..at].sum()
    invariant every i, portion in portions {
      portion.product == items[i].product and portion.amount == parts[i] and portion.is_fair(pools)
    }

    portions.push(divide_portion(parts[at], item.product, pools))
  }

  portions
}

fn divide_portion(amount: Money, product: Str, pools: Map<Text, Pool>) -> Portion {
  claim if has_stakes(product, pools) { succeeds }
  claim if succeeds {
    result.product == product and result.amount == amount and result.is_fair(pools)
  }

  own = pools.get(product) else fail Refusal.unknown_product(product)
  payouts = own.divide(amount) else fail Refusal.no_stakes(product)
  Portion { product, amount, payouts }
}
