// Compares the ledger with a slow model, which keeps no balances. It works every figure out afresh
// from the steps that were accepted, and calls none of the library's code.
import time
import ./events { BundleItem, Buyout, Event, Posting, Risk, Terms }
import ./holding { Holding }
import ./ledger { Ledger }
import ./pool { Pool }
import ./units { Hours, Multiplier }

pub type Person = ann | bo | cy
pub type Product = game | cellar
type Amount = Int where 0 <= it <= 500
pub type Kind = work | cash | equipment | expense | wages | repayment

// Hours and multipliers are in hundredths.
pub type Step =
  | launch(Product)
  | join(Person)
  | rate(Person, Amount)
  | multiplier(Risk, Amount)
  | post(Person, Product, Kind, Amount)
  | sale(Amount, Product)
  | bundle(amount: Amount, game_price: Amount, cellar_price: Amount)
  | leave(Person, Terms)
  | buyout(seller: Person, buyer: Person?)

// How the date moves. A year later is a new month with the same number.
type Wait = same_day | next_day | month_end | next_month | next_year | day_before

// Postings come in runs, or most teams would break up before anyone had a stake.
data Round { wait: Wait, postings: List<(Person, Product, Kind, Amount)>, pause: Wait, then: Step }
  where postings.size <= 6

// Cy and the expansion arrive after this many rounds, unless a step brings them in sooner.
type Delay = Int where 0 <= it <= 2

pub data History { rounds: List<Round>, delay: Delay }

pub data Paid { person: Text, product: Text, reimbursed: Int, share: Int }

// One product's part of the sale that is step number `at`.
pub data Part { at: Int, product: Product, income: Int, paid: List<Paid> }

pub const first_rate = 7
const first_day = time.Date { year: 2027, month: 12, day: 30 }

fn Wait.after(self, date: time.Date) -> time.Date {
  moved = match self {
    :same_day => some(date)
    :next_day => date.plus_days(1)
    :month_end => some(date.year_month().last_day())
    :next_month => date.with_day(1).plus_months(1)
    :next_year => date.plus_months(12)
    :day_before => date.plus_days(-1)
  }

  moved else panic("a history doesn't last for thousands of years")
}

// The steps to try, in batches, each of which has one date.
fn History.batches(self) -> List<(time.Date, List<Step>)> {
  var date = first_day
  var batches: List<(time.Date, List<Step>)> = [(date, [:launch(:game), :join(:ann), :join(:bo)])]
  for at, round in @rounds {
    if at == @delay { batches.push((date, [:launch(:cellar), :join(:cy)])) }
    postings = round.postings.map(
      ((person, product, kind, amount)) => Step.post(person, product, kind, amount)
    )
    timed: List<(Wait, List<Step>)> = [(round.wait, postings), (round.pause, [round.then])]
    for (wait, steps) in timed {
      dated = wait.after(date)
      batches.push((dated, steps))
      if dated > date { date = dated }
    }
  }

  batches
}

pub fn posted(steps: [Step], person: Person, product: Product, kind: Kind) -> Int {
  steps.sum(step => {
    if step is :post(who, what, how, amount) and (who, what, how) == (person, product, kind) {
      amount
    } else {
      0
    }
  })
}

// The stake that one kind of contribution has earned, before any departure.
fn earned(steps: [Step], person: Person, product: Product, risk: Risk) -> Int {
  var rate = first_rate, multiplier = 100, total = 0
  var wages = if risk == :work { posted(steps, person, product, :wages) * 100 } else { 0 }
  for step in steps {
    match step {
      :rate(who, new_rate) if who == person => rate = new_rate
      :multiplier(of, new_multiplier) if of == risk => multiplier = new_multiplier
      :post(who, what, how, amount)
          if (who, what) == (person, product) and how.name == risk.name => {
        value = amount * if risk == :work { rate } else { 100 }
        total += max(value - wages, 0) * multiplier
        wages = max(wages - value, 0)
      }
      else => {}
    }
  }

  total
}

pub fn is_bought_out(steps: [Step], person: Person) -> Bool {
  steps.any(step => step is :buyout(seller, _) and seller == person)
}

fn is_active(steps: [Step], person: Person) -> Bool {
  steps.has(:join(person))
    and not is_bought_out(steps, person)
    and not steps.any(step => step is :leave(who, _) and who == person)
}

pub fn stake(steps: [Step], person: Person, product: Product) -> Int {
  stakes(steps, person, product).sum()
}

// What they hold from work, from cash and from equipment, and what they bought.
pub fn stakes(steps: [Step], person: Person, product: Product) -> [Int; 4] {
  if is_bought_out(steps, person) { return [0; 4] }

  var kept = Terms { work: 100, cash: 100, equipment: 100 }, bought = 0
  for at, step in steps {
    if step is :leave(who, terms) and who == person { kept = terms }
    if step is :buyout(seller, buyer) and buyer == person {
      bought += stake(steps[..at], seller, product)
    }
  }

  [
    earned(steps, person, product, :work) * kept.work / 100,
    earned(steps, person, product, :cash) * kept.cash / 100,
    earned(steps, person, product, :equipment) * kept.equipment / 100,
    bought * kept.cash / 100,
  ]
}

// Rounds every part down, and then hands out the odd units one at a time.
fn apportion(amount: Int, weights: [Int]) -> List<Int>? {
  whole = weights.sum()
  if whole == 0 {
    return if amount == 0 { weights.map(_ => 0) } else { none }
  }

  var parts = weights.map(weight => amount * weight / whole)
  while parts.sum() < amount {
    shortfalls = List.filled_by(parts.size, i => amount * weights[i] - parts[i] * whole)
    parts[try shortfalls.find(try shortfalls.max())] += 1
  }

  parts
}

// Each accepted step has a date.
pub data Model { steps: List<Step> = [], dates: List<time.Date> = [], parts: List<Part> = [] }

fn Model.paid(self) -> List<Paid> { @parts.flat_map(part => part.paid) }

pub fn Model.steps_through(self, last_day: time.Date) -> [Step] {
  @steps[..@dates.count(date => date <= last_day)]
}

fn Model.knows_names_in(self, step: Step) -> Bool {
  match step {
    :post(person, product, _, _) => @steps.has(:join(person)) and @steps.has(:launch(product))
    :rate(person, _) | :leave(person, _) | :buyout(person, _) => @steps.has(:join(person))
    :sale(_, product) => @steps.has(:launch(product))
    :bundle(_, _, _) => Product.all.all(product => @steps.has(:launch(product)))
    :launch(_) | :join(_) | :multiplier(_, _) => true
  }
}

pub fn Model.owed(self, person: Person, product: Product) -> Int {
  own = @paid().filter(paid => paid.person == person.name and paid.product == product.name)
  posted(@steps, person, product, :expense)
    - posted(@steps, person, product, :repayment)
    - own.sum(paid => paid.reimbursed)
}

// People in the order in which they first had anything to do with this product.
pub fn Model.holders(self, product: Product) -> List<Person> {
  var people = List<Person>()
  for at, step in @steps {
    if step is :post(who, what, _, _) and what == product { people.push_unique(who) }
    if step is :buyout(seller, some(buyer)) and stake(@steps[..at], seller, product) > 0 {
      people.push_unique(buyer)
    }
  }

  people
}

fn Model.divide(self, amount: Int, product: Product) -> List<Paid>? {
  people = @holders(product)
  debts = people.map(person => @owed(person, product))
  repaid = try apportion(min(amount, debts.sum()), debts)
  shares =
    try apportion(amount - repaid.sum(), people.map(person => stake(@steps, person, product)))
  List.filled_by(people.size, i => Paid {
    person: people[i].name,
    product: product.name,
    reimbursed: repaid[i],
    share: shares[i],
  })
}

// Returns whether the step is accepted.
fn Model.record(edit self, date: time.Date, step: Step) -> Bool {
  if @dates.any(earlier => earlier > date) or not @knows_names_in(step) { return false }

  is_accepted = match step {
    :launch(_) | :join(_) => not @steps.has(step)
    :multiplier(_, _) | :post(_, _, :expense, _) => true
    :post(person, product, :repayment, amount) => amount <= @owed(person, product)
    :post(person, product, :wages, amount) => {
      wages = posted(@steps, person, product, :wages) + amount
      is_active(@steps, person)
        or (not is_bought_out(@steps, person)
          and wages <= @work_value(person, product).ceil_div(100))
    }
    :rate(person, _) | :leave(person, _) | :post(person, _, _, _) => is_active(@steps, person)
    :buyout(seller, none) => not is_bought_out(@steps, seller)
    :buyout(seller, some(buyer)) => {
      not is_bought_out(@steps, seller) and buyer != seller and is_active(@steps, buyer)
    }
    :sale(amount, product) => @pay([(product, amount)])
    :bundle(_, 0, 0) => false
    :bundle(amount, game_price, cellar_price) => {
      parts = apportion(amount, [game_price, cellar_price]) else panic("there's a price")
      @pay([(:game, parts[0]), (:cellar, parts[1])])
    }
  }

  if is_accepted {
    @steps.push(step)
    @dates.push(date)
  }

  is_accepted
}

pub fn Model.work_value(self, person: Person, product: Product) -> Int {
  plain = @steps.filter(step => step is :rate(_, _) | :post(_, _, :work, _))
  earned(plain, person, product, :work) / 100
}

fn Model.pay(edit self, incomes: [(Product, Int)]) -> Bool {
  var parts = List<Part>()
  for (product, income) in incomes {
    paid = @divide(income, product) else return false
    parts.push(Part { at: @steps.size, product, income, paid })
  }

  @parts += parts
  true
}

fn event_for(step: Step) -> Event {
  match step {
    :launch(product) => :product(product.name)
    :join(person) => :join(person.name, first_rate)
    :rate(person, rate) => :rate(person.name, rate)
    :multiplier(risk, hundredths) => :multiplier(risk, Multiplier.units(hundredths))
    :post(person, product, kind, amount) =>
      :post(person.name, product.name, posting_for(kind, amount))
    :sale(amount, product) => :sale(amount, :alone(product.name))
    :bundle(amount, game_price, cellar_price) => {
      game = BundleItem { product: "game", price: game_price }
      :sale(amount, :bundle([game, BundleItem { product: "cellar", price: cellar_price }]))
    }
    :leave(person, terms) => :leave(person.name, terms)
    :buyout(seller, buyer) => :buyout(seller.name, Buyout { price: 1, buyer: buyer?.name })
  }
}

fn posting_for(kind: Kind, amount: Amount) -> Posting {
  match kind {
    :work => :work(Hours.units(amount))
    :cash => :cash(amount)
    :equipment => :equipment(amount)
    :expense => :expense(amount)
    :wages => :wages(amount)
    :repayment => :repayment(amount)
  }
}

pub fn accepts(edit books: Ledger, date: time.Date, step: Step) -> Bool {
  books.record(date, event_for(step)) catch _ { return false }
  true
}

fn all_paid(books: Ledger) -> List<Paid> {
  books.receipts.flat_map(receipt => receipt.portions).flat_map(portion => {
    portion.payouts.map(payout => Paid {
      person: payout.person,
      product: portion.product,
      reimbursed: payout.reimbursed,
      share: payout.share,
    })
  })
}

fn holding_in(pools: Map<Text, Pool>, person: Person, product: Product) -> Holding {
  pools.get(product.name)?.holding(person.name) else Holding()
}

test "the ledger accepts, counts and pays just what the model does" (history: History) {
  var books = Ledger(), model = Model {}
  for (date, steps) in history.batches() {
    for step in steps {
      expect accepts(edit books, date, step) == model.record(date, step)
    }

    for product in Product.all {
      for person in Person.all {
        held = holding_in(books.pools, person, product)
        expect held.stake() == stake(model.steps, person, product)
        expect held.owed() == model.owed(person, product)
      }
    }
  }

  expect all_paid(books) == model.paid()
}

// Returns the books and the model, after each has been offered every step.
pub fn History.play(self) -> (Ledger, Model) {
  var books = Ledger(), model = Model {}
  for (date, steps) in @batches() {
    for step in steps {
      _ = accepts(edit books, date, step)
      _ = model.record(date, step)
    }
  }

  (books, model)
}

test "each month that has events ends with the stakes of its last day" (history: History) {
  (books, model) = history.play()
  var months = model.dates.map(date => date.year_month())
  months.dedup()
  expect books.months().map(end => end.month) == months

  for end in books.months() {
    steps = model.steps_through(end.month.last_day())
    for product in Product.all {
      for person in Person.all {
        held = end.stakes.get(product.name)?.get(person.name) else 0
        expect held == stake(steps, person, product)
      }
    }
  }
}
