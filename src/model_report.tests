// What the model says the command should print, as lines of words. The examples in main.tests check
// the layout, which this leaves out.
import ./model { Model, Person, Product, is_bought_out, posted, stake, stakes }
import ./model_statement { all_stakes, movements, payments, percent, products_of }

// Leaves out blank lines, rules and the spaces that line up columns.
pub fn without_layout(printed: Str) -> List<Text> {
  lines = printed.lines().map(line => line.words().list().join(" "))
  lines.filter(line => not line.is_empty() and not line.starts_with("---"))
}

pub fn receipt_lines(books: Model) -> List<Text> {
  var lines = List<Text>()
  for at, step in books.steps {
    (:sale(amount, _) | :bundle(amount, _, _)) = step else continue
    lines.push("Receipt of {amount.with_commas()} on {books.dates[at]}")
    lines.push("Product Person Reimbursed Share Paid")
    for paid in books.parts.filter(part => part.at == at).flat_map(part => part.paid) {
      total = paid.reimbursed + paid.share
      figures = amounts([paid.reimbursed, paid.share, total])
      if total > 0 { lines.push("{paid.product} {paid.person} {figures}") }
    }
  }

  lines
}

pub fn statement_lines(books: Model, person: Person) -> List<Text> {
  own = books.parts.flat_map(part => part.paid).filter(paid => paid.person == person.name)
  var lines: List<Text> = ["Statement for {person.name}", status_line(books, person)]
  for product in products_of(books, person) {
    lines += position_lines(books, person, product) + table_lines(books, person, product)
  }

  lines.push("Paid from receipts: {own.sum(paid => paid.reimbursed + paid.share).with_commas()}")
  lines
}

fn status_line(books: Model, person: Person) -> Text {
  for at, step in reverse books.steps {
    if step is :buyout(seller, buyer) and seller == person {
      return "Bought out by {buyer?.name else "the team"} on {books.dates[at]}, for 1."
    }

    if step is :leave(leaver, terms) and leaver == person {
      kept = "{terms.work}% of work, {terms.cash}% of cash and {terms.equipment}% of equipment"
      return "Left on {books.dates[at]}, keeping {kept}."
    }
  }

  "On the team."
}

fn position_lines(books: Model, person: Person, product: Product) -> List<Text> {
  (own, all) = (stake(books.steps, person, product), all_stakes(books.steps, product))
  var lines: List<Text> = [
    "{product.name}: {percent(own, all)}%, a stake of {points(own)} of {points(all)} points",
  ]

  var sources = List<Text>()
  for at, part in stakes(books.steps, person, product) {
    source = ["from work", "from cash", "from equipment", "bought"][at]
    if part > 0 { sources.push("{points(part)} {source}") }
  }

  if own > 0 { lines.push("Points: {sources.join(", ")}") }

  work = books.work_value(person, product)
  wages = posted(books.steps, person, product, :wages) * 100
  if work + wages > 0 {
    rest = if is_bought_out(books.steps, person) { "settled by the buyout" } else { "unpaid" }
    balance = "{value((work - wages).abs())} {if wages > work { "of it in advance" } else { rest }}"
    lines.push("Work: worth {value(work)}, with {value(wages)} paid in wages and {balance}")
  }

  (spent, owed) = (posted(books.steps, person, product, :expense), books.owed(person, product))
  if spent > 0 {
    lines.push("Expenses: {spent.with_commas()} spent, {owed.with_commas()} still owed")
  }

  lines
}

fn table_lines(books: Model, person: Person, product: Product) -> List<Text> {
  var lines = List<Text>()
  for at, moved in movements(books, person, product) {
    if at == 0 { lines.push("Month Stake All stakes Gained Dilution Held") }
    held = "{points(moved.stake)} {points(Int(moved.all_stakes))}"
    lines.push("{moved.month} {held} {moved.gained}% {moved.dilution}% {moved.share}%")
  }

  for at, paid in payments(books, person, product) {
    if at == 0 {
      lines.push("Receipt Income Profit Held Reimbursed Share Paid")
    }

    own = amounts([paid.reimbursed, paid.share, paid.reimbursed + paid.share])
    lines.push("{paid.date} {amounts([paid.income, paid.profit])} {paid.percentage}% {own}")
  }

  lines
}

fn amounts(figures: [Int]) -> Text { figures.map(amount => amount.with_commas()).join(" ") }

fn value(hundredths: Int) -> Text {
  whole = (hundredths / 100).with_commas()
  if hundredths % 100 == 0 { whole } else { "{whole}.{(hundredths % 100).zero_pad(2)}" }
}

fn points(units: Int) -> Text {
  var text = "{(units / 10_000).with_commas()}.{(units % 10_000).zero_pad(4)}"
  while text.ends_with("0") { _ = text.pop() }
  text.trim_suffix(".")
}
