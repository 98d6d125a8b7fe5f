// Writes the steps that the model accepted as a journal, so that the command can be tried on them.
import time
import ./journal
import ./model { History, Model, Step, first_rate }
import ./units { Hours, Multiplier }

fn entry(step: Step) -> Text {
  match step {
    :launch(product) => "product {product.name}"
    :join(person) => "join {person.name} {first_rate}"
    :rate(person, rate) => "rate {person.name} {rate}"
    :multiplier(risk, hundredths) => "multiplier {risk.name} {Multiplier.units(hundredths)}"
    :post(person, product, :work, hundredths) =>
      "work {person.name} {product.name} {Hours.units(hundredths)}"
    :post(person, product, kind, amount) => "{kind.name} {person.name} {product.name} {amount}"
    :sale(amount, product) => "sale {amount} {product.name}"
    :bundle(amount, game, cellar) => "sale {amount} game={game} cellar={cellar}"
    :leave(person, terms) => {
      kept = "work={terms.work}% cash={terms.cash}% equipment={terms.equipment}%"
      "leave {person.name} keeping {kept}"
    }
    :buyout(seller, none) => "buyout {seller.name} 1"
    :buyout(seller, some(buyer)) => "buyout {seller.name} 1 by {buyer.name}"
  }
}

// The journal, cut after `last_day` if there is one.
pub fn journal_text(books: Model, last_day: time.Date? = none) -> Text {
  steps = if last_day is some(day) { books.steps_through(day) } else { books.steps[..] }
  List.filled_by(steps.size, at => "{books.dates[at]} {entry(steps[at])}\n").join("")
}

test "a journal gives the same books as recording its events" (history: History) {
  (recorded, books) = history.play()
  expect journal.replay(journal_text(books)) == recorded
}

// Every character that Unicode says ends a line, and CR LF.
table Ending   | text: Str {
  lf           | "\n"
  cr_lf        | "\r\n"
  cr           | "\r"
  vertical_tab | "\u{b}"
  form_feed    | "\u{c}"
  next_line    | "\u{85}"
  line         | "\u{2028}"
  paragraph    | "\u{2029}"
}

// What someone writes after an entry. It may take more lines, which have no entries.
data Tail { comments: List<(Text?, Ending)> } where 1 <= comments.size <= 3

fn Tail.text(self) -> Text {
  var text = ""
  for (comment, ending) in @comments {
    if comment is some(words) {
      text.add(" # ")
      for c in words.chars {
        if not c.is_unsafe_to_print() { text.push_char(c) }
      }
    }

    text.add(ending.text)
  }

  text
}

test "however its lines end, a journal is read in full or else refused" (
  history: History,
  line: u16,
  tail: Tail,
) {
  (recorded, books) = history.play()
  plain = journal_text(books)
  var text = ""
  for at, each_line in plain.lines() {
    text += each_line + if at == line % books.steps.size { tail.text() } else { "\n" }
  }

  replayed = journal.replay(text) catch _ {
    expect tail.comments.any(((_, ending)) => ending is not :lf | :cr_lf)
    return
  }

  expect replayed == recorded
}
