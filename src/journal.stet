// Reads a team's events from text, one on each line, as in "2026-03-31 work Ann Hollow 7.5".
must only panic explicitly

import decimal
import time
import unicode
import ./events { BundleItem, Buyout, Event, Refusal, Risk, Terms }
import ./ledger { Ledger }
import ./units { Hours, Money, Multiplier, Percent }

pub table Keyword | form: Str {
  product         | "NAME"
  join            | "PERSON RATE"
  rate            | "PERSON RATE"
  multiplier      | "work|cash|equipment NUMBER"
  work            | "PERSON PRODUCT HOURS"
  cash            | "PERSON PRODUCT AMOUNT"
  equipment       | "PERSON PRODUCT VALUE"
  expense         | "PERSON PRODUCT AMOUNT"
  wages           | "PERSON PRODUCT AMOUNT"
  repayment       | "PERSON PRODUCT AMOUNT"
  sale            | "AMOUNT PRODUCT, or DATE sale AMOUNT PRODUCT=PRICE PRODUCT=PRICE ..."
  leave           | "PERSON keeping work=N% cash=N% equipment=N%"
  buyout          | "PERSON PRICE [by BUYER]"
}

pub type Problem =
  | wrong_word(expected: Text, found: Text)
  | wrong_form(Keyword)
  | stray_line_break
  | refused(Refusal)

pub data BadLine { number: Int, problem: Problem }

pub BadLine is Shown {
  fn text(self) -> Text {
    reason: Text = match @problem {
      :wrong_word(expected, found) => "expected {expected}, but found \"{found}\""
      :wrong_form(keyword) => "expected DATE {keyword.name} {keyword.form}"
      :stray_line_break => "there's a line break in this line that isn't LF or CR LF"
      :refused(refusal) => "{refusal}"
    }

    "line {@number}: {reason}"
  }
}

// Returns the books as they stood at the end of `as_of`, or else of the journal. Later lines are
// still checked, since one of them may have been meant for an earlier date.
pub fn replay(text: Str, as_of: time.Date? = none) -> Ledger fails BadLine {
  var books = Ledger(), earlier: Ledger? = none
  for index, line in text.trim_prefix("\u{feff}").lines() {
    number = index + 1
    entry = parse_line(line) catch problem { fail BadLine { number, problem } }
    (date, event) = entry else continue
    if earlier is none and as_of is some(last_day) and date > last_day { earlier = books }
    books.record(date, event) catch refusal { fail BadLine { number, problem: :refused(refusal) } }
  }

  earlier else books
}

// Returns none if the line is blank. A word that begins with # starts a comment.
pub fn parse_line(line: Str) -> (time.Date, Event)? fails Problem {
  // Editors disagree on whether these end a line, so what follows one may be an entry or a comment.
  if unicode.trim(line).chars.any(is_line_break) { fail :stray_line_break }

  all_words = line.words().list()
  words = all_words[..all_words.find_where(word => word.starts_with("#")) else all_words.size]
  first = try words.first()
  date = time.Date.parse(first) else fail :wrong_word("a date such as 2026-03-31", first)
  name = words.get(1) else ""
  keyword = Keyword.from_name(name)
    else fail :wrong_word("one of {Keyword.all.map(each => each.name).join(", ")}", name)

  (date, parse_event(keyword, words[2..]))
}

fn is_line_break(c: Char) -> Bool { c is '\n'..='\r' | '\u{85}' | '\u{2028}' | '\u{2029}' }

fn parse_event(keyword: Keyword, words: [Str]) -> Event fails Problem {
  match (keyword, words) {
    (:product, [name]) => :product(new_name(name))
    (:join, [person, rate]) => :join(new_name(person), money(rate))
    (:rate, [person, rate]) => :rate(person, money(rate))
    (:multiplier, [kind, number]) => :multiplier(risk(kind), Multiplier.units(hundredths(number)))
    (:work, [person, product, hours]) =>
      :post(person, product, :work(Hours.units(hundredths(hours))))
    (:cash, [person, product, amount]) => :post(person, product, :cash(money(amount)))
    (:equipment, [person, product, value]) => :post(person, product, :equipment(money(value)))
    (:expense, [person, product, amount]) => :post(person, product, :expense(money(amount)))
    (:wages, [person, product, amount]) => :post(person, product, :wages(money(amount)))
    (:repayment, [person, product, amount]) => :post(person, product, :repayment(money(amount)))
    (:sale, [amount, product]) => :sale(money(amount), :alone(product))
    (:sale, [amount, _, _, ..]) => :sale(money(amount), :bundle(words[1..].map(bundle_item)))
    (:leave, [person, "keeping", work, cash, equipment]) =>
      :leave(person, terms(work, cash, equipment))
    (:buyout, [person, price]) => :buyout(person, Buyout { price: money(price) })
    (:buyout, [person, price, "by", buyer]) =>
      :buyout(person, Buyout { price: money(price), buyer })
    else => fail :wrong_form(keyword)
  }
}

// Names are printed in reports, where a control character could redraw the figures.
fn new_name(word: Str) -> Text fails Problem {
  if word.chars.any(c => c.is_unsafe_to_print()) { fail :wrong_word("a printable name", word) }
  word
}

fn money(word: Str) -> Money fails Problem {
  if word.to_int() is some(amount) and amount >= 0 { return amount }
  fail :wrong_word("a whole amount from 0 to {Int.max_value()}", word)
}

fn hundredths(word: Str) -> Int fails Problem {
  claim if succeeds { result >= 0 }

  if decimal.read_entered(word, 2) is some(count) and count >= 0 { return count }
  fail :wrong_word("a number of 0 or more, with up to two decimal places", word)
}

fn risk(word: Str) -> Risk fails Problem {
  Risk.from_name(word) else fail :wrong_word("work, cash or equipment", word)
}

fn bundle_item(word: Str) -> BundleItem fails Problem {
  (product, some(price)) = word.cut_last('=') else fail :wrong_word("PRODUCT=PRICE", word)
  BundleItem { product, price: money(price) }
}

fn terms(work: Str, cash: Str, equipment: Str) -> Terms fails Problem {
  Terms { work: kept(:work, work), cash: kept(:cash, cash), equipment: kept(:equipment, equipment) }
}

fn kept(kind: Risk, word: Str) -> Percent fails Problem {
  percent_after("{kind.name}=", word)
    else fail :wrong_word("{kind.name}=N%, with a whole N from 0 to 100", word)
}

fn percent_after(label: Str, word: Str) -> Percent? {
  Percent.of(try word.strip_prefix(label)?.strip_suffix("%")?.to_int())
}
