// Reads a clause a word at a time. Every failure says what was expected, and what was there.
import time
import ./calendar { Day, Period, YearlyDate }
import ./clauses { Clause, ClauseId, Problem }
import ./money { Increase, Millionths, Rate, SignedCents }

pub type Words { pub readonly clause: ClauseId, all: List<Text>, at: Size = 0 }

type TwoPlaces = Decimal(2)
type FourPlaces = Decimal(4)

const month_names: List<Text> = [
  "January", "February", "March", "April", "May", "June",
  "July", "August", "September", "October", "November", "December",
]

// A comma or a colon at the end of a word is a word of its own. One inside a word is left there,
// so that 52,000 is refused and not read as two amounts.
pub fn Words.new(clause: Clause) -> Words {
  var all = List<Text>()
  for word in clause.wording.words() {
    if word.size > 1 and (word.ends_with(",") or word.ends_with(":")) {
      all.push(word.first_bytes(word.size - 1))
      all.push(word.last_bytes(1))
    } else {
      all.push(word)
    }
  }

  Words { clause: clause.id, all }
}

pub fn Words.is_finished(self) -> Bool { @at == @all.size }

pub fn Words.finish(self) {
  if not @is_finished() { fail @expected("the end of the line") }
}

pub fn Words.expected(self, wanted: Str) -> Problem {
  found = if @all.get(@at) is some(word) { "found \"{word}\"" } else { "the line ended" }
  @clause.problem("expected {wanted}, but {found}")
}

fn Words.continues_with(self, phrase: Str) -> Bool {
  for offset, wanted in phrase.words().list() {
    word = @all.get(@at + offset) else return false
    if not word.equals_no_case_ascii(wanted) { return false }
  }

  true
}

// Moves past the phrase if it comes next.
pub fn Words.accept(edit self, phrase: Str) -> Bool {
  if not @continues_with(phrase) { return false }
  @at += phrase.words().count()
  true
}

pub fn Words.demand(edit self, phrase: Str) {
  if not @accept(phrase) { fail @expected("\"{phrase}\"") }
}

fn Words.parse<T: Plain>(edit self, wanted: Str, read_word: fn(Str) -> T?) -> T {
  word = @all.get(@at) else fail @expected(wanted)
  value = read_word(word) else fail @expected(wanted)
  @at += 1
  value
}

pub fn Words.number_up_to(edit self, most: Int, wanted: Str) -> Int {
  @parse(wanted, word => within(try word.to_int(), most))
}

// Reads a number with up to two decimal places, such as 37.5, and returns it times 100.
pub fn Words.hundredths_up_to(edit self, most: Int, wanted: Str) -> Int {
  @parse(wanted, word => within((try TwoPlaces.read(word)).units, most))
}

fn within(number: Int, most: Int) -> Int? {
  if 1 <= number <= most { number } else { none }
}

pub fn Words.amount(edit self) -> Rate {
  @hundredths_up_to(money.max_cents, "an amount such as 1234.50, from a cent to a billion")
}

pub fn Words.increase(edit self) -> Increase {
  @parse("a percentage such as 2.5% or an amount such as 0.50", parse_increase)
}

fn parse_increase(word: Str) -> Increase? {
  if word.strip_suffix("%") is some(number) {
    Increase.percent(try Millionths.of((try FourPlaces.read(number)).units))
  } else {
    Increase.flat(try SignedCents.of((try TwoPlaces.read(word)).units))
  }
}

// An increase that can't be negative.
pub fn Words.gain(edit self) -> Increase {
  if @all.get(@at) is some(word) and word.starts_with("-") { fail @expected("zero or more") }
  @increase()
}

pub fn Words.date(edit self) -> Day {
  @parse("a date such as 2027-07-01", word => time.Date.read(word)).day_number()
}

// A date outside the term is probably a typing slip, and its clause would go unchecked.
pub fn Words.date_in(edit self, term: Period) -> Day {
  day = @date()
  if not term.has(day) { fail @clause.problem("the date is outside the term, {term}") }
  day
}

pub fn Words.period(edit self) -> Period {
  first = @date()
  @demand("to")
  last = @date()
  if last < first { fail @clause.problem("the second date is before the first") }
  Period { first, last }
}

// Reads a date such as "July 1", or returns none if no month comes next.
pub fn Words.yearly_date(edit self) -> YearlyDate? {
  month = 1 + try month_names.find_where(name => @continues_with(name))
  @at += 1
  leap_year = 2000
  day = @number_up_to(time.days_in_month(leap_year, month), "a day of that month")
  YearlyDate { month, day }
}

// Reads a name that's being defined, and the colon after it.
pub fn Words.new_name(edit self) -> Text {
  length = @all[@at..].find_where(word => word == ":" or word == ",") else 0
  if length == 0 {
    fail @clause.problem("expected a name, and a colon after it")
  }

  name = @all[@at..@at + length].join(" ")
  @at += length
  @demand(":")
  name
}

// Reads one of the names, and returns its position. The longest wins, since "Clerk II" begins with
// "Clerk".
pub fn Words.known_name(edit self, names: [Text]) -> Size {
  matching = names.filter(name => @continues_with(name))
  longest = matching.max_by(name => name.size) else fail @expected("a grade ({names.join(", ")})")
  @demand(longest)
  names.find(longest) else panic("it came from this list")
}
