// What the members are paid under each agreement, by year and by member.
import parallel
import ./bargain { Bargain }
import ./calendar { Period }
import ./payroll
import ./roster { Member }
import ./workers { Outlook }

// `offer` and `current` are base pay. `bonuses` is the offer's less the current terms'.
pub data Earnings { offer: i128 = 0, current: i128 = 0, bonuses: i128 = 0 }

pub fn Earnings.difference(self) -> i128 { @offer - @current }

fn Earnings.plus(self, other: Earnings) -> Earnings {
  Earnings {
    offer: @offer + other.offer,
    current: @current + other.current,
    bonuses: @bonuses + other.bonuses,
  }
}

pub type Ledger {
  pub readonly years: List<Earnings>,
  pub readonly members: List<Earnings> = [],  // in the roster's order
  pub readonly total: Earnings = Earnings {},
}
  // The years and the members both add up to the total, to the cent.
  claim adds_up(@years, @total) and adds_up(@members, @total)

pub spec fn adds_up(parts: [Earnings], whole: Earnings) -> Bool {
  parts.sum(part => part.offer) == whole.offer
    and parts.sum(part => part.current) == whole.current
    and parts.sum(part => part.bonuses) == whole.bonuses
}

pub fn Ledger.new(deal: Bargain, members: [Member]) -> Ledger {
  // Every member is counted once, with their own pay in each year.
  claim result.members.size == members.size and every at, member in members {
    adds_up(yearly_pay(deal, member.outlook), result.members[at])
  }

  pay = parallel.map(members, member => yearly_pay(deal, member.outlook))
  var ledger = Ledger { years: deal.period().years().map(_ => Earnings {}) }
  for done, by_year in pay {
    invariant ledger.members.size == done
    invariant every at in 0..done { adds_up(pay[at], ledger.members[at]) }

    ledger.add_member(by_year)
  }

  ledger
}

fn Ledger.add_member(edit self, by_year: [Earnings]) {
  claim @members.last() is some(own) and adds_up(by_year, own) and @members == old @members + [own]

  var own = Earnings {}
  for year, pay in by_year {
    @years[year] = @years[year].plus(pay)
    own = own.plus(pay)
  }

  @members.push(own)
  @total = @total.plus(own)
}

// Positions in the roster, with the lowest difference first and ties in the roster's order.
pub fn Ledger.ranking(self) -> List<Int> {
  claim result.size == @members.size and every at in 0..@members.size { result.has(at) }

  List.filled_by(@members.size, at => at).sorted_by(at => @members[at].difference())
}

fn yearly_pay(deal: Bargain, outlook: Outlook) -> List<Earnings> {
  deal.period().years().map(year => pay_in(deal, outlook, year))
}

fn pay_in(deal: Bargain, outlook: Outlook, year: Period) -> Earnings {
  today = outlook.current else panic("the reader insists on a career under the current terms")
  hours = outlook.worker.hours
  Earnings {
    offer: payroll.total_base_pay(deal.offer, outlook.offer, hours, year),
    current: payroll.total_base_pay(deal.current, today, hours, year),
    bonuses: payroll.total_bonuses(deal.offer, outlook.offer, hours, year)
      - payroll.total_bonuses(deal.current, today, hours, year),
  }
}
