// The `follow` command, which compares the two sets of terms for a worker whom the user describes.
import cli
import time { Date }
import ./bargain { Bargain, Job }
import ./comparison
import ./placement { Step }
import ./terms { GradeId, Hours, Terms }
import ./workers { Promoted, Worker }

pub type WeeklyHours = Decimal(2)

pub data FollowOptions {
  grade: Text,          // their grade today, or a new one in the offer
  offered: Bool,        // GRADE is the offer's, even if another job has that name today
  hired: Date,          // the day that they were hired, or that their anniversary was last reset
  step: Int?,           // their step on the eve of the offer, unless they're hired later
  hours: WeeklyHours?,  // their weekly hours, if not full time
  promoted: Date?,      // the day of a promotion
  to: Text?,            // the offer's grade that they're promoted to
} where (promoted is none) == (to is none), "--promoted and --to go together"

pub FollowOptions is cli.Cli { grade as "--grade GRADE", to as "--to GRADE" }

pub data BadOptions { message: Text }

pub fn FollowOptions.report(self, deal: Bargain) -> Text {
  @workers(deal).map(worker => compare(deal, worker)).join("\n")
}

pub fn compare(deal: Bargain, worker: Worker) -> Text {
  months = comparison.against_current_terms(deal, worker.outlook(deal))
  note = if months.sides.size == 1 { "The current terms have no such career.\n" } else { "" }
  "{worker.describe(deal)}\n{note}\n{months.render(deal, :every_month)}"
}

// There's more than one if their promotion takes the place of several of today's.
pub fn FollowOptions.workers(self, deal: Bargain) -> List<Worker> {
  // They keep the hours that they really work, and never get their group's.
  claim if succeeds {
    every one in result { one.hours == (@hours?.units else deal.offer.full_time()) }
  }

  if @hired.day_number() > deal.period().last { fail bad("--hired is after the offer ends") }
  job = @job(deal)
  worker = Worker {
    job,
    step: @checked_step(deal, job),
    hired: @hired.day_number(),
    hours: @checked_hours(deal.offer),
  }

  promotion = @promotion(deal, job) else return [worker]
  worker.promoted_on(deal, promotion.day, promotion.grade)
}

fn FollowOptions.job(self, deal: Bargain) -> Job {
  if not @offered and find_grade(deal.current, @grade) is some(grade) { return deal.job_of(grade) }

  lacking = if @offered { "the offer has no" } else { "neither agreement has the" }
  grade = find_grade(deal.offer, @grade) else fail bad("{lacking} grade {@grade}")
  [job] = deal.jobs_in(grade) else fail bad("several grades become {@grade}, so name today's")
  job
}

fn FollowOptions.checked_step(self, deal: Bargain, job: Job) -> Step? {
  if @hired.day_number() >= deal.period().first {
    if @step is not none {
      fail bad("the agreements set a new hire's step, so leave out --step")
    }

    return none
  }

  grade = job.current_grade else fail bad("{@grade} doesn't exist before the offer starts")
  count = deal.current.rules.grades[grade].printed.size
  if @step is some(step) and 1 <= step <= count { return step - 1 }
  fail bad("someone who's already employed needs a --step from 1 to {count}")
}

fn FollowOptions.checked_hours(self, offer: Terms) -> Hours {
  // Any hours above 0 and up to full time are taken, and no others.
  claim succeeds == (@hours is none or (@hours is some(own) and 0 < own.units <= offer.full_time()))
  claim if succeeds { result == (@hours?.units else offer.full_time()) }

  wanted = @hours else return offer.full_time()
  if 0 < wanted.units <= offer.full_time() { return wanted.units }
  full_time = terms.show_hours(offer.full_time())
  fail bad("--hours has to be above 0, and no more than the full-time {full_time}")
}

fn FollowOptions.promotion(self, deal: Bargain, job: Job) -> Promoted? {
  day = (try @promoted).day_number()
  name = try @to
  if not deal.period().has(day) or day <= @hired.day_number() {
    fail bad("--promoted has to be after --hired, and within {deal.period()}")
  }

  grade = find_grade(deal.offer, name) else fail bad("the offer has no grade {name}")
  if deal.offered_promotion(job, grade) is none {
    fail bad("the offer has no promotion from {@grade} to {name}")
  }

  Promoted { day, grade }
}

fn find_grade(agreement: Terms, name: Str) -> GradeId? {
  agreement.rules.grades.find_where(grade => grade.name.equals_no_case_ascii(name))
}

fn bad(message: Str) -> BadOptions { BadOptions { message } }
