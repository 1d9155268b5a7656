import ./fixtures { current_terms, fair_offer }
import ./sample
import ./whole_cohort { subjects_of }

// The options for the worker whom a report describes in these words.
fn options_for(description: Str) -> Text {
  named = description.trim_prefix("New ")
    .replace(" step ", " --step ")
    .replace(", hired ", " --hired ")
    .replace(", promoted to ", " --to ")
    .replace(" on ", " --promoted ")
    .replace(", ", " --hours ")
    .replace(" hours a week", "")
  "--grade {named}"
}

fn workers_named_by(deal: Bargain, options: Str) -> List<Worker> {
  parsed = cli.parse<FollowOptions>("follow", options.words().list()) catch _ { return [] }
  parsed.workers(deal) catch _ { return [] }
}

test "follow can be asked about every sample worker, however the grades are moved" {
  offer = fair_offer.replace("2029-06-30", "2027-08-31") + """
    grade Chief: 24 25 26
    move Clerk to {each("Clerk", "Lead", "Chief")}: same step
    move Lead to {each("Clerk", "Lead", "Chief")}: same step
    promote Clerk to Lead: same step
    """
  deal = Bargain(current_terms, offer)
  for cohort in sample.cohorts(deal) {
    for subject in subjects_of(cohort, deal) {
      worker = subject.outlook.worker
      options = options_for(worker.describe(deal))
      expect workers_named_by(deal, options) == [worker]
        or workers_named_by(deal, "{options} --offered") == [worker]
    }
  }
}
