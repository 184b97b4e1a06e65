type Step = rule(case: u8, verdict: Verdict?) | rule_rest(Verdict) | publish

fn take_step(edit survey: Survey, step: Step) {
  at = survey.months.size - 1
  queue = survey.months[at].replacements()
  match step {
    :rule(case, verdict) => survey.rule(at, queue[case % queue.size].item, verdict)
    :rule_rest(verdict) => for pair in queue {
      if survey.months[at].links[pair.item].basis == :waiting {
        survey.rule(at, pair.item, verdict)
      }
    }
    :publish => survey.publish(at)
  }
}

test "whatever has been done comes back exactly as it was saved" (steps: List<Step>) {
  set_time_limit(120s)
  var work = Work.fresh()

  // A step that's refused changes nothing, and the rest go on.
  for step in steps {
    take_step(edit work.survey, step) catch _ {}
  }

  expect json.try_decode<Work>(json.encode(work)) == work
}

test "a logbook that breaks the rules isn't loaded" {
  expect json.try_decode<Work>(`{"verdicts":[{"Potato chips":"quantity"}],"published":0}`)
    is not none

  broken = each(
    `{"verdicts":[{"Potato chips":"quantity"}],"published":1}`,
    `{"verdicts":[{"Yogurt":"quantity"}],"published":0}`,
    `{"verdicts":[{"Caviar":"quantity"}],"published":0}`,
    `{"verdicts":[{},{"Cola":"comparable"}],"published":0}`,
    `{"verdicts":[],"published":3}`,
  )
  expect json.try_decode<Work>(broken) is none
}
