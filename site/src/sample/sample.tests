import ../rules/study { Study }

test "the form letters that were planted are the ones that are found, word for word" {
  study = Study(submissions())
  expect study.campaigns.size == campaigns.plans.size
  for plan in campaigns.plans {
    planted = plan.lines.map(line => copy line.text)
    group = study.campaigns.find_where(it => it.form.map(sentence => copy sentence.text) == planted)
      else panic("“{planted[1]}” wasn't recovered")
    expect study.campaigns[group].stance == plan.stance
    expect study.entries.count(it => it.group == group and it.speaks_for_person) == plan.senders
  }

  expect study.entries.count(entry => entry.group == study.singles()) == 715
}
