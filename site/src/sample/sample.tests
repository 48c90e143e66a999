import ../rules/counting
import ../rules/matching
import ../rules/reading
import ../rules/study { Study }
import ../rules/tally { Filters }

test "the form letters that were planted are the ones that are found, word for word" {
  study = Study(submissions())
  expect study.campaigns.size == campaigns.plans.size
  for plan in campaigns.plans {
    planted = plan.lines.map(line => copy line.text)
    group = study.campaigns.find_where(it => it.form.map(sentence => copy sentence.text) == planted)
      else panic("“{planted[1]}” wasn't recovered")
    expect study.campaigns[group].stance == plan.stance
    expect study.entries.count(it => it.campaign == group and it.speaks_for_person) == plan.senders
  }

  expect study.entries.count(entry => entry.campaign is none) == 715
}

test "signing every letter with a name and a street changes none of the example's figures" {
  set_time_limit(120s)
  var letters = submissions()
  unsigned = Study(letters)
  for row, edit letter in letters {
    if not letter.text.ends_with("\n{letter.name}") { letter.text.add("\n{letter.name}") }
    letter.text.add("\n{row + 1} Elm Road")
  }

  study = Study(letters)
  expect study.entries.size == 3060 and study.entries.count(it => it.speaks_for_person) == 2385
  expect study.entries.count(it => it.speaks_for_text) == 1083
  expect study.entries == unsigned.entries and study.campaigns == unsigned.campaigns
  rows = counting.rows(study, Filters {})
  expect reading.makeup(study, rows) == reading.Makeup { plain: 1913, personal: 432, single: 715 }
  expect reading.remarks(study, rows, :everything) == reading.remarks(unsigned, rows, :everything)
}

test "a reference number on every letter moves none of them to another home" {
  set_time_limit(120s)
  var letters = submissions()
  plain = matching.group(letters)
  for row, edit letter in letters { letter.text = "Ref {row}. {letter.text}" }
  expect matching.group(letters).campaign_of == plain.campaign_of
}
