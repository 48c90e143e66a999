fn entry(stance: Stance, neighborhood: Int, period: Int, is_repeat: Bool = false) -> Entry {
  Entry {
    stance,
    neighborhood,
    period,
    campaign: 0,
    speaks_for_person: not is_repeat,
    speaks_for_text: true,
  }
}

fn entries() -> List<Entry> {
  [entry(:support, 0, 0), entry(:oppose, 0, 1), entry(:oppose, 1, 1), entry(:oppose, 1, 1, true)]
}

test "a chart follows the other charts' filters, and not its own" {
  filters = Filters { neighborhoods: [0], periods: [1] }
  expect bars(entries(), :submissions, filters, :neighborhood, 2)
    == [Split { oppose: 1 }, Split { oppose: 2 }]
  expect bars(entries(), :submissions, filters, :period, 2)
    == [Split { support: 1 }, Split { oppose: 1 }]
  expect split(entries(), :submissions, filters) == Split { oppose: 1 }
}

test "only the submissions that speak for a voice are counted" {
  expect split(entries(), :people, Filters {}) == Split { support: 1, oppose: 2 }
  expect split(entries(), :texts, Filters {}) == Split { support: 1, oppose: 3 }
}

test "a percentage never rounds a minority away" {
  expect [percent(0, 0), percent(0, 5), percent(1, 1000), percent(2, 3)]
    == ["0%", "0%", "<1%", "67%"]
  expect [percent(999, 1000), percent(7, 7)] == [">99%", "100%"]
}
