fn sent_by(name: Str, email: Str = "", neighborhood: Str = "", text: Str = "") -> Submission {
  Submission { name, email, neighborhood, stance: :support, text }
}

test "an email address says who someone is, however it's typed" {
  ann = sent_by("Ann Lee", email: "ann@example.org").person(0)
  expect ann == sent_by("A. Lee", email: " ANN@example.org").person(1)
  expect ann != sent_by("Ann Lee", email: "lee@example.org").person(1)
  expect ann != sent_by("Ann Lee", email: "ann@example.com").person(1)
}

test "without an address, it's the name and the neighborhood" {
  ann = sent_by("Ann Lee", email: "none", neighborhood: "Docks").person(0)
  expect ann == sent_by("ann lee", neighborhood: "docks").person(1)
  expect ann != sent_by("Ann Lee", neighborhood: "Hill").person(1)
  expect ann != sent_by("Bo Ray", email: "none", neighborhood: "Docks").person(1)
}

test "anonymous senders are never taken for one person" {
  name = each("", " ", "Anonymous", "anon", "N/A", "Redacted", "WITHHELD")
  expect sent_by(name).person(0) != sent_by(name).person(1)
}

test "nor are those whose name or address is only a stand-in" {
  (name, email) =
    each(("[Redacted]", ""), ("Name withheld", ""), ("-", ""), ("", "anonymous@example.org"))
  expect sent_by(name, email: email).person(0) != sent_by(name, email: email).person(1)
}

test "those who write through one website aren't one person" {
  expect sent_by("Ann Lee", email: "noreply@example.org").person(0)
    != sent_by("Bo Ray", email: "noreply@example.org").person(1)
}

test "a signature isn't part of the wording" {
  expect sent_by("Ann Lee", text: "Build it.\nYours, Ann Lee\n").body() == "Build it.\nYours, "
  expect sent_by("Bo", text: "Build it.\nBo").wording() == sent_by("", text: "build it").wording()
  expect sent_by("Park", text: "Keep the Park").body() == "Keep the Park"
}

fn arrival(date: Str, at: Str) -> Int? {
  sent = sent_by("Ann")
  Submission {
    ..sent,
    date: time.Date.parse(date),
    time_of_day: time.TimeOfDay.parse(at),
  }.seconds()
}

test "arrivals are in order across midnight, and a time alone is no date" {
  arrivals = [
    arrival("1969-12-31", "12:00"),
    arrival("2026-03-01", ""),
    arrival("2026-03-01", "23:59:58"),
    arrival("2026-03-01", "23:59:59"),
    arrival("2026-03-02", "00:00"),
    arrival("9999-12-31", "23:59"),
  ].filter_map(seconds => seconds)
  expect arrivals.size == 6
  for at in 1..6 { expect arrivals[at - 1] < arrivals[at] }
  expect arrival("", "09:00") is none
}
