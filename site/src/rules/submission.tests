fn sent_by(name: Str, email: Str = "", neighborhood: Str = "", text: Str = "") -> Submission {
  Submission { name, email, neighborhood, stance: :support, text }
}

test "an email address and a name say who someone is, however they're typed" {
  ann = sent_by("Ann Lee", email: "ann@example.org").person(0)
  expect ann == sent_by("ANNLEE", email: " ANN@example.org", neighborhood: "Hill").person(1)
  expect ann != sent_by("A. Lee", email: "ann@example.org").person(1)
  expect ann != sent_by("Ann Lee", email: "lee@example.org").person(1)
  expect ann != sent_by("Ann Lee", email: "ann@example.com").person(1)
}

test "without an address, it's the name and the neighborhood" {
  ann = sent_by("Ann Lee", email: "none", neighborhood: "Docks").person(0)
  expect ann == sent_by("ann lee", neighborhood: "docks").person(1)
  expect ann != sent_by("Ann Lee", neighborhood: "Hill").person(1)
  expect ann != sent_by("Bo Ray", email: "none", neighborhood: "Docks").person(1)
}

test "angle brackets count only if they close, and have an address in them" {
  email = each("ann@x.org <Ann>", "ann@x.org <>", "Ann <ann@x.org")
  expect sent_by("", email: email).own_address() == email
  expect sent_by("", email: "Ann <none>").own_address() is none
  expect sent_by("", email: "ann@x.org <noreply@x.org>").own_address() is none
}

test "anonymous senders are never taken for one person" {
  name = each("", " ", "Anonymous", "anon", "N/A", "Redacted", "WITHHELD")
  expect sent_by(name).person(0) != sent_by(name).person(1)
}

test "nor are those whose name or address is only a stand-in" {
  (name, email) =
    each(("[Redacted]", ""), ("Name withheld", ""), ("-", ""), ("", "anonymous@example.org"))
  expect sent_by(name, email: email).person(0) != sent_by(name, email: email).person(1)
}

test "those who write through one website aren't one person" {
  expect sent_by("Ann Lee", email: "noreply@example.org").person(0)
    != sent_by("Bo Ray", email: "noreply@example.org").person(1)
}

table Wrapping | before: Str | after: Str {
  bare         | ""          | ""
  padded       | " "         | "\u{a0}"
  bracketed    | "["         | "]"
  stopped      | ""          | "."
  starred      | "**"        | "**"
}

table Nobody | name: Str               | email: Str {
  blank      | ""                      | ""
  dash       | "—"                     | "@"
  short      | "Anon"                  | "No-Reply@example.org"
  resident   | "An anonymous resident" | "do_not_reply@example.org"
  withheld   | "Name withheld"         | "none@example.org"
  redacted   | "REDACTED"              | "redacted@redacted"
  unknown    | "Unknown"               | "noemail@example.org"
  not_given  | "Not given"             | "n/a"
}

// Each of these is close to a stand-in.
table Somebody | name: Str    | email: Str {
  anon         | "Anon Nampa" | "anonymous.cyclist@example.org"
  na           | "Na"         | "n.a@example.org"
  li           | "李"         | "reply@none.example.org"
}

type Identity =
  | nobody(Nobody, Nobody, Wrapping)
  | named(Somebody, Nobody)
  | mailed(Nobody, Somebody)
  | signed(Somebody, Somebody, neighborhood: Text)

test "two submissions are one person's just if a real name or address says so" (
  first: Identity,
  second: Identity,
) {
  people = [first, first, second].list().map(identity => match identity {
    :nobody(name, email, it) => sent_by("{it.before}{name.name}{it.after}", email: email.email)
    :named(name, email) => sent_by(name.name, email: email.email)
    :mailed(name, email) => sent_by(name.name, email: email.email)
    :signed(name, email, home) => sent_by(name.name, email: email.email, neighborhood: home)
  })

  expect (people[0].person(0) == people[1].person(1)) == (first is not :nobody(..))
  expect (people[0].person(0) == people[2].person(2)) == match (first, second) {
    (:named(a, _), :named(b, _)) | (:mailed(_, a), :mailed(_, b)) => a == b
    (:signed(a, at, _), :signed(b, other, _)) => a == b and at == other
    else => false
  }
}

test "a signature isn't part of a distinct text" {
  expect sent_by("Ann Lee", text: "Build it.\nYours, Ann Lee\n").body() == "Build it.\nYours, "
  expect sent_by("Bo", text: "Build it.\nBo").distinct_text()
    == sent_by("", text: "build it").distinct_text()
  expect sent_by("Park", text: "Keep the Park").body() == "Keep the Park"
}

fn arrival(date: Str, at: Str) -> Int? {
  sent = sent_by("Ann")
  Submission {
    ..sent,
    date: time.Date.parse(date),
    time_of_day: time.TimeOfDay.parse(at),
  }.seconds()
}

test "arrivals are in order across midnight, and a time alone is no date" {
  arrivals = [
    arrival("1969-12-31", "12:00"),
    arrival("2026-03-01", ""),
    arrival("2026-03-01", "23:59:58"),
    arrival("2026-03-01", "23:59:59"),
    arrival("2026-03-02", "00:00"),
    arrival("9999-12-31", "23:59"),
  ].filter_map(seconds => seconds)
  expect arrivals.size == 6
  for at in 1..6 { expect arrivals[at - 1] < arrivals[at] }
  expect arrival("", "09:00") is none
}
