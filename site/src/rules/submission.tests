fn sent_by(name: Str, email: Str = "", neighborhood: Str = "", text: Str = "") -> Submission {
  Submission { name, email, neighborhood, stance: :support, text }
}

test "an email address says who someone is, however it's typed" {
  ann = sent_by("Ann Lee", email: "ann@example.org").person(0)
  expect ann == sent_by("A. Lee", email: " ANN@example.org").person(1)
  expect ann != sent_by("Ann Lee", email: "lee@example.org").person(1)
}

test "without an address, it's the name and the neighborhood" {
  ann = sent_by("Ann Lee", email: "none", neighborhood: "Docks").person(0)
  expect ann == sent_by("ann lee", neighborhood: "docks").person(1)
  expect ann != sent_by("Ann Lee", neighborhood: "Hill").person(1)
  expect ann != sent_by("Bo Ray", email: "none", neighborhood: "Docks").person(1)
}

test "anonymous senders are never taken for one person" {
  name = each("", " ", "Anonymous")
  expect sent_by(name).person(0) != sent_by(name).person(1)
}

test "a signature isn't part of the wording" {
  expect sent_by("Ann Lee", text: "Build it.\nYours, Ann Lee\n").body() == "Build it.\nYours, "
  expect sent_by("Bo", text: "Build it.\nBo").wording() == sent_by("", text: "build it").wording()
  expect sent_by("Park", text: "Keep the Park").body() == "Keep the Park"
}
