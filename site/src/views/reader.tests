import test_tabs { BrowserTab, css }
import ../testing/fixtures { change }
import ../testing/page {
  common_wording, counts, download, figures, make_theme, open_csv, open_letter, quoted, senders,
  toggle_tag, totals,
}
import ../testing/scenes { open_objections, open_ten_letters }

with test_tabs

// A tab reads each run of spaces as one, so it takes a test of heights to show that a quotation
// keeps its spacing.
const addition = fixtures.addition.replace("  ", " ")

test "before a campaign is selected, everyone's own words are there, newest first" {
  tab = open_ten_letters()
  expect tab.texts(css(".makeup dd")) == ["6", "2", "2"]
  expect quoted(tab) == ["I was wrong. Plant the trees.", change, addition, "What will it cost?"]
  expect tab.texts(css("figcaption > *"))[4..9]
    == ["Di", "Docks", "Mar 2, 2026", "Oppose", "Campaign 1"]
  tab.click("Single voices")
  expect quoted(tab) == ["I was wrong. Plant the trees.", "What will it cost?"]
}

test "a campaign shows its common wording, and what became of each sentence" {
  tab = open_ten_letters()
  tab.click("Read the largest campaign")
  expect tab.texts(css(".summary")) == ["Of 5 submissions, 2 added or changed something."]
  expect common_wording(tab) == fixtures.parking_form
  expect tab.texts(css(".fate > *"))
    == ["80% kept it", "1 changed it", "80% kept it", "1 left it out"]
  expect quoted(tab) == [change, addition]
  expect tab.texts(css(".remark mark")) == ["in January", addition]
  expect tab.texts(css(".original")) == ["In place of “Not everyone can ride a bike.”"]
}

test "a changed sentence is drawn as it was written, with none of the words that it replaced" {
  changed = "The SHOPS depend on cyclists, who <b>ride</b> here?!"
  letter = fixtures.parking_form.replace("The shops depend on people who drive here.", changed)
  var file = "stance,comment\n" + "no,{fixtures.parking_form}\n".repeat(3)
  file.add("no,\"{letter}\"")
  tab = open_csv(file)
  expect quoted(tab) == [changed]
  expect tab.texts(css(".original")) == ["In place of “The shops depend on people who drive here.”"]
}

test "a campaign with no sentence in common has each of its letters quoted in full" {
  letters =
    ["baker", "nurse", "pupil"].map(job => "Please keep all the old trees here, says a {job}")
  tab = open_csv("stance,comment\n" + letters.map(it => "no,\"{it}\"\n").join(""))
  tab.click("Campaign 1")
  expect tab.has_text(css(".about"), "No whole sentence is shared by most of the senders")
  expect quoted(tab) == letters.reversed()
}

test "the quotations can be narrowed, and that's forgotten with the campaign" {
  tab = open_ten_letters()
  tab.click("Campaign 1")
  tab.click("Added")
  expect quoted(tab) == [addition]
  tab.click("Changed")
  expect quoted(tab) == [change]
  tab.click("All")
  tab.click("1 changed it")
  expect quoted(tab) == [change]
  tab.click("Single voices")
  expect quoted(tab).size == 2
}

test "the filters narrow the quotations, but the switch never hides one" {
  tab = open_ten_letters()
  everything = quoted(tab)
  for voice in ["Count people", "Count distinct texts"] {
    tab.click(voice)
    expect quoted(tab) == everything
  }

  tab.click(css(".label", text: "Hill"))
  expect quoted(tab) == ["I was wrong. Plant the trees."]
  tab.click("Campaign 1")
  expect tab.is_visible("There's nothing of that kind to quote in these letters.")
  tab.click(css(".label", text: "Mixed"))
  expect tab.is_visible("No submission passes these filters.")
}

test "the same letter with the opposite stance is pointed out, and not merged" {
  tab = open_ten_letters()
  tab.click("Campaign 1")
  expect tab.texts(css(".about .stance-tag")) == ["Oppose", "Support"]
  tab.click("See Campaign 2")
  expect tab.texts(css(".summary")) == ["Of 3 submissions, 0 added or changed something."]
}

test "a letter that one person sent twice is quoted once, and two people's are both quoted" {
  tab = open_csv("name,stance,comment\nAnn,for,Yes please\nAnn,for,Yes please\nBo,for,Yes please")
  expect senders(tab) == ["Bo", "Ann"]
  expect tab.is_visible("Sent 2 times") and tab.texts(css(".tally")) == ["2 letters, sent 3 times"]
}

test "a quotation keeps its sender's spaces and line breaks" {
  tab = open_csv("stance,comment\nfor,\"Slow\n\ncars\"\nfor,Slow cars")
  heights = tab.bounding_boxes(css(".remark blockquote")).map(box => box.height)
  expect heights[1] > 2.5 * heights[0]
}

test "a sender who pastes two form letters together joins one campaign, and has the other quoted" {
  tab = open_objections(fixtures.pasted_letters)
  expect tab.texts(css(".disc .count")) == ["5", "3", "0"]
  tab.click("Campaign 1")
  expect common_wording(tab) == "{fixtures.opening} {fixtures.buses_form}"
  expect quoted(tab)[..4].join(" ") == fixtures.parking_form
  expect quoted(tab)[4..]
    == ["Mum is 91.", "We moved recently.", "My knees hurt.", "I sell timber."]
  tab.click("Campaign 2")
  expect common_wording(tab) == "{fixtures.opening} {fixtures.parking_form}"
  expect quoted(tab) == ["Rents keep rising.", "Nobody asked us.", "Winters are icy."]
}

test "a pasted letter stands alone if no campaign has its stance, and isn't offered a move" {
  file = fixtures.objections(fixtures.pasted_letters)
    .replace("Hal Ito,Docks,2026-03-02,oppose", "Hal Ito,Docks,2026-03-02,support")
  tab = open_csv(file)
  expect counts(tab, "group") == "4 3 1"
  open_letter(tab, 8)
  expect tab.texts(css("dialog .eyebrow")) == ["Submission 8 · Single voices"]
  expect tab.count(css(".mover")) == 0
}

test "a pasted letter that's someone's second takes them to the campaign that it joins" {
  set_time_limit(120s)
  tab = open_objections(
    fixtures.pasted_letters[..7].list() + [("Ed Fox", fixtures.pasted_letters[7].1)]
  )
  expect totals(tab) == "8 submissions, 7 people, 8 distinct texts"
  expect figures(tab, "group") == ["5/5/5", "3/2/3", "0/0/0"]
}

fn open_with_answers(changed: [Text]) -> BrowserTab {
  usual = fixtures.answered(["Yes.", "No."])
  tab = open_objections([
    ("Ann Lee", usual),
    ("Bo Chan", usual),
    ("Cy Diaz", usual),
    ("Di Eze", fixtures.answered(changed)),
  ])
  tab.click("Campaign 1")
  tab
}

test "answers that were swapped are quoted as changes, and count as changes everywhere" {
  set_time_limit(120s)
  tab = open_with_answers(["No.", "Yes."])
  expect tab.texts(css(".summary")) == ["Of 4 submissions, 1 added or changed something."]
  expect quoted(tab) == ["No.", "Yes."]
  expect tab.texts(css(".original")) == ["In place of “Yes.”", "In place of “No.”"]
  expect download(tab)[1..].map(row => copy row[10]) == ["", "", "", "No.\nYes."]
  tab.click("Untagged")
  tab.click("Changed")
  expect quoted(tab) == ["No.", "Yes."]
  tab.click("Added")
  expect quoted(tab).is_empty()
}

test "an answer that's given in place of another has changed it, and hasn't left it out" {
  tab = open_with_answers(["Yes.", "Yes."])
  expect quoted(tab) == ["Yes."] and tab.texts(css(".original")) == ["In place of “No.”"]
  expect tab.texts(css(".fate > *")) == ["75% kept it", "1 changed it"]
  expect tab.texts(css(".wording li:has(.fate) .written")) == ["No."]
}

test "a tag on an answer is on all who gave it anywhere, and Untagged waits for each swapped one" {
  set_time_limit(120s)
  tab = open_with_answers(["No.", "Yes."])
  tab.click("Untagged")
  make_theme(tab, "Answers")
  toggle_tag(tab, ".remark", "No.", "Answers")
  expect counts(tab, "theme") == "4 0"
  expect senders(tab) == ["Di Eze"]
  toggle_tag(tab, ".remark", "Yes.", "Answers")
  expect senders(tab).is_empty()
}
