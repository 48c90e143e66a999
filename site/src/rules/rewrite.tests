fn bracketed(found: [Part]) -> Text {
  found.map(part => if part.is_new { "[{part.text}]" } else { copy part.text }).join("")
}

test "only what the sender wrote in is highlighted, and what they took out isn't shown" {
  original = "Keep the old trees."
  expect bracketed(parts("Keep the oak trees.", original)) == "Keep the [oak] trees."
  expect bracketed(parts("Keep the trees.", original)) == "Keep the trees."
  expect bracketed(parts("KEEP the old trees 🌳", original)) == "[KEEP] the old trees[ 🌳]"
}

test "a diff that strays or stops short changes the highlighting, and not the words" {
  start = diff.Segment { kind: :same, text: "Keep " }
  stray = diff.Segment { kind: :same, text: "no" }
  expect bracketed(cut("Keep the trees.", [start])) == "Keep [the trees.]"
  expect bracketed(cut("Keep the trees.", [start, stray, start])) == "Keep [the trees.]"
}
