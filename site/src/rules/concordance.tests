import ./study { Study }
import ./submission { Submission }

fn found(letters: [Text], phrase: Str) -> List<Text> {
  study = Study(letters.map(text => Submission { name: "Flo Gray", stance: :oppose, text }))
  study.concordance.find(phrase).map(it => "{it.text} {it.submissions}")
}

test "a phrase is found as whole words in a row, whatever its capitals and punctuation" {
  letters: List<Text> = ["My business is late.", "The BUS, is late!", "Late is the bus.", ":)"]
  expect found(letters, "bus") == ["The BUS, is late! 1", "Late is the bus. 1"]
  expect found(letters, " Bus is… ") == ["The BUS, is late! 1"]
  expect found(letters, each("bus late", "us is", "", " ?")).is_empty()
  expect found(["I don’t mind. 请保留树"], each("dont", "保留")).size == 1
}

test "a sentence is listed once, with the most used first, and a letter counts once for it" {
  letters: List<Text> = ["No vans? No cars. No cars.", "- NO  CARS!", "No, cars."]
  expect found(letters, "no") == ["No cars. 2", "No vans? 1", "No, cars. 1"]
}

test "a phrase isn't found across two sentences, or in a signature" {
  expect found(["Plant trees. Then stop.\nFlo Gray"], each("trees then", "Flo Gray")).is_empty()
  expect found(["Flo Gray\nis my name.", "Yes.\nFlo Gray"], "flo gray") == ["Flo Gray 1"]
}

type Word = bus | business | a | ride
type Words = List<Word> where 1 <= it.size <= 4

test "finding agrees with comparing the words one by one" (post: List<List<Words>>, phrase: Words) {
  var expected = Map<Words, Int>()
  for letter in post {
    for sentence in Set.of(letter) {
      starts = List.filled_by(max(sentence.size - phrase.size + 1, 0), at => at)
      if starts.any(at => sentence[at..at + phrase.size] == phrase) { expected.increment(sentence) }
    }
  }

  letters = post.map(letter => letter.map(sentence => "{written(sentence)}.").join(" "))
  expect found(letters, written(phrase).upper_ascii()).sorted()
    == expected.map((sentence, count) => "{written(sentence)}. {count}").sorted()
}

fn written(sentence: [Word]) -> Text { sentence.map(word => Text(word.name)).join(" ") }
