test "only a column that has something in it, and isn't read, is warned of" {
  expect of(response_file.read("comment,stance,Phone,\nNo,no, ,")).is_empty()
  expect of(response_file.read("comment,stance,comment\nNo,no,\nNo,no,I am 91"))
    == ["This column wasn't read: “comment”."]
}

fn warnings_about(senders: [Text]) -> List<Text> {
  of(response_file.read("stance,comment,name,email\n" + senders.map(it => "no,No,{it}\n").join("")))
}

test "the address with most people is named, or on a tie the one that's first in the file" {
  // The second address has more letters, and is the first to have two people.
  tied: List<Text> = ["Ann,Lees <B@x>", "Cy,a@x", "Di,a@x", "DI,a@x", "Ed,c@x", "Bo,b@x"]
  expect warnings_about(tied)
    == ["2 email addresses are shared. The most shared is B@x, by 2 people."]
  expect warnings_about(tied + [",<a@x>"])
    == ["2 email addresses are shared. The most shared is a@x, by 3 people."]
}

test "an address isn't shared if it's a stand-in, or if it has only one person" {
  senders: List<Text> = ["Ann,noreply@x", "Bo,noreply@x", "Cy,", "Di,", ",a@x", "Anonymous,a@x"]
  expect warnings_about(senders).is_empty()
}
