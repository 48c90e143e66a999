import time

fn sent(email: Str, date: Str, text: Str = "No.", at: Str = "") -> Submission {
  Submission {
    email,
    date: time.Date.parse(date),
    time_of_day: time.TimeOfDay.parse(at),
    stance: :oppose,
    text,
  }
}

test "a person's latest submission speaks for them, wherever it is in the file" {
  submissions: List<Submission> = [
    sent("a@x", "2026-03-09"), sent("b@x", "2026-03-01"), sent("a@x", "2026-03-02"),
    sent("a@x", ""), sent("b@x", "9999-12-31"),
  ]
  expect speakers_for_people(submissions) == [0, 4, 0, 0, 4]
}

test "on the same day it goes by the time, and then by the order of the file" {
  morning = sent("a@x", "2026-03-01", at: "09:00")
  evening = sent("a@x", "2026-03-01", at: "21:00")
  expect speakers_for_people([evening, morning]) == [0, 0]
  expect speakers_for_people([morning, morning]) == [1, 1]
  expect speakers_for_texts([evening, morning, morning]) == [1, 1, 1]
}

test "the first copy speaks for a text, and an addition or another stance makes a new one" {
  submissions: List<Submission> = [
    sent("a@x", ""),
    sent("b@x", "2026-03-05", text: "NO!"),
    sent("c@x", "2026-03-02"),
    sent("d@x", "2026-03-09", text: "No. I live here."),
    Submission { ..sent("e@x", "2026-03-09"), stance: :support },
  ]
  expect speakers_for_texts(submissions) == [2, 2, 2, 3, 4]
}
