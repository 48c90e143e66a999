// The labels that the table can be searched for as a whole, and not word by word. Each is spelled
// only where it's drawn from, so a label that's renamed is found by its new name.
import unicode
import ../rules/calendar
import ../rules/study { Study }
import ../rules/submission { Stance }
import ./names

// A campaign's name is in lower case, and may be one that no campaign has.
pub type Label = not_stated | no_date | by_hand | campaign(name: Text)

// Returns the label that a whole search is, whatever its capitals or extra spaces.
pub fn read(search: Str) -> Label? {
  typed = unicode.words(search).join(" ").lower_ascii()
  if typed == Stance.unstated.label.lower_ascii() { return :not_stated }
  if typed == calendar.no_date_label.lower_ascii() { return :no_date }
  if typed == names.by_hand_label.lower_ascii() { return :by_hand }
  number = try typed.strip_prefix(names.campaign_prefix.lower_ascii())
  if number.parse_digits(10) is none { none } else { :campaign(typed) }
}

pub fn Label.is_on(self, study: Study, row: Int) -> Bool {
  letter = study.letters[row]
  match self {
    :not_stated => letter.submission.stance == :unstated
    :no_date => letter.submission.date is none
    :by_hand => letter.is_moved
    :campaign(name) => names.group_name(study.entries[row].campaign).lower_ascii() == name
  }
}
