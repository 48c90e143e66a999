// The words that a file may use for each stance.
import ./submission { Stance }
import ./words

// A word that isn't known here is never taken as "not stated". If it were, "pour" and "contre"
// would be one stance, and their letters could be merged.
pub fn read(written: Str) -> Stance? {
  match words.key(written).trim_prefix("strongly ") {
    "support" | "supports" | "for" | "yes" | "agree" | "in favor" | "in favour" => :support
    "oppose" | "opposes" | "opposed" | "against" | "no" | "disagree" | "object" => :oppose
    "mixed" | "neutral" | "unsure" | "not sure" | "undecided" => :mixed
    "" | "not stated" | "unstated" | "n a" => :unstated
    else => none
  }
}
