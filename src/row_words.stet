// The words for rows and rounds, in lower case.

pub const row: List<Str> = ["row"]
const round: List<Str> = ["round", "rnd"]

pub const singular: List<Str> = row + round

// These have the plurals too.
pub const for_rows: List<Str> = row + ["rows"]
pub const for_rounds: List<Str> = round + ["rounds", "rnds"]
pub const all: List<Str> = for_rows + for_rounds

// The word that explanations and exports use.
pub fn noun(is_round: Bool) -> Text {
  if is_round { "round" } else { "row" }
}
