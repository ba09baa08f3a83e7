// A generated report of one pole, to which a test adds a mention of another number.
import ../desk { Desk }
import ../helpers { desk_after, ignoring }

// The pole that's reported is never the number that's mentioned.
pub type Reported = Int where 1 <= it <= 9
pub type Mentioned = Int where 10 <= it <= 18

pub data Told {
  pole: Reported,
  other: Mentioned,
  is_repair: Bool,
  is_verb_first: Bool,
  is_ignored: Bool,
}

pub fn Told.words(self) -> List<Text> {
  verb: Text = if @is_repair { "naitayo na" } else { "tumba" }
  if @is_verb_first { [verb, "bato", "poste {@pole}"] } else { ["bato", "poste {@pole}", verb] }
}

pub fn Told.desk(self, words: [Text]) -> Desk {
  ignoring(desk_after("", words.join(" ")), if @is_ignored { "purok km nalang" } else { "" })
}
