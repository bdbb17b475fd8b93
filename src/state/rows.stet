// The rows of the State's tables, but for those whose types other modules have.
part of state

// An audit goes through these in order, and ends in one of the last two.
pub type Phase = setup | revealing | reading | confirmed | full_count
pub Phase is Json

pub fn Phase.is_over(self) -> Bool { self is :confirmed | :full_count }

pub data Audit { terms: Terms, phase: Phase }

pub type Role = official | observer | board
pub Role is Json

// `name` is their account's, which never changes.
pub data Person { name: Text, role: Role }
pub data PersonIndexes { member: store.Index<Text> }

pub PersonIndexes is store.Indexes<(Text, Text), Person> {
  fn add_keys(edit self, key: (Text, Text), _person: Person) { @member.add(key.1) }
}

pub type Change = appointed | dismissed

// `name` is the board's.
pub data BoardChange { name: Text, change: Change, at: Moment }
pub BoardChange is Json

pub data ContributionIndexes { revealed: store.Index<Text> }  // by seal

pub ContributionIndexes is store.Indexes<(Text, Text), Contribution> {
  fn add_keys(edit self, _key: (Text, Text), given: Contribution) {
    if given.piece is not none { @revealed.add(given.seal) }
  }
}

// `sizes` counts the draws of this round and all the earlier ones.
pub data Round { sizes: Sizes, opened_at: Moment, closed_at: Moment? = none }

// A ballot that was drawn. `round` is the first that drew it, and `board` is a Person's name.
pub data Pull { round: Int, draws: List<Draw>, board: Text, reading: Reading? = none }
