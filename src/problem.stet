// The ways that a case can contradict itself. Such a case is refused, since any verdict on it would
// be a guess.

pub type Problem = duplicate_part(Text) | unknown_part(Text) | part_inside_itself(Text)

pub Problem is Shown {
  fn text(self) -> Text {
    match self {
      :duplicate_part(part) => "the parts tree lists '{part}' twice"
      :unknown_part(part) => "'{part}' isn't in the parts tree"
      :part_inside_itself(part) => "the parts tree puts '{part}' inside itself"
    }
  }
}
