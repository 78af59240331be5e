// The rules of the drying line.

// A print of the visitor's is either kept, or has failed to be. The artist's are never kept.
pub type Keeping = kept(key: Text) | failed | artists_own

pub data Print { key number: Int, file: File, cells: Size, keeping: Keeping }

pub type Line { pub readonly prints: List<Print> = [] }
  // The highest number comes first, and no two prints share one.
  claim every later in 0..@prints.size {
    every earlier in 0..later { @prints[earlier].number > @prints[later].number }
  }

  // A print stays on the line, unchanged, until it's taken down.
  claim every method except [take_down] {
    every print in old @prints { @holds(print) }
  }

pub fn Line.new() -> Line { Line {} }

spec fn Line.holds(self, print: Print) -> Bool {
  any other in @prints { identical(other, print) }
}

pub fn Line.next_number(self) -> Int {
  claim every print in @prints { print.number < result }

  (@prints.first()?.number else 0) + 1
}

// Returns false, and does nothing, if the print's number is taken.
pub fn Line.hang(edit self, print: Print) -> Bool {
  claim result == every other in old @prints { other.number != print.number }
  claim if result { @holds(print) } else { identical(self, old self) }
  claim @prints.size == old @prints.size + if result { 1 } else { 0 }

  if @prints.any(other => other.number == print.number) { return false }
  @prints.insert(@prints.find_where(other => other.number < print.number) else @prints.size, print)
  true
}

pub fn Line.take_down(edit self, number: Int) {
  claim every print in @prints { print.number != number }
  claim every print in old @prints { print.number == number or @holds(print) }

  @prints.retain(print => print.number != number)
}
