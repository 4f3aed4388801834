// Which file and line an instruction or an answer came from.
import ./calendar { Day }

// A file that ends with its trailer is whole. Any other is cut short at some character, counted at
// 240 to a record.
pub type Reach = whole | cut_short(at: Int)

// The further that a file reaches, the later it sorts.
pub fn Reach.order(self) -> (Bool, Int) {
  match self {
    :cut_short(at) => (false, at)
    :whole => (true, 0)
  }
}

pub data Source { created: Day, sequence: Int, time: Int, name: Text, reach: Reach = :whole }

// Headers sort in the order in which their files were made.
pub fn Source.header(self) -> (Day, Int, Int) { (@created, @sequence, @time) }

pub data Place { source: Frozen<Source>, line: Int }

pub fn Place.order(self) -> ((Day, Int, Int), Str, (Bool, Int), Int) {
  (@source.header(), @source.name, @source.reach.order(), @line)
}
