// What a solver has printed, and is waiting for its turn to be checked.

// Checking this much takes under a millisecond, even if it's all short lines of nonsense.
const piece_bytes = 1024

pub type Backlog { bytes: List<u8> = [], taken: Size = 0, has_end: Bool = false }
  where taken <= bytes.size

// The last piece of a solver's output may be empty.
pub data Piece { bytes: List<u8>, is_last: Bool }

pub fn Backlog.new() -> Backlog { Backlog {} }

spec fn Backlog.rest(self) -> [u8] { @bytes[@taken..] }

pub fn Backlog.size(self) -> Int { @bytes.size - @taken }

pub fn Backlog.is_empty(self) -> Bool { @size() == 0 and not @has_end }

pub fn Backlog.add(edit self, chunk: [u8], is_last: Bool) {
  claim @rest() == (old self).rest() + chunk and @has_end == is_last

  self = Backlog { bytes: concat([@bytes[@taken..], chunk]), has_end: is_last }
}

pub fn Backlog.next_piece(edit self) -> Piece? {
  // All that was added comes out once and in order, and then the end does.
  claim (result is none) == (old self).is_empty()
  claim if result is some(piece) {
    (old self).rest() == piece.bytes + @rest()
      and old @has_end == (piece.is_last or @has_end)
      and if piece.is_last { @is_empty() }
  } else {
    @is_empty()
  }

  if @is_empty() { return none }
  bytes = copy @bytes[@taken..].first_items(piece_bytes)
  @taken += bytes.size
  is_last = @has_end and @size() == 0
  if is_last { @has_end = false }
  Piece { bytes, is_last }
}
