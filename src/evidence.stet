// What a sender says about its files.
import ./values { FileId, Name, Offset }

// The SHA-256 of some bytes.
pub type Checksum = [u8; 32]

pub data Stretch { start: Offset, end: Offset } where start < end

pub fn Stretch.size(self) -> Offset { @end - @start }

pub fn Stretch.contains(self, other: Stretch) -> Bool {
  @start <= other.start and other.end <= @end
}

pub data Sample { stretch: Stretch, checksum: Checksum }

// One file as its sender sees it now. It's closed if nothing will write to it again.
pub data File {
  name: Name,
  length: Offset,
  is_closed: Bool,
  id: FileId? = none,
  samples: List<Sample>,
}

// Some of a file's bytes. `seam` is the checksum of those just before them, which shows that the
// file hasn't been emptied and refilled since its sender described it.
pub data Piece { start: Offset, bytes: List<u8>, seam: Checksum }

const seam_size = 1_024

pub fn Piece.seam_start(self) -> Offset { max(@start - seam_size, 0) }
