// Buffers that own their bytes, so that a test can keep, cut, drop and mix them.

import stagger { Buffer, Format }

pub data Piece { converter: Int, first: Size, bytes: List<u8> }

// The samples that are numbered from `first` up to `end`, packed afresh as a driver would.
pub fn Piece.cut(self, format: Format, first: Size, end: Size) -> Piece {
  codes = List.filled_by(end - first, index => format.code_at(@bytes, first - @first + index))
  Piece { converter: @converter, first, bytes: format.pack(codes) }
}

// One piece for each converter, with all of its recording.
pub fn whole_pieces(recordings: [List<u8>]) -> List<Piece> {
  List.filled_by(recordings.size, converter => {
    Piece { converter, first: 0, bytes: recordings[converter] }
  })
}

pub fn buffers_of(pieces: [Piece]) -> List<Buffer> {
  var buffers = List<Buffer>()
  for piece in pieces {
    buffers.push(Buffer { converter: piece.converter, first: piece.first, bytes: piece.bytes })
  }

  buffers
}
