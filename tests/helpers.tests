// Short ways for tests to call the package.
import elision { Piece }

pub fn joined(pieces: [Piece]) -> Text { pieces.map(piece => piece.text()).join("") }
