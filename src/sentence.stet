// Reads a sentence's pieces as one text, and says of each word where it stands among them.
import ./markup { Glyph, Reading }
import ./meeting
import ./piece { Piece, text_of }
import ./spelling { Sound }
import ./splitting { Gap, Place, are_laid_out, gap_of, places_of }

// The kind of piece that a word is in.
pub type Role = fixed | inserted | pronoun | protected

fn role_of(piece: Piece) -> Role {
  match piece {
    :fixed(_) => :fixed
    :inserted(_) => :inserted
    :pronoun(_) => :pronoun
    :protected(_) => :protected
  }
}

// A word, or a single punctuation mark, which no rule can name.
pub data Word {
  text: Text,
  key: Text,
  role: Role,
  // Only a piece's first word can have one, and the piece may be of any kind.
  sound: Sound? = none,
  gap: Gap,
  // Whether pieces meet between its start and that of the word before it, and the word after it.
  starts_piece: Bool,
  ends_piece: Bool,
  // It stands for the words from..to of the sentence as it was read. That's one, until it merges.
  from: Size,
  to: Size,
}

pub data Sentence {
  source: Text,
  piece_ends: List<Size>,
  // The bytes at which two pieces meet, in order.
  meeting_points: List<Size>,
  glyphs: List<Glyph>,
  words: List<Word>,
  // There's one for each word.
  places: List<Place>,
}

pub spec fn Sentence.is_read_from(self, pieces: [Piece]) -> Bool {
  @source == text_of(pieces)
    and @piece_ends.size == pieces.size
    and (every i, end in @piece_ends { end == text_of(pieces[..i + 1]).size })
    and markup.are_in_order(@glyphs, @source.size)
    and are_laid_out(@places, @glyphs)
    and @words.size == @places.size
}

pub spec fn are_rising(ends: [Size]) -> Bool {
  every i, end in ends {
    every earlier in 0..i { ends[earlier] <= end }
  }
}

// Whether any byte of a word is in this piece.
pub spec fn Sentence.overlaps(self, place: Place, piece: Int) -> Bool {
  any at in place.start..place.end { @is_in_piece(at, piece) }
}

// A glyph with no bytes is in the piece that has the next byte.
pub spec fn Sentence.is_in_piece(self, at: Int, piece: Int) -> Bool {
  glyph = @glyphs.get(at) else return false
  end = @piece_ends.get(piece) else return false
  max(glyph.start, @piece_ends.get(piece - 1) else 0) < min(max(glyph.end, glyph.start + 1), end)
}

// A word has the mark of any marked piece that it overlaps, or a stricter one, and otherwise none.
pub spec fn Sentence.has_right_role(self, place: Place, role: Role, pieces: [Piece]) -> Bool {
  (every i, piece in pieces {
    if @overlaps(place, i) {
      (piece is not :protected(_) or role is :protected)
        and (piece is not :pronoun(_) or role is :pronoun | :protected)
    }
  })
    and (role is :fixed | :inserted
      or any i, piece in pieces { piece is :pronoun(_) | :protected(_) and @overlaps(place, i) })
}

// The pieces are joined first, since a tag or a word can run through several of them.
pub fn read(pieces: [Piece]) -> Sentence {
  claim every i, word in result.words { word.from == i and word.to == i + 1 }
  claim are_rising(result.piece_ends) and every word in result.words { word.sound is none }
  claim result.is_read_from(pieces)
  claim every i, word in result.words { result.has_right_role(result.places[i], word.role, pieces) }

  // A lone fixed piece has no meeting point.
  claim if pieces is [:fixed(_)] {
    every word in result.words { not word.starts_piece and not word.ends_piece }
  }

  var source = "", piece_ends = List<Size>()
  for at, piece in pieces {
    invariant source == text_of(pieces[..at]) and piece_ends.size == at

    // This is what lets `piece_at` find a piece by binary search.
    invariant are_rising(piece_ends) and every end in piece_ends { end <= source.size }

    source.add(piece.text())
    piece_ends.push(source.size)
  }

  Reading { glyphs, tags } = markup.read(source)
  meeting_points = meeting.points_of(pieces, piece_ends, tags)
  places = places_of(glyphs)
  var sentence = Sentence { source, piece_ends, meeting_points, glyphs, words: [], places }
  sentence.words = List.filled_by(sentence.places.size, index => sentence.word_at(index, pieces))
  sentence
}

// Whether two pieces meet anywhere between the starts of two glyphs.
pub fn Sentence.meet_between(self, first: Size, second: Size) -> Bool {
  next = @meeting_points.partition_point(point => point <= @glyphs[first].start)
  @meeting_points.get(next) is some(point) and point <= @glyphs[second].start
}

// The index of the piece that a glyph starts in.
pub fn Sentence.piece_of(self, glyph: Size) -> Size { @piece_at(@glyphs[glyph].start) }

fn Sentence.piece_at(self, byte: Size) -> Size {
  claim result <= @piece_ends.size
  claim result == 0 or @piece_ends[result - 1] <= byte
  claim result == @piece_ends.size or byte < @piece_ends[result]

  @piece_ends.partition_point(end => end <= byte)
}

fn Sentence.word_at(self, index: Size, pieces: [Piece]) -> Word {
  place = @places[index]
  var text = ""
  for glyph in @glyphs[place.start..place.end] {
    if glyph.leaves_baseline and not text.is_empty() { text.push(spelling.script_mark) }
    text.push_char(glyph.char)
  }

  is_last = index == @places.size - 1
  Word {
    key: spelling.key_of(text),
    text,
    role: @role_at(place, pieces),
    gap: if is_last { :barrier } else { gap_of(@glyphs[place.end..@places[index + 1].start + 1]) },
    starts_piece: if index == 0 {
      pieces[@piece_of(place.start)] is not :fixed(_)
    } else {
      @meet_between(@places[index - 1].start, place.start)
    },
    ends_piece: not is_last and @meet_between(place.start, @places[index + 1].start),
    from: index,
    to: index + 1,
  }
}

// A word that's only partly in a marked piece is protected, since respelling it would lose the
// mark. That part may be less than a glyph, as when a piece starts inside "&agrave;".
fn Sentence.role_at(self, place: Place, pieces: [Piece]) -> Role {
  spec is_valid = are_rising(@piece_ends)
    and @piece_ends.size == pieces.size
    and markup.are_in_order(@glyphs, @source.size)
    and place.start < place.end <= @glyphs.size
  claim if is_valid { @has_right_role(place, result, pieces) }

  first = @piece_of(place.start)
  for at in place.start..place.end {
    invariant if is_valid {
      every done in place.start..at {
        every i in 0..pieces.size {
          if i != first and @is_in_piece(done, i) {
            not pieces[first].is_marked() and not pieces[i].is_marked()
          }
        }
      }
    }

    glyph = @glyphs[at]
    for byte in max(glyph.start, @piece_ends[first])..max(glyph.end, glyph.start + 1) {
      invariant if is_valid {
        every i in first + 1..pieces.size {
          if @is_in_piece(at, i) and max(glyph.start, @piece_ends[i - 1]) < byte {
            not pieces[first].is_marked() and not pieces[i].is_marked()
          }
        }
      }

      if pieces[first].is_marked() or pieces[@piece_at(byte)].is_marked() { return :protected }
    }
  }

  role_of(pieces[first])
}
