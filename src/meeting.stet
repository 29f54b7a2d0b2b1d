// Finds the bytes at which a sentence's pieces meet.
import ./markup { Tag }
import ./piece { Piece }

// Pieces meet at each end of a value, unless it's inside a tag, and between two fixed pieces.
pub fn points_of(pieces: [Piece], piece_ends: [Size], tags: [Tag]) -> List<Size> {
  makes_points = List.filled_by(pieces.size, at => {
    pieces[at] is not :fixed(_)
      and not is_inside_tag(piece_ends[at] - pieces[at].text().size, piece_ends[at], tags)
  })

  var points = List<Size>()
  for at in 1..pieces.size {
    are_fixed = pieces[at - 1] is :fixed(_) and pieces[at] is :fixed(_)
    if are_fixed or makes_points[at - 1] or makes_points[at] { points.push(piece_ends[at - 1]) }
  }

  points
}

// Whether the bytes start..end are between the < and the > of one tag or comment.
fn is_inside_tag(start: Size, end: Size, tags: [Tag]) -> Bool {
  tags.get(tags.partition_point(tag => tag.end <= end)) is some(tag) and tag.start < start
}
