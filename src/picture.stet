// Draws tracks on a spot's panorama.
import ./angles { degree }
import ./mask { Mask, Position }
import ./night { Track }
import ./sketch { Sketch }

const alphabet = "ABCDEFGHIJKLMNOPQRSTUVWXYZ"

// One copy of a panorama. `legend` gives the letter of each star on it, by its place in the list.
pub type Picture { marks: Map<Position, u8> = Map(), pub readonly legend: List<(u8, Int)> = [] }
  // Each star has a capital of its own, and each mark is explained by the legend.
  claim every i, entry in @legend {
    entry.0 is 'A'..='Z' and every earlier in 0..i { @legend[earlier].0 != entry.0 }
  }
  claim every _, letter in @marks {
    any entry in @legend { entry.0 == letter }
  }

// All of one spot's pictures. There's always one, so that a spot with no tracks is still shown.
pub type Album { pub readonly pictures: List<Picture> = [Picture {}] }

pub fn Album.new() -> Album { Album {} }

// Whether the star is in this cell at some watched minute.
spec fn passes_through(track: Track, mask: Mask, cell: Position) -> Bool {
  any seen in track {
    seen is some(direction) and mask.position_of(direction) == cell
  }
}

// Whether every letter that `earlier` had is still there, and still stands for the same star.
spec fn Picture.keeps(self, earlier: Picture) -> Bool {
  @legend.size >= earlier.legend.size
    and @legend[..earlier.legend.size] == earlier.legend
    and every cell: Position {
      every entry in earlier.legend {
        (@marks.get(cell) == entry.0) == (earlier.marks.get(cell) == entry.0)
      }
    }
}

// Whether the legend ends with this star, and its letter is in just the cells that it passes
// through.
spec fn Picture.ends_with(self, star: Int, track: Track, mask: Mask) -> Bool {
  @legend.last() is some((letter, last_star)) and last_star == star and every cell: Position {
    (@marks.get(cell) == letter) == passes_through(track, mask, cell)
  }
}

// Puts a track on the first picture where it covers no other, or else on a new one.
pub fn Album.add(edit self, mask: Mask, star: Int, name: Str, track: Track) {
  // No track hides another.
  claim @pictures.size >= old @pictures.size
  claim every i, earlier in old @pictures { @pictures[i].keeps(earlier) }

  // A star that's ever up is drawn whole, on one picture.
  claim if any seen in track { seen is some(direction) and direction.altitude >= 0 } {
    any picture in @pictures { picture.ends_with(star, track, mask) }
  } else {
    identical(self, old self)
  }

  cells = cells_of(track, mask)
  if cells.is_empty() { return }

  at = @pictures.find_where(picture => picture.has_room_for(cells)) else @pictures.size
  if at == @pictures.size { @pictures.push(Picture {}) }
  @pictures[at].add(star, name, cells)
}

fn cells_of(track: Track, mask: Mask) -> List<Position> {
  claim every cell: Position { result.has(cell) == passes_through(track, mask, cell) }
  claim result.is_empty()
    != any seen in track { seen is some(direction) and direction.altitude >= 0 }

  var cells = track.filter_map(seen => mask.position_of(try seen))
  cells.dedup()
  cells
}

fn Picture.add(edit self, star: Int, name: Str, cells: [Position]) {
  proved require every cell in cells { not @marks.has(cell) }

  claim @keeps(old self)
  claim @legend.last() is some((letter, last_star))
    and last_star == star
    and every cell: Position { (@marks.get(cell) == letter) == cells.has(cell) }

  letter = @free_letter(name)
  @legend.push((letter, star))
  for done, cell in cells {
    invariant every other: Position {
      @marks.get(other)
        == if cells[..done].has(other) { some(letter) } else { (old @marks).get(other) }
    }

    @marks[cell] = letter
  }
}

fn Picture.has_room_for(self, cells: [Position]) -> Bool {
  @legend.size < alphabet.size and not cells.any(cell => @marks.has(cell))
}

// Prefers a letter of the star's own name, which is easier to remember.
fn Picture.free_letter(self, name: Str) -> u8 {
  candidates = name.upper_ascii() + alphabet
  candidates.bytes.first_where(
    letter => letter is 'A'..='Z' and not @legend.any(((used, _)) => used == letter)
  ) else panic("a picture with room has a free letter")
}

pub fn Picture.draw(self, spot: Sketch) -> Text {
  var text = ""
  for row, band in reverse spot.mask.rows {
    height = if band.floor % degree == 0 { "{band.floor / degree}" } else { "" }
    text.add("{height.pad_start(2)} |")
    for column in 0..band.cells.size { text.push_char(@glyph(spot, Position { row, column })) }
    text.add("|\n")
  }

  text + "   +{"-".repeat(spot.mask.columns.count)}+\n    {bearing_line(spot)}\n"
}

fn Picture.glyph(self, spot: Sketch, at: Position) -> Char {
  // A track is in capitals just where the mask is open, as the list is.
  claim if @marks.get(at) is some(letter) {
    is_open = spot.mask.rows[at.row].cells[at.column] is none
    Int(result) == if is_open { Int(letter) } else { Int(letter) - 'A' + 'a' }
  }

  cell = spot.mask.rows[at.row].cells[at.column]
  if @marks.get(at) is some(letter) {
    Char(if cell is none { letter } else { letter.lower_ascii() })
  } else if cell is some(:glare) {
    ':'
  } else {
    spot.glyphs[at.row][at.column]
  }
}

fn bearing_line(spot: Sketch) -> Text {
  var line = ""
  for label in spot.labels { line = line.pad_end(label.column) + label.text }
  line
}
