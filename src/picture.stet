// Draws tracks on a spot's panorama.
import ./angles { degree }
import ./mask { Mask, Position }
import ./night { Track }
import ./sketch { Sketch }

const alphabet = "ABCDEFGHIJKLMNOPQRSTUVWXYZ"

// One copy of a panorama. `legend` gives the letter of each star on it, by its place in the list.
pub type Picture { marks: Map<Position, u8> = Map(), pub readonly legend: List<(u8, Int)> = [] }

// All of one spot's pictures. There's always one, so that a spot with no tracks is still shown.
pub type Album { pub readonly pictures: List<Picture> = [Picture {}] }

pub fn Album.new() -> Album { Album {} }

// Puts a track on the first picture where it covers no other, or else on a new one.
pub fn Album.add(edit self, mask: Mask, star: Int, name: Str, track: Track) {
  var cells = track.filter_map(seen => mask.position_of(try seen))
  cells.dedup()
  if cells.is_empty() { return }

  at = @pictures.find_where(picture => picture.has_room_for(cells)) else @pictures.size
  if at == @pictures.size { @pictures.push(Picture {}) }

  edit picture = @pictures[at]
  letter = picture.free_letter(name)
  picture.legend.push((letter, star))
  for cell in cells { picture.marks[cell] = letter }
}

fn Picture.has_room_for(self, cells: [Position]) -> Bool {
  @legend.size < alphabet.size and not cells.any(cell => @marks.has(cell))
}

// Prefers a letter of the star's own name, which is easier to remember.
fn Picture.free_letter(self, name: Str) -> u8 {
  candidates = name.upper_ascii() + alphabet
  candidates.bytes.first_where(
    letter => letter is 'A'..='Z' and not @legend.any(((used, _)) => used == letter)
  ) else panic("a picture with room has a free letter")
}

pub fn Picture.draw(self, spot: Sketch) -> Text {
  var text = ""
  for row, band in reverse spot.mask.rows {
    height = if band.floor % degree == 0 { "{band.floor / degree}" } else { "" }
    text.add("{height.pad_start(2)} |")
    for column in 0..band.cells.size { text.push_char(@glyph(spot, Position { row, column })) }
    text.add("|\n")
  }

  text + "   +{"-".repeat(spot.mask.columns.count)}+\n    {bearing_line(spot)}\n"
}

fn Picture.glyph(self, spot: Sketch, at: Position) -> Char {
  cell = spot.mask.rows[at.row].cells[at.column]
  if @marks.get(at) is some(letter) {
    Char(if cell is none { letter } else { letter.lower_ascii() })
  } else if cell is some(:glare) {
    ':'
  } else {
    spot.glyphs[at.row][at.column]
  }
}

fn bearing_line(spot: Sketch) -> Text {
  var line = ""
  for label in spot.labels { line = line.pad_end(label.column) + label.text }
  line
}
