// Figures written as text, with a word for each point of the grid, starting at the top left dot.
//
//     o  x  o      `o` is a dot, and `x` is a crossing.
//     -  .  .      `-` or `|` is a pair of turns.
//     o  .  o      `.` is an open gap, or nothing at all.
import ./figure { Figure, Mark }
import ./grid { Coordinate, Dot, Point }

// The pictures are all written in the source, so a bad one is a bug.
pub fn words(picture: Str) -> List<(Point, Text)> {
  var found = List<(Point, Text)>()
  for row, line in picture.lines() {
    for column, word in line.split(' ').filter(word => not word.is_empty()) {
      point = Point { x: Coordinate(column + 1), y: Coordinate(row + 1) }
      if word != "." { found.push((point, word)) }
    }
  }

  found
}

pub fn read_figure(picture: Str) -> Figure {
  written = words(picture)
  var figure = Figure(written.filter_map(((point, _)) => Dot.of(point)))
  for (point, word) in written { figure.set(point, mark_of(word)) }

  figure
}

table mark_of(word: Str) -> Mark {
  "x"        => :crossing
  "-" or "|" => :turns
  else       => :open
}
