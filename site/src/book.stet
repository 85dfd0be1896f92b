// The book: sixteen kolam from small to large, of which the first four teach the rules.
import ./kolam { Kolam }
import ./logic
import ./picture

pub const chapters: List<Text> = [
  "First strokes", "The doorstep", "The courtyard", "Festival morning",
]

pub const chapter_size = 4

pub data Pattern { title: Text, lesson: Text?, kolam: Kolam }

// The book is a constant, so a puzzle that hasn't exactly one answer stops the build.
fn pattern(title: Str, drawing: Str, lesson: Text? = none) -> Pattern {
  kolam =
    Kolam.of(picture.read_puzzle(drawing), logic.deepest) else panic("{title} can't be solved")
  Pattern { title, lesson, kolam }
}

pub const patterns: List<Pattern> = [
  pattern(
    "Jasmine",
    """
      .   .   o   .   .
      .   .   .   .   .
      o   .   o   .   o
      .   .   .   .   .
      .   .   o   .   .
      """,
    lesson: "Each small diamond is an open gap. Tap it once for a crossing, and again for a pair of turns. Join these five dots with one closed line.",
  ),
  pattern(
    "Two Garlands",
    """
      o   .   3   .   o
      .   .   .   .   .
      1   .   4   .   1
      .   .   .   .   .
      o   .   3   .   o
      """,
    lesson: "A number on a dot counts the crossings beside it. Its other gaps hold turns. Start with the 4.",
  ),
  pattern(
    "Clay Lamp",
    """
      2   .   3   .   2
      .   .   .   .   .
      2   .   o   .   o
      .   .   .   .   .
      1   .   3   .   1
      """,
    lesson: "The numbers settle all but one of these gaps. For the last, follow the colors: no loop may close while it leaves the rest out.",
  ),
  pattern(
    "Pinwheel",
    """
      o   .   o   ↗1  o
      .   .   .   .   .
      o   ↖4  4   ↘4  o
      .   .   .   .   .
      o   ↙1  o   .   o
      """,
    lesson: "Follow the arrow of the top 1 round the corner dot. The line may pass just one gap before it’s back at the mark, so that gap holds turns. Tap any mark to count along its line.",
  ),
  pattern(
    "Lotus Bud",
    """
      .   .   .   .   o   .   .   .   .
      .   .   .   .   .   .   .   .   .
      .   .   o   .   4   .   o   .   .
      .   .   .   .   .   .   ↘6  .   .
      o   .   o   .   2   .   o   .   o
      .   .   .   .   ↘4  .   .   .   .
      .   .   o   .   o   .   o   .   .
      .   .   .   .   .   .   .   .   .
      .   .   .   .   o   .   .   .   .
      """,
  ),
  pattern(
    "Sparrow",
    """
      .   .   .   .   o   .   .   .   .
      .   .   .   .   .   .   .   .   .
      .   .   o   .   o   .   o   .   .
      .   .   .   .   .   .   ↗6  .   .
      o   .   o   .   o   .   4   .   o
      .   .   ↙6  .   .   .   .   .   .
      .   .   o   .   o   .   o   .   .
      .   .   .   .   .   .   .   .   .
      .   .   .   .   o   .   .   .   .
      """,
  ),
  pattern(
    "Mango Leaves",
    """
      o   .   o   .   o   .   3   .   o
      .   .   .   .   .   .   .   .   .
      3   .   o   ↖5  4   .   o   .   o
      .   .   .   .   .   .   .   .   .
      1   .   o   .   o   ↗2  o   .   o
      """,
  ),
  pattern(
    "Temple Bell",
    """
      .   .   .   .   .   .   o   .   .   .   .   .   .
      .   .   .   .   .   .   .   .   .   .   .   .   .
      .   .   .   .   o   ↖5  4   .   2   .   .   .   .
      .   .   .   .   .   .   .   .   .   .   .   .   .
      .   .   o   .   o   .   2   .   o   ↗8  o   .   .
      .   .   .   .   .   .   .   .   .   .   .   .   .
      o   .   o   .   o   .   4   .   o   .   o   .   o
      .   .   ↖6  .   .   .   .   .   .   .   .   .   .
      .   .   o   .   2   .   o   .   o   .   o   .   .
      .   .   .   .   .   .   .   .   ↖3  .   .   .   .
      .   .   .   .   2   .   o   .   o   .   .   .   .
      .   .   .   .   .   .   .   .   .   .   .   .   .
      .   .   .   .   .   .   o   .   .   .   .   .   .
      """,
  ),
  pattern(
    "Palm Mat",
    """
      o   .   o   .   o   .   o   .   o
      .   .   ↖2  .   .   .   ↖2  .   .
      o   .   o   .   4   .   o   .   o
      .   .   .   .   .   .   .   .   .
      o   .   o   .   o   .   o   .   o
      .   .   ↖8  .   .   .   ↖8  .   .
      3   .   o   .   4   .   o   .   3
      .   .   .   .   .   .   .   .   .
      o   .   o   .   o   .   3   .   o
      """,
  ),
  pattern(
    "Marigold",
    """
      .   .   o   .   o   .   o   .   .
      .   .   .   .   .   .   .   .   .
      o   .   o   ↙7  4   .   3   .   o
      .   .   .   .   .   .   .   .   .
      o   ↙2  o   .   o   ↘6  o   .   1
      .   .   .   .   .   .   .   .   .
      o   .   o   ↙7  4   .   o   .   o
      .   .   .   .   .   .   .   .   .
      .   .   o   .   1   .   o   .   .
      """,
  ),
  pattern(
    "Morning Star",
    """
      .   .   .   .   .   .   o   .   .   .   .   .   .
      .   .   .   .   .   .   .   .   .   .   .   .   .
      .   .   .   .   o   .   o   .   o   .   .   .   .
      .   .   .   .   .   .   ↗4  .   .   .   .   .   .
      .   .   o   .   3   .   4   .   o   .   o   .   .
      .   .   .   .   .   .   .   .   .   .   .   .   .
      o   .   o   .   o   ↖8  4   .   o   ↗4  o   .   o
      .   .   .   .   .   .   .   .   .   .   .   .   .
      .   .   o   .   o   .   o   ↘7  o   .   o   .   .
      .   .   .   .   .   .   .   .   .   .   .   .   .
      .   .   .   .   1   .   2   .   o   .   .   .   .
      .   .   .   .   .   .   .   .   .   .   .   .   .
      .   .   .   .   .   .   o   .   .   .   .   .   .
      """,
  ),
  pattern(
    "Monsoon",
    """
      2   .   2   ↗2  o   .   o   .   o
      .   .   .   .   .   .   .   .   .
      o   .   3   .   1   .   o   .   o
      ↘8  .   .   .   .   .   ↗5  .   .
      2   .   o   .   o   .   o   .   2
      .   .   .   .   .   .   .   .   .
      o   .   o   .   1   .   3   .   3
      .   .   .   .   .   .   .   .   .
      2   .   o   .   o   ↙2  o   .   2
      """,
  ),
  pattern(
    "Fish Pond",
    """
      .   .   2   .   3   .   o   .   o   ↗7  o   .   .
      .   .   .   .   .   .   .   .   .   .   .   .   .
      o   .   2   .   o   .   4   .   o   .   o   .   o
      .   .   .   .   .   .   ↙10 .   .   .   .   .   .
      o   .   o   ↖6  o   .   4   .   o   .   o   ↘2  o
      .   .   .   .   .   .   .   .   .   .   .   .   .
      o   .   o   .   o   .   4   .   o   .   o   .   o
      .   .   .   .   .   .   .   .   .   .   ↖5  .   .
      .   .   o   ↙7  o   .   o   .   o   .   o   .   .
      """,
  ),
  pattern(
    "Chariot",
    """
      .   .   .   .   1   .   o   .   o   .   .   .   .
      .   .   .   .   .   .   .   .   .   .   .   .   .
      .   .   .   .   1   .   o   ↗2  o   .   .   .   .
      .   .   .   .   .   .   .   .   .   .   .   .   .
      o   ↖4  3   .   3   .   o   .   3   .   o   ↘4  o
      .   .   .   .   .   .   .   .   .   .   .   .   .
      o   .   o   .   4   .   4   .   o   .   o   .   o
      .   .   .   .   ↙3  .   .   .   ↘3  .   .   .   .
      o   .   o   .   o   .   o   .   o   .   o   .   o
      .   .   .   .   .   .   .   .   .   .   .   .   .
      .   .   .   .   o   ↙2  o   .   1   .   .   .   .
      .   .   .   .   .   .   .   .   .   .   .   .   .
      .   .   .   .   o   .   o   .   1   .   .   .   .
      """,
  ),
  pattern(
    "Conch",
    """
      .   .   .   .   o   .   o   .   o   .   .   .   .
      .   .   .   .   .   .   ↗4  .   .   .   .   .   .
      .   .   2   .   o   .   3   .   2   .   o   .   .
      .   .   .   .   .   .   .   .   .   .   .   .   .
      o   .   3   .   o   .   4   ↗5  o   .   o   .   o
      .   .   .   .   .   .   .   .   .   .   .   .   .
      o   .   o   ↙7  o   .   2   .   o   ↘7  3   .   o
      .   .   .   .   .   .   .   .   .   .   .   .   .
      o   .   4   .   o   ↖5  4   .   o   .   3   .   o
      .   .   .   .   .   .   .   .   .   .   .   .   .
      .   .   o   .   2   .   3   .   o   .   2   .   .
      .   .   .   .   .   .   ↙4  .   .   .   .   .   .
      .   .   .   .   o   .   o   .   o   .   .   .   .
      """,
  ),
  pattern(
    "Pongal",
    """
      .   .   o   .   o   .   o   .   o   .   o   .   .
      .   .   .   .   .   .   .   .   .   .   .   .   .
      o   ↗6  3   .   o   .   o   .   3   .   o   .   o
      .   .   .   .   .   .   .   .   .   .   .   .   ↖8
      o   .   o   .   4   .   4   .   4   .   o   .   o
      .   .   .   .   .   .   .   .   .   .   .   .   .
      o   .   4   .   o   .   4   ↗10 o   .   4   .   o
      .   .   .   .   .   .   .   .   .   .   .   .   .
      3   .   o   .   4   .   o   .   o   .   o   .   o
      ↙8  .   .   .   ↙5  .   .   .   ↘5  .   .   .   .
      o   .   o   .   o   .   o   .   o   .   o   ↖6  o
      .   .   .   .   .   .   ↘2  .   .   .   .   .   .
      .   .   o   .   o   .   o   .   o   .   o   .   .
      """,
  ),
]
