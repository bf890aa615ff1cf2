// Reads a screen back as a player would, from its characters and colors alone.
import extra/tui { Frame, Style }
import ./bounce { Dive, Landing }
import ./cards { Cards, Seat, Team }

pub fn lines_of(frame: Frame) -> List<Text> {
  frame.text().lines().map(line => Text(line.trim_end()))
}

// Some characters in one style, with no space among them.
data Word { text: Text, column: Int, row: Int, style: Style }

fn Word.middle(self) -> Int { @column + @text.char_count() / 2 }

// The column after its last.
fn Word.end(self) -> Int { @column + @text.char_count() }

// Whether this comes straight after the other, with no space between them.
fn Word.follows(self, other: Word) -> Bool { @row == other.row and @column == other.end() }

pub type Screen { lines: List<List<Char>>, words: List<Word> }

pub fn Screen.new(frame: Frame) -> Screen {
  var words = List<Word>()
  for row, runs in frame.runs() {
    var column = 0
    for run in runs {
      var start = column
      for text in run.text.split(' ') {
        if not text.is_empty() {
          words.push(Word { text, column: start, row, style: run.style })
        }

        start += text.char_count() + 1
      }

      column += run.text.char_count()
    }
  }

  words.sort_by(word => word.column)
  Screen { lines: frame.text().lines().map(line => line.pad_end(80).char_list()), words }
}

fn Screen.text_at(self, row: Int, left: Int, width: Int) -> Text {
  @lines[row][left..left + width].map(char => "{char}").join("")
}

// The whole numbers in a text, from left to right.
fn numbers_in(text: Str) -> List<Int> { text.words().filter_map(word => word.to_int()) }

// Pip, Bruno and Marge each have a third of rows 1 to 3.
fn Screen.panel_line(self, seat: Seat, row: Int) -> Text { @text_at(row, 27 * (seat - 1) + 1, 24) }

pub fn Screen.face_up(self, seat: Seat) -> Cards {
  var found = Cards {}
  for diver in numbers_in(@panel_line(seat, 2)) { found.add(Team { diver, size: 1 }) }
  found
}

pub fn Screen.face_down(self, seat: Seat) -> Int { @panel_line(seat, 2).count("▒") }

// The opponents whose panels have a heavy border.
pub fn Screen.heavy_panels(self) -> List<Int> {
  [1, 2, 3].filter(seat => @lines[1][27 * (seat - 1)] == '┏')
}

// The words at the bottom right of each panel, such as "played 7". They're empty if it has none.
pub fn Screen.last_moves(self) -> List<Text> {
  [1, 2, 3].map(seat => {
    words = @panel_line(seat, 3).replace("─", " ").replace("━", " ").words().map(word => Text(word))
    words[2..].join(" ")  // The first two are the count of cards.
  })
}

// The number in "3 cards".
pub fn Screen.hand_size(self, seat: Seat) -> Int {
  numbers_in(if seat == 0 { @text_at(0, 50, 30) } else { @panel_line(seat, 3) })[0]
}

// The number in "3 points".
pub fn Screen.points(self, seat: Seat) -> Int {
  if seat == 0 { numbers_in(@text_at(0, 50, 30))[1] } else { numbers_in(@panel_line(seat, 1))[0] }
}

// The words in this seat's row of the scores.
pub fn Screen.score_row(self, seat: Seat) -> List<Text> {
  @text_at(7 + seat, 13, 54).words().map(word => Text(word))
}

// The line under the scores that says who's ahead.
pub fn Screen.verdict(self) -> Text { @text_at(12, 13, 54).trim() }

// Your hand and the pool have eight columns for each diver.
fn Screen.cards_in_row(self, row: Int, count: fn(Str) -> Int) -> Cards {
  var found = Cards {}
  for at in 0..10 { found.counts[at] = count(@text_at(row, 8 * at, 8)) }
  found
}

pub fn Screen.your_hand(self) -> Cards {
  @cards_in_row(21, text => text.count("○") + text.count("●"))
}

// The divers in your hand whose cards are faint.
pub fn Screen.faint_divers(self) -> List<Int> {
  @words.filter(word => word.row == 18 and word.style.dim).filter_map(word => word.text.to_int())
}

// Your cards that are marked like "2 seen".
pub fn Screen.seen(self) -> Cards {
  @cards_in_row(22, text => [1, 2, 3, 4].first_where(n => text.contains("{n} seen")) else 0)
}

pub fn Screen.pool(self) -> Cards { @cards_in_row(15, text => text.count("●")) }

// Each diver on the board from left to right, and the seat whose color it wears.
pub fn Screen.divers_on_board(self) -> List<(Int, Int)> { @divers_between(0, 63) }

// What the reader finds where these teams are drawn.
pub fn divers_of(dives: [Dive]) -> List<(Int, Int)> {
  dives.flat_map(dive => List.filled(dive.team.size, (Int(dive.team.diver), Int(dive.owner))))
}

// The divers beside the board, who are waiting to jump.
pub fn Screen.divers_waiting(self) -> List<(Int, Int)> { @divers_between(63, 80) }

fn Screen.divers_between(self, left: Int, end: Int) -> List<(Int, Int)> {
  colors: List<tui.Color> = [:green, :magenta, :red, :cyan]
  @words
    .filter(word => word.style.reverse and 4 <= word.row <= 10 and left <= word.column < end)
    .map(word => (numbers_in(word.text)[0], colors.find(word.style.color) else panic("no owner")))
}

fn Screen.arrow_words(self) -> List<Word> {
  @words.filter(
    word => word.row <= 10 and (word.text.starts_with("↑") or word.text.starts_with("↓"))
  )
}

// The number in each "hit 6", or the bare number.
fn Screen.hit_words(self) -> List<Word> {
  @words.filter(word => word.row <= 10 and word.style.dim and word.text.to_int() is not none)
}

// Each arrow from left to right, with the weight that's written under its team. An arrow is
// centered on its team, unless it shares that place with a hit beside it.
pub fn Screen.arrows(self) -> List<(Int, Landing)> {
  @arrow_words().map(arrow => {
    (left, end) = if @hit_words().first_where(hit => hit.follows(arrow)) is some(hit) {
      (arrow.column, hit.end())
    } else {
      (arrow.middle(), arrow.middle() + 1)
    }

    weight = @words.first_where(word => word.row == 12 and left <= word.middle() < end)
      else panic("an arrow has no team below it")
    (numbers_in(weight.text)[0], if arrow.text.starts_with("↑") { Landing.home } else { :pool })
  })
}

// The hits from left to right. Each has to be above its own arrow or beside it, and clear of the
// next.
pub fn Screen.hits(self) -> List<Int> {
  (arrows, hits) = (@arrow_words(), @hit_words())
  for at, hit in hits {
    arrow = arrows.get(at) else panic("a hit has no arrow")
    is_above = hit.row == arrow.row - 1 and (hit.column - arrow.middle()).abs() <= 2
    if not (is_above or hit.follows(arrow)) { panic("a hit isn't by its arrow") }
    if arrows.any(next => next.follows(hit)) { panic("a hit runs into an arrow") }
  }

  hits.map(hit => numbers_in(hit.text)[0])
}

// The characters of another screen that this one has written over, other than with an arrow.
pub fn Screen.covered_in(self, other: Screen) -> List<Char> {
  var covered = List<Char>()
  arrows = @arrow_words()
  for row, line in other.lines {
    for column, char in line {
      if char == ' ' or char == @lines[row][column] { continue }
      if not arrows.any(arrow => arrow.row == row and arrow.column <= column < arrow.end()) {
        covered.push(char)
      }
    }
  }

  covered
}

// The weight and the owner that are written under each team, from left to right.
pub fn Screen.labels(self) -> List<(Int, Text)> {
  owners = @text_at(13, 2, 61).words().map(word => Text(word))
  weights = numbers_in(@text_at(12, 2, 61))
  List.filled_by(weights.size, at => (weights[at], owners[at]))
}

pub fn Screen.has_splash(self) -> Bool { @text_at(13, 0, 80).contains("\\|/") }

// The seats that have a diver's legs dangling over their cards.
pub fn Screen.seats_landed_on(self) -> List<Int> {
  lines = [@text_at(21, 0, 80), @panel_line(1, 3), @panel_line(2, 3), @panel_line(3, 3)]
  [0, 1, 2, 3].filter(seat => lines[seat].contains("| |"))
}

// The two lines between the pool and your hand.
pub fn Screen.message(self) -> Text { "{@text_at(16, 0, 80).trim()} {@text_at(17, 0, 80).trim()}" }

// What the bottom line says that the keys do, such as "pass" for "p pass".
pub fn Screen.actions_offered(self) -> List<Text> {
  @words.filter(word => word.row == 23 and word.style.dim).map(word => word.text)
}

// The keys that it names, such as "p".
pub fn Screen.keys_offered(self) -> List<Text> {
  @words.filter(word => word.row == 23 and word.style.bold).map(word => word.text)
}

// One row of the log's list, as its characters show it.
pub data Listed { number: Int, is_selected: Bool, stands_out: Bool, words: Text }

pub fn Screen.listed(self) -> List<Listed> {
  List.filled_by(13, at => 10 + at).filter_map(row => Listed {
    number: try @text_at(row, 1, 4).trim().to_int(),
    is_selected: @lines[row][0] == '>',
    stands_out: @lines[row][6] == '•',
    words: @text_at(row, 8, 72).trim(),
  })
}

pub fn Screen.rule_above_list(self) -> Text { @text_at(9, 0, 80) }

pub fn Screen.heading(self) -> Text { @text_at(0, 0, 80).trim() }

pub fn Screen.key_line(self) -> Text { @text_at(23, 0, 80).trim() }

// The table above the log's list: a row for each hand, and then the board and the pool. Runs of
// spaces are closed up.
pub fn Screen.logged_table(self) -> List<Text> {
  [(1, 1), (2, 1), (3, 1), (4, 1), (5, 3), (8, 1)].map(((top, height)) => {
    rows = List.filled_by(height, at => @text_at(top + at, 0, 80)).join(" ")
    rows.words().list().join(" ")
  })
}
