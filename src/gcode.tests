test "a line is sent in capitals, without comments, and with a point in each length" {
  for (line, sent) in [
    ("g01x10y-.5 f100 (rough) ; (pass 1)", "G1 X10. Y-0.5 F100."),
    ("N0010 G90 G00 G21 G17 G40 G49 G80 G94 G55", "N10 G0 G17 G21 G40 G49 G55 G80 G90 G94"),
    ("\tG02 X +1.25000 Y0 I-0.0001 J9999.9999 ", "G2 X1.25 Y0. I-0.0001 J9999.9999"),
    ("G3 X100 R-0", "G3 X100. R0."),
    ("M06 T01", "T1 M6"),
    ("G43 H2 Z.2 S1200. M03 M08", "G43 Z0.2 H2 S1200 M3 M8"),
    ("G28 G91 Z0", "G91 G28 Z0."),
    ("(a; b) G20 M4 (é)", "G20 M4"),
    ("M5 M9 M30", "M5 M9 M30"),
    ("M2", "M2"),
    ("M00 (clear the chips)", "M0"),
    ("m0 n5;", "N5 M0"),
    ("N80 M01", "N80 M1"),
    ("n5 g04 p0500", "N5 G4 P500"),
    ("X2 G4", "G4 X2."),
    ("G98 G83 X10 Y10 Z-8 R2 Q3 F100", "G98 G83 X10. Y10. Z-8. R2. Q3. F100."),
    ("G98 G91 Y10 L3", "G91 G98 Y10. L3"),
    ("p200 r2 z-8 g82 g99", "G99 G82 Z-8. R2. P200"),
    ("X40;", "X40."),
    ("X40 ;; (across)", "X40."),
    ("X40 (across; slowly)", "X40."),
    ("X40;\t(a; X5)(b) ; ", "X40."),
    (";", ""),
    ("O1001 (bracket)", ""),
    ("%", ""),
    ("", ""),
  ] {
    expect parse(line).text() == sent
  }
}

test "a line outside the subset is refused" {
  for (line, reason) in [
    ("G", Unreadable.number),
    ("G1.2.3", :number),
    ("X.", :number),
    ("X1.2.3", :number),
    ("X1-", :number),
    ("X0.00001", :number),
    ("X10000", :number),
    ("X99999999999999999999999", :number),
    ("F-1", :number),
    ("Q0", :number),
    ("Q-1", :number),
    ("L-1", :number),
    ("L1.5", :number),
    ("L10000", :number),
    ("T-1", :number),
    ("S100000", :number),
    ("G4 P1.", :dwell_time),
    ("G4 P0.5", :dwell_time),
    ("G4 P-1", :dwell_time),
    ("G4 P100000", :dwell_time),
    ("O7 G4 P1", :numbered_dwell),
    ("O7 M0", :numbered_stop),
    ("G4 G4 P1", :repeat),
    ("M0 M00", :repeat),
    ("M0 M1", :repeat),
    ("X1 X2", :repeat),
    ("G0 G1", :repeat),
    ("G20 G21", :repeat),
    ("G98 G99", :repeat),
    ("G81 G85", :repeat),
    ("G0 (to the start", :comment),
    ("/G0 X1", :character),
    ("X1 0", :character),
    ("#1=5", :character),
    ("X4;0", :semicolon),
    (";O5", :semicolon),
    ("X40;%", :semicolon),
    ("X40; (across", :semicolon),
  ] {
    expect parse(line) fails Unreadable(found) and found == reason
  }
}

test "the refusal of an unknown code names it" {
  for (line, word) in [
    ("G84 X1 Z-1", "G84"),
    ("x1 g 74", "G74"),
    ("G18", "G18"),
    ("M98", "M98"),
    ("M07", "M7"),
    ("M100", "M100"),
    ("M0.1", "M0.1"),
    ("K", "K"),
    ("A90", "A90"),
    ("X1e2", "E2"),
    ("G54.1", "G54.1"),
    ("G84.2", "G84.2"),
  ] {
    expect parse(line) fails UnknownCode(code) and code.explanation().ends_with(": {word}")
  }
}

test "a letter O for a zero, or a line break that's only a CR, is refused and not misread" {
  line = each("G0 Z1O0", "G1 Z-1.O5", "G0 Z5\rX40", "X40 ; slot\rG0 Z5")
  expect parse(line) fails Unreadable(_)
}

test "what's written reads back the same" (block: Block) { expect parse(block.text()) == block }

test "any bytes are either refused, or read as something that can be written" (line: List<u8>) {
  block = parse(line) catch _ { return }
  expect parse(block.text()) == block
}

// This is why no file of 30 MiB is too big.
test "no line is sent as more than twice its size, however tightly it's written" (block: Block) {
  sent = block.text()
  words = sent.words().map(word => word.trim_suffix("."))
  tight =
    words.map(word => if word.contains(".") { without_leading_zero(word) } else { word }).join("")
  expect parse(tight) == block and sent.size <= 2 * tight.size
}

fn without_leading_zero(word: Str) -> Text {
  word[..1] + word[1..].replace("-0.", "-.").trim_prefix("0")
}

// ## Nothing that the operator wrote is lost

table Piece      | written: Str {
  label          | "N7"
  motion         | "G1"
  x              | "X1.5"
  z              | "Z1."
  program_number | "O5"
  space          | " "
  line_break     | "\r"
  comment_start  | "("
  comment_end    | ")"
  block_end      | ";"
}

type Pieces = List<Piece> where it.size <= 8

// Returns the words outside a line's parentheses, apart from a program's number at its start.
fn words_shown(line: Str) -> Set<Text> {
  var code = "", in_comment = false
  for character in line.chars {
    match character {
      ')' if in_comment => in_comment = false
      _ if in_comment => {}
      '(' => in_comment = true
      ';' => code.add(" ")
      'A'..='Z' => code.add(" {character}")
      else => code.push_char(character)
    }
  }

  words = code.words().map(word => Text(word))
  Set.of(if words.first() == "O5" { words[1..] } else { words[..] })
}

fn expect_nothing_lost(pieces: [Piece]) {
  source = pieces.map(piece => piece.written).join("")
  sent = parse(source).text() catch _ { return }
  expect source.split('\r').filter(shown => not shown.is_blank()).size <= 1
  expect Set.of(sent.words().map(word => Text(word))) == words_shown(source)
}

test "what's accepted is one line in an editor, and is sent with each of its words" (
  pieces: Pieces,
) {
  expect_nothing_lost(pieces)
}

test "no line of five pieces loses a word" {
  count = Piece.all.size
  for number in 0..count.pow(5) {
    expect_nothing_lost(List.filled_by(5, place => Piece.all[number / count.pow(place) % count]))
  }
}
