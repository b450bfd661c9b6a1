// Words that Vi passes over, such as "maybe" and "that's right".
import random
import ./lines
import ./playing { last_reply, lost_at, replies, reply_without_change }
import ./rambling { any_line }

test "nobody is called Maybe Edna or Right, and the statements keep those words" {
  said = replies(
    """
      Maybe Edna is my aunt
      that's right, she is my aunt
      okay, perhaps that is Edna's son
      statements
      """,
    seed: 16,
  )
  expect said[0].starts_with("Quite right. Ann's mother was Philippa, ")
  expect said[1].starts_with("Oh, that's Honoria, ")
    and said[2].starts_with("Oh, that's Cuthbert, ")
  expect said[3].lines()[2..] == [
    `  3. Ann: "Maybe Edna is my aunt"`,
    `  4. Ben, of Honoria: "that's right, she is my aunt"`,
    `  5. Ann, of Cuthbert: "okay, perhaps that is Edna's son"`,
  ]
}

// What Vi takes the line to mean while she's asking about a man, or else why she can't follow it.
fn understood(line: Str) -> (lines.Line?, lines.Confusion?) {
  (lines.parse(line, [:male]), none) catch confusion { (none, confusion) }
}

test "a word that Vi passes over makes no difference, wherever it stands in a line" {
  word = each("probably", "maybe", "perhaps", "possibly", "okay", "ok", "yes")
  typed = each(copy word, word.upper_ascii(), word[..1].upper_ascii() + word[1..])
  var rng = random.new(1)
  for _ in 0..20 {
    line = any_line(edit rng, [])
    expect understood("{typed}, {line}") == understood(line)
    expect understood("{line}, {typed}.") == understood(line)
    parts = line.words().map(part => copy part)
    for at in 0..=parts.size {
      expect understood((parts[..at] + [typed] + parts[at..]).join(" ")) == understood(line)
    }
  }
}

test "'that's right' makes no difference to the remark after it" {
  opening = each(
    "that's right,",
    "That is right.",
    "that’s right",
    "THAT'S RIGHT!",
    "Yes, that's right, and",
    "Vi, I think that is right:",
    "that's right, Vi,",
    "that's right, that's right, I think",
  )
  var rng = random.new(1)
  for line in List.filled_by(60, _ => any_line(edit rng, [])) {
    if understood(line).0 is some(:remark(_)) {
      expect understood("{opening} {line}") == understood(line)
    }
  }

  for line in [
    "he is Edna's brother",
    "Tom and I are cousins",
    "Edna's mother is Rose",
    "I'm 40",
    "Tom is my uncle?",
    "Tom is my lodger",
    "my half mother is Rose",
    "those are Edna's parents",
  ] {
    expect understood("{opening} {line}") == understood(line)
  }
}

test "with no remark after it, 'that's right' adds nobody called Right" {
  opening = each("that's right", "Yes, that is right", "that's right, that's right")
  rest = each("", ".", ", Edna's brother", ". Edna's brother?", ", who is my aunt", "! 40", ", Tom")
  expect reply_without_change(opening + rest) == lost_at("right")
}

expect reply_without_change("THAT'S RIGHT, EDNA'S BROTHER") == lost_at("RIGHT")

test "somebody can still be called Right" {
  line = each("that is Right", "that's Right, Edna's brother", "Right is my uncle")
  expect last_reply(line).starts_with("Oh, that's Right, ")
}
