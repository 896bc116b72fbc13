import ./monospace
import ./pictures { by_hand, dotted_right, keeping, picture }

fn concert_program() -> Ruler {
  keeping(by_hand(width: 40, zone: 4, [Stop { at: 16 }, Stop { at: 26 }, dotted_right(40)]))
}

test "a ruler only keeps its columns if it's asked to" {
  text = "Pictures at an Exhibition\tM. Ito\t\t33"
  not_asked = by_hand(width: 40, zone: 4, concert_program().stops)
  expect picture(not_asked, [text]) == "Pictures at an Exhibition M. Ito  . . 33"
  expect picture(concert_program(), [text]) == """
    Pictures at an
      Exhibition    M. Ito  . . . . . . . 33
    """
}

test "with columns kept, text wraps as soon as it's less than the gap from the next piece" {
  expect picture(concert_program(), [
    "The Lark Rising\tStrings\t\t15",
    "Four Last Dances\tStrings\t\t24",
  ]) == """
    The Lark Rising Strings . . . . . . . 15
    Four Last
      Dances        Strings . . . . . . . 24
    """
}

test "with columns kept, text still runs on through an empty column" {
  expect picture(concert_program(), [
    "Pictures at an Exhibition\t\tM. Ito\t33",
    "Prelude to the Afternoon of a Faun\t\tFlute\t10",
  ]) == """
    Pictures at an Exhibition M. Ito  . . 33
    Prelude to the Afternoon
      of a Faun               Flute . . . 10
    """
}

test "with columns kept, text wraps even if pushing the next piece down would save a line" {
  ruler = by_hand(width: 40, zone: 4, [Stop { at: 16, has_leader: true }, dotted_right(40)])
  expect picture(keeping(ruler), ["Prelude to the Afternoon of a Faun\tFull orchestra\t10"]) == """
    Prelude to the
      Afternoon of
      a Faun  . . . Full orchestra  . . . 10
    """
}

test "with columns kept, text wraps before where the next piece starts once that has wrapped" {
  ruler =
    by_hand(width: 40, zone: 0, [Stop { at: 20, align: :center }, Stop { at: 40, align: :right }])
  expect picture(keeping(ruler), ["Act I of V\tA platform before the castle\tNear midnight"]) == """
    Act I of V     A platform
                   before the
                     castle    Near midnight
    """
}

test "every line keeps to its column, even if the piece's last line would be clear anyway" {
  expect picture(concert_program(), ["Variations on a Theme by Paganini, Op. 43\tPiano\t\t24"])
    == """
      Variations on a
        Theme by
        Paganini, Op.
        43            Piano . . . . . . . . 24
      """
}

test "a word gives up its hanging indent if it then fits its column" {
  expect picture(concert_program(), [
    "Two Improvisations\tOrgan\t\t9",
    "Six Transformations\tHarp\t\t8",
  ]) == """
    Two
     Improvisations Organ . . . . . . . .  9
    Six
    Transformations Harp  . . . . . . . .  8
    shifted at 1: Improvisations
    shifted at 0: Transformations
    """
}

test "a word that's wider than its column sticks out, and the rest still wraps" {
  expect picture(concert_program(), ["Five Kindertotenlieder for voice and piano\tMahler\t\t25"])
    == """
      Five
        Kindertotenlieder
        for voice and
        piano         Mahler  . . . . . . . 25
      """
}

test "after a last word that's wider than its column, the next piece keeps its stop on a new line" {
  expect picture(concert_program(), [
    "Kindertotenlieder\tMahler\t\t25",
    "Scheherazade\tRimsky-Korsakov\tStrings\t45",
  ]) == """
    Kindertotenlieder
                    Mahler  . . . . . . . 25
    Scheherazade    Rimsky-Korsakov
                              Strings . . 45
    """
}

test "a word that sticks out of its column still stays out of the zone" {
  expect picture(concert_program(), ["Air\tDas Rundfunkblasorchester\tLive\t5"]) == """
    Air             Das
                   Rundfunkblasorchester
                              Live  . . .  5
    shifted at 15: Rundfunkblasorchester
    """
}

test "near the zone, a word that's wider than its column moves left, but keeps its stop" {
  ruler =
    by_hand(width: 40, zone: 4, [Stop { at: 16 }, Stop { at: 26 }, Stop { at: 40, align: :right }])
  text = "Air\t\tRundfunkblasorchester\t5"
  expect keeping(ruler).set(monospace.entry(text)).spans[1].stop.at == 26
  expect picture(keeping(ruler), [text]) == """
    Air            Rundfunkblasorchester   5
    shifted at 15: Rundfunkblasorchester
    """
}

test "a word that has to enter the zone does so alone, whether or not the page can hold its piece" {
  word = "x".repeat(37)
  expect picture(concert_program(), ["a {word}\tAnon", "see {word} too\tAnon"]) == """
    a
    {word}
                    Anon
    see
    {word}
      too           Anon
    too_wide at 0: {word}
    too_wide at 0: {word}
    """
}

test "with columns kept, shifted text only stays whole if it's clear of the next piece" {
  ruler = by_hand(width: 40, zone: 4, [Stop { at: 6, align: :right }, Stop { at: 11 }])
  expect picture(keeping(ruler), ["\tAppendix A\tTables", "\tAppendix II\tTables"]) == """
    Appendix A Tables
    Appendix
        II     Tables
    shifted at 0: Appendix A
    shifted at 0: Appendix
    """
}

test "with columns kept, a piece isn't wrapped for a next one that starts before its stop" {
  ruler =
    by_hand(width: 40, zone: 4, [Stop { at: 16 }, Stop { at: 36, align: :right }, dotted_right(40)])
  expect picture(keeping(ruler), ["Air\tJ. S. Bach\tAcademy of Ancient Music\t5"]) == """
    Air             J. S. Bach
                Academy of Ancient Music   5
    """
}

test "a number isn't wrapped for the piece after it" {
  ruler = by_hand(width: 40, zone: 4, [
    Stop { at: 12, align: :decimal },
    Stop { at: 18 },
    Stop { at: 28 },
  ])
  expect picture(keeping(ruler), ["Oysters\t3.50 a piece\tFresh"]) == """
    Oysters    3.50 a piece
                      Fresh
    """
}
