// Prints a table of contents, a price list and a concert program. The first has rulers that were
// made by hand, and the others are fitted.

import tabstops { Column, Ruler, Stop }
import ../monospace

const width = 52

fn main() {
  print_contents()
  print_prices()
  print_program()
}

// Chapters and sections have different rulers, and their dots line up because the grid is the same.
fn print_contents() {
  page = Stop { at: width, align: :right, has_leader: true }
  chapter = ruler_with([Stop { at: 3 }, page], number_zone: 6)
  section = ruler_with([Stop { at: 8 }, page], number_zone: 6)

  Console.print("CONTENTS")
  print(chapter, "Preface\t\tix")
  print(chapter, "1\tThe Compositor's Tools\t1")
  print(section, "1.1\tThe stick\t4", indent: 3)
  print(section, "1.2\tOf quads, spaces and leaders, and how to justify a line with them\t17", 3)
  print(chapter, "2\tImposition\t103")
  print(chapter, "3\tA Specimen of the Types Cast in This Foundry\t240-312")
}

fn print_prices() {
  price = Column { align: :decimal, has_leader: true }

  Console.print("\nWINE, BY THE GLASS AND THE BOTTLE")
  print_fitted([price, price], number_columns: 2, [
    "House red\t6.50\t24",
    "Grüner Veltliner from the terraces above Dürnstein\t11.25\t48.50",
    "Pétrus 1990\t\t4,200",
    "Niederhäuser-Hermannshöhle-Eiswein-Gold\t38\t190",
  ])
}

fn print_program() {
  minutes = Column { align: :right, has_leader: true }

  Console.print("\nPROGRAM")
  print_fitted([Column {}, Column {}, minutes], number_columns: 1, [
    "19:30\tSyrinx\tA. Okafor\t3′",
    "19:35\tSongs of a Wayfarer, arranged for ten players\tThe Ensemble\t17′",
    "20:15\tPictures at an Exhibition\tM. Ito\t33′",
  ])
}

fn print_fitted(columns: [Column], number_columns: Size, texts: [Str]) {
  entries = texts.map(text => monospace.entry(text))
  grid = monospace.spaced_dots
  fitted = Ruler.fit(entries, width, columns, number_columns, gutter: 2, gap: 1, grid, hang: 2)
  for entry in entries {
    for line in monospace.lines(fitted.ruler, entry) { Console.print(line) }
  }
}

fn ruler_with(take stops: List<Stop>, number_zone: Size) -> Ruler {
  Ruler.new(width, stops, number_zone, gap: 1, grid: monospace.spaced_dots, hang: 2)
}

fn print(ruler: Ruler, text: Str, indent: Size = 0) {
  for line in monospace.lines(ruler, monospace.entry(text, indent)) { Console.print(line) }
}
