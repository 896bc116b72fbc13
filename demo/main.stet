// Prints a table of contents, a price list and a concert program.

import tabstops { Ruler, Stop }
import ../monospace

const width = 52

fn main() {
  print_contents()
  print_prices()
  print_program()
}

// Chapters and sections have different rulers, and their dots line up because the grid is the same.
fn print_contents() {
  page = Stop { at: width, align: :right, has_leader: true }
  chapter = ruler_with([Stop { at: 3 }, page], number_zone: 6)
  section = ruler_with([Stop { at: 8 }, page], number_zone: 6)

  Console.print("CONTENTS")
  print(chapter, "Preface\t\tix")
  print(chapter, "1\tThe Compositor's Tools\t1")
  print(section, "1.1\tThe stick\t4", indent: 3)
  print(section, "1.2\tOf quads, spaces and leaders, and how to justify a line with them\t17", 3)
  print(chapter, "2\tImposition\t103")
  print(chapter, "3\tA Specimen of the Types Cast in This Foundry\t240-312")
}

// The zone covers both columns of prices.
fn print_prices() {
  glass = Stop { at: 40, align: :decimal, has_leader: true }
  ruler = ruler_with([glass, Stop { at: 49, align: :decimal, has_leader: true }], number_zone: 15)

  Console.print("\nWINE, BY THE GLASS AND THE BOTTLE")
  print(ruler, "House red\t6.50\t24")
  print(ruler, "Grüner Veltliner from the terraces above Dürnstein\t11.25\t48.50")
  print(ruler, "Pétrus 1990\t\t4,200")
  print(ruler, "Niederhäuser-Hermannshöhle-Eiswein-Gold\t38\t190")
}

// The stop at 36 is a spare, for a performer whose own stop is covered.
fn print_program() {
  minutes = Stop { at: width, align: :right, has_leader: true }
  ruler = ruler_with([Stop { at: 7 }, Stop { at: 30 }, Stop { at: 36 }, minutes], number_zone: 5)

  Console.print("\nPROGRAM")
  print(ruler, "19:30\tSyrinx\tA. Okafor\t\t3′")
  print(ruler, "19:35\tSongs of a Wayfarer, arranged for ten players\tThe Ensemble\t\t17′")
  print(ruler, "20:15\tPictures at an Exhibition\tM. Ito\t\t33′")
}

fn ruler_with(take stops: List<Stop>, number_zone: Size) -> Ruler {
  Ruler.new(width, stops, number_zone, gap: 1, grid: monospace.spaced_dots, hang: 2)
}

fn print(ruler: Ruler, text: Str, indent: Size = 0) {
  for line in monospace.lines(ruler, monospace.entry(text, indent)) { Console.print(line) }
}
