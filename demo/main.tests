import system { FakeLog, FakeStdout }

test "the demo prints its three lists" {
  var stdout = FakeStdout.new()
  code = with Console = edit stdout, Log = FakeLog.new() { main() }
  expect code == 0
  expect stdout.out.utf8_lossy().trim_end() == """
    CONTENTS
    Preface . . . . . . . . . . . . . . . . . . . . . ix
    1  The Compositor's Tools . . . . . . . . . . . .  1
       1.1  The stick . . . . . . . . . . . . . . . .  4
       1.2  Of quads, spaces and leaders, and how
              to justify a line with them . . . . . . 17
    2  Imposition . . . . . . . . . . . . . . . . .  103
    3  A Specimen of the Types Cast in This
         Foundry  . . . . . . . . . . . . . . .  240-312

    WINE, BY THE GLASS AND THE BOTTLE
    House red . . . . . . . . . . . . . . 6.50     24
    Grüner Veltliner from the terraces
      above Dürnstein . . . . . . . . .  11.25     48.50
    Pétrus 1990 . . . . . . . . . . . . . . . . 4,200
    Niederhäuser-Hermannshöhle-Eiswein-Gold
      . . . . . . . . . . . . . . . . .  38 . . . 190

    PROGRAM
    19:30  Syrinx                      A. Okafor  . . 3′
    19:35  Songs of a Wayfarer,
             arranged for ten players  The Ensemble  17′
    20:15  Pictures at an Exhibition   M. Ito . . .  33′
    """
}
