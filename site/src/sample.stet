// A made-up neighborhood parade, so that there's something to try on a first visit.
import ./parade { Parade }
import ./program { Program }

pub const title = "Veedelszoch der KG Löstige Dürpel"

pub fn morning() -> Parade {
  var made = Parade(printed_program())
  for id in [1, 3, 2, 4, 5, 6, 9, 7, 8, 11, 14, 13, 10, 15, 16] { made.arrive(id) }
  made
}

fn printed_program() -> Program {
  var printed = Program(title)
  printed.add("Standartenträger", :walkers, note: "Carrying the society's banner since 1928.")
  printed.add("Spillmannszoch", :band, note: "Thirty fifes and drums. Sing along!")
  printed.add("Pänz vum Veedel", :walkers, note: "Our schoolchildren, in costumes they made.")
  printed.add("Wagenengel", :escort(5), note: "An angel for every wheel. Please stand back.")
  printed.add("Et Dömche", :float(false), note: "The cathedral in papier-mâché, finished at last.")
  printed.add("Tanzmariechen", :walkers, note: "Look up, or you'll miss them.")
  printed.add("Decke Trumm", :band, note: "The biggest bass drum on this side of the Rhine.")
  printed.add("Lappeclowns", :walkers, note: "Two thousand patches to a costume.")
  printed.add("Narrenschiff", :float(true), note: "Twelve meters of ship, and a ton of Kamelle.")
  printed.add("Rheinmatrosen", :escort(9), note: "The ship's crew, on shore leave.")
  printed.add("Samba am Rhing", :band, note: "Rio, at four degrees and drizzling.")
  printed.add("Kegelclub Alle Nüng", :walkers, note: "Nine pins, pursued by a ball.")
  printed.add("Heinzelmännche", :walkers, note: "Back in Cologne for one day only.")
  printed.add("Fanfarenzug", :band, note: "When you hear these trumpets, the prince is near.")
  printed.add("Leibgarde", :escort(16), note: "Armed with wooden rifles and tulips.")
  printed.add("Prinzenwagen", :float(true), note: "For our prince, three times: Kölle Alaaf!")
  printed
}
