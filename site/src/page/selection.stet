// What the player has selected, and which of the panel's sections is in front.
import ../scene/things { Thing }
import ./game

// What was chosen may since have been removed.
var chosen: Thing? = none
pub live selected = if @chosen is some(thing) and thing.is_in(game.plan) { thing } else { none }

// Selecting something brings its details to the front of the panel.
pub fn select(thing: Thing?) {
  @chosen = thing
  if thing is not none { @section = :inspect }
}

pub table Section | title: Str {
  inspect         | "Inspect"
  belts           | "Belts"
  ledger          | "Ledger"
  books           | "Books"
}

pub var section = Section.inspect

pub fn show_section(shown: Section) { @section = shown }
