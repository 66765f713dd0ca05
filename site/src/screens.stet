// Which part of the page is showing.
import ./carrying
import ./rules/tire { Serial }

pub table Screen | label: Str {
  board          | "Board"
  job_card       | "Job card"
}

// What can be open over a screen.
pub type Overlay = details(Serial)

pub var screen = Screen.board
pub var overlay: Overlay? = none

pub fn show(next: Screen) {
  carrying.let_go()
  @screen = next
}

pub fn open(next: Overlay) {
  carrying.let_go()
  @overlay = next
}

pub fn close() { @overlay = none }
