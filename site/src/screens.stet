// Which part of the page is showing.
import ./carrying

pub table Screen | label: Str {
  board          | "Board"
  job_card       | "Job card"
}

pub var screen = Screen.board

pub fn show(next: Screen) {
  carrying.let_go()
  @screen = next
}
