// The numbers of printed job cards, and whether the last one is still good. This is kept apart from
// the Workshop, since neither Undo nor a backup can call back a piece of paper.
import json { Json }
import ./job_card { Step }
import ./layout { Place }
import ./tire { Serial }
import ./truck { Position, TruckName }
import ./workshop { Workshop }

// Fitters know a truck by its name. Its id may be another truck's in a backup.
pub type NamedPlace = rack | scrap | wheel(TruckName, Position)
pub data NamedStep { serial: Serial, from: NamedPlace, to: NamedPlace }

// The job card as it would be printed now.
pub data Card { steps: List<NamedStep>, has_steps_left: Bool }

pub fn card_for(shop: Workshop, steps: [Step]) -> Card {
  Card {
    steps: steps.map(step => {
      NamedStep { serial: step.serial, from: named(shop, step.from), to: named(shop, step.to) }
    }),
    has_steps_left: steps.any(step => shop.rotation.progress(step) != :done),
  }
}

fn named(shop: Workshop, place: Place) -> NamedPlace {
  match place {
    :rack => :rack
    :scrap => :scrap
    :wheel(wheel) => :wheel(shop.trucks[wheel.truck].name, wheel.position)
  }
}

pub data Printout { number: Int, steps: List<NamedStep>, replaces: Int? }

// In the first two, the last printout is still the board's card. It's `out_of_date` if that changed
// with steps left, `taken_back` once the warning is dismissed, and `closed` if none was left.
pub type Standing = under_way | finished | out_of_date | taken_back | closed

pub type CardLog { pub readonly last: Printout? = none, standing: Standing = :closed }
  // A number always stands for the same steps, and one that has been passed never comes again.
  claim every method {
    @last == old @last or @last_number() > (old self).last_number()
  }
  claim every method except [print] { @last == old @last }

pub CardLog is Json

pub fn CardLog.new() -> CardLog { CardLog {} }

fn CardLog.last_number(self) -> Int { @last?.number else 0 }

// It's none if the card is a draft.
pub fn CardLog.printout_of(self, card: Card) -> Printout? {
  claim if result is some(printout) { @last == printout and printout.steps == card.steps }

  if @standing is :under_way | :finished and @last?.steps == card.steps { @last } else { none }
}

// The number of the printout to take back from the fitters, now that this is the board's card.
pub fn CardLog.warning(self, card: Card) -> Int? {
  claim if @printout_of(card) is not none { result is none }

  is_overtaken = @standing == :under_way and @printout_of(card) is none
  if is_overtaken or @standing == :out_of_date { @last?.number } else { none }
}

// Takes note of what the board's card has become.
pub fn CardLog.follow(edit self, card: Card) {
  claim @printout_of(card) == (old self).printout_of(card)
  claim @warning(card) == (old self).warning(card)

  // Once it's warned of, a printout goes on being so, whatever the card becomes.
  claim if @warning(card) is some(number) {
    every later: Card { @warning(later) == number }
  }

  // A printout that has steps left is never overtaken in silence.
  claim if @printout_of(card) is some(printout) and card.has_steps_left {
    every later: Card {
      later.steps == card.steps or @warning(later) == printout.number
    }
  }

  if @printout_of(card) is not none {
    @standing = standing_of(card)
  } else if @standing == :under_way {
    @standing = :out_of_date
  } else if @standing == :finished {
    @standing = :closed
  }
}

fn standing_of(card: Card) -> Standing {
  if card.has_steps_left { :under_way } else { :finished }
}

// For Undo and Redo. The same steps are a new job if they're planned afresh.
pub fn CardLog.restore(edit self, card: Card) {
  claim if @last?.steps == card.steps { @printout_of(card) == @last } else { self == old self }

  if @last?.steps == card.steps { @standing = standing_of(card) }
}

pub fn CardLog.print(edit self, card: Card) {
  claim @printout_of(card) is some(printout)
    and if (old self).printout_of(card) is some(earlier) {
      printout == earlier
    } else {
      printout.number == (old self).last_number() + 1
    }

  claim if (old self).warning(card) is some(number) { @last?.replaces == number }

  @follow(card)
  if @printout_of(card) is not none { return }
  replaces = if @standing == :closed { none } else { @last?.number }
  @last = Printout { number: @last_number() + 1, steps: card.steps, replaces }
  @standing = standing_of(card)
}

// This names the printout, since another tab may have printed a later one.
pub fn CardLog.dismiss(edit self, number: Int) {
  claim if number != @last_number() { self == old self }

  if number == @last_number() and @standing is :under_way | :out_of_date { @standing = :taken_back }
}
