import ./drawn { Dice, make_change }
import ./samples { a_tire, a_truck, a_workshop, on }

fn card_of(shop: Workshop) -> Card { card_for(shop, shop.rotation.card()) }

fn with_a_move() -> Workshop {
  var shop = a_workshop([("A", :rack, a_tire())])
  shop.plan_move("A", on(1, 1))
  shop
}

test "renaming a truck changes the card only if that truck is on it" {
  var shop = with_a_move()
  id = each(1, 2)
  shop.update_truck(id, a_truck(name: "T9"))
  expect (card_of(shop) == card_of(with_a_move())) == (id == 2)
}

test "the steps of a card that was closed are a new job when they come again" {
  card = card_of(with_a_move())
  var log = CardLog()
  log.print(card)
  for later in [Card { ..card, has_steps_left: false }, card_of(a_workshop([])), card] {
    log.follow(later)
    expect log.warning(later) is none
  }

  expect log.printout_of(card) is none
  log.print(card)
  expect log.last == Printout { number: 2, steps: card.steps, replaces: none }
}

test "the next card replaces one whose warning was dismissed" {
  (card, other) = (card_of(with_a_move()), card_of(a_workshop([])))
  var log = CardLog()
  log.print(card)
  log.dismiss(2)
  expect log.warning(other) == 1
  log.dismiss(1)
  expect log.warning(other) is none
  log.print(other)
  expect log.last?.replaces == 1
}

test "numbers and warnings follow the paper, through any edits, sign-offs and undoing" (seed: u32) {
  var dice = Dice(seed)
  var shop = dice.busy_workshop(), log = CardLog(), earlier = List<Workshop>()

  // Every card that has been printed, and what has become of the last.
  var papers = List<Printout>(), is_numbered = false, is_warned_of = false, needs_replacing = false
  for _ in 0..80 {
    before = card_of(shop)
    roll = dice.below(8)
    if roll < 4 { earlier.push(shop) }
    match roll {
      0 | 1 => _ = make_change(edit shop, dice.change(shop))
      2 => for step in shop.rotation.card() {
        if dice.one_in(2) { _ = shop.sign_off(step) }
      }
      3 => shop.sign_off_all()
      4 | 5 => shop = earlier.pop() else shop
      6 if is_warned_of => {
        log.dismiss(papers.size)
        is_warned_of = false
      }
      7 if before.has_steps_left => {
        log.print(before)
        replaces: Int? = if needs_replacing { papers.size } else { none }
        if not is_numbered {
          papers.push(Printout { number: papers.size + 1, steps: before.steps, replaces })
        }

        (is_numbered, is_warned_of, needs_replacing) = (true, false, false)
      }
      else => {}
    }

    after = card_of(shop)
    if after.steps != before.steps {
      if is_numbered and before.has_steps_left { (is_warned_of, needs_replacing) = (true, true) }
      is_numbered = roll is 4 | 5 and papers.last()?.steps == after.steps
      if is_numbered { (is_warned_of, needs_replacing) = (false, false) }
      if roll is 4 | 5 { log.restore(after) }
    }

    log.follow(after)
    expect log.printout_of(after) == if is_numbered { papers.last() } else { none }
    expect log.warning(after) == if is_warned_of { some(Int(papers.size)) } else { none }
  }
}
