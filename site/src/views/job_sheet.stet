// The job card, to print or to sign off on the screen.
import icons { Icon }
import locale
import ../instructions { Instruction, Visit, visits }
import ../rules/findings { findings_for }
import ../screens
import ../store
import ../wording { finding_text, mm }

pub view JobSheet() {
  if store.card.is_empty() {
    <div class="empty">
      <Icon name={icons.clipboard_list}/>
      <h2>"No work is planned"</h2>
      <p>"Move tires on the board, and the fitters' steps appear here in order."</p>
      <button class="primary" on.click={screens.show(:board)}>"Go to the board"</button>
    </div>
    return
  }

  <article class="panel job-card">
    <Heading/>
    <RemainingFaults/>
    for index, visit in visits(store.shop, store.card) key index { <VisitSection visit={visit}/> }
    <p class="reminder">
      "Diameters are estimated from wear. Check that each new pair is within {mm(store.shop.rules.tolerance)} before the truck leaves."
    </p>
    <footer><span>"Fitter"</span><span>"Supervisor"</span><span>"Date"</span></footer>
  </article>
}

action print_card() {
  skip if running

  if not store.number_card() { return }

  // The number has to be on the page before the browser takes its copy.
  _ = await Window.next_frame()
  Window.print()
}

view Heading() {
  <header>
    <hgroup>
      <p class="kind">"Tire job card"</p>
      if store.printout is some(printout) {
        <h2>"Card {printout.number}"</h2>
        if printout.replaces is some(earlier) { <p class="replaces">"Replaces card {earlier}"</p> }
      } else {
        <h2>"Draft"</h2>
      }
      <p>
        "{locale.date(store.shop.day)} · {store.card.size - store.steps_left} of {store.card.size.with_noun("step", "steps")} done"
      </p>
    </hgroup>
    <div class="row screen-only">
      if store.steps_left > 0 {
        <button on.click={store.change(shop => shop.sign_off_all())}>"Sign off all"</button>
        <button class="primary" on.click={print_card()}>
          <Icon name={icons.printer}/>"Print"
        </button>
      } else {
        <button class="primary" on.click={store.change(shop => shop.clear_plan())}>
          "Close the card"
        </button>
      }
    </div>
  </header>
}

// A truck shouldn't leave the bay with a fault that nobody was told about.
view RemainingFaults() {
  live trucks =
    store.shop.trucks.keys().filter(id => store.card.any(step => step.wheel()?.truck == id))
  live faults = @trucks.flat_map(id => {
    found = findings_for(store.shop, id).filter(finding => finding.is_fault())
    found.map(finding => "{store.shop.trucks[id].name} · {finding_text(finding, store.shop.rules)}")
  })

  if @faults.is_empty() { return }
  <div class="leftovers">
    <strong>"Still wrong after this work"</strong>
    <ul>
      for index, fault in @faults key index { <li>{fault}</li> }
    </ul>
  </div>
}

view VisitSection(visit: Visit) {
  name = visit.truck.map(id => store.shop.trucks[id].name) else "In the yard"

  <section>
    <h3>{name}</h3>
    <ol>
      for line in visit.instructions { <Line line={line}/> }
    </ol>
    if visit.resumes_at is some(number) {
      <p class="stands is-due">
        <Icon name={icons.triangle_alert}/>"Leave {name} on stands until step {number}."
      </p>
    }
  </section>
}

view Line(line: Instruction) {
  progress = store.shop.rotation.progress(line.step)

  <li class="line" class.is-done={progress == :done}>
    <span class="count">"{line.number}"</span>
    <div>
      <p class="order">
        <b class="verb" class.is-fitting={line.step.is_fitting()}>{line.verb}</b>" "
        <b>{line.step.serial}</b>
        " {line.target}"
      </p>
      <p class="note muted">{line.note}</p>
    </div>
    <button
      class="small screen-only"
      aria-label="Sign off step {line.number}"
      disabled={progress != :ready}
      on.click={store.change(shop => { _ = shop.sign_off(line.step) })}
    >
      match progress {
        :done => "✓ Done"
        :ready => "Sign off"
        :waiting => "Waiting"
      }
    </button>
    <span class="tick-box">
      if progress == :done { "✓" }
    </span>
  </li>
}
