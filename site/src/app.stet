// A board on which a mine's tire planner matches tires to haul trucks.
import icons { Icon }
import locale
import widgets/dialog
import widgets/shortcuts { Command }
import widgets/tabs
import widgets/toasts
import widgets/tooltips
import ./carrying
import ./files
import ./screens { Overlay, Screen }
import ./store
import ./views/board { Board }
import ./views/files_dialog { FilesDialog }
import ./views/inspection_form { InspectionForm }
import ./views/job_sheet { JobSheet }
import ./views/rules_form { RulesForm }
import ./views/tire_details { TireDetails }
import ./views/tire_form { EditTireForm, NewTireForm }
import ./views/tire_life { TireLife }
import ./views/truck_form { TruckForm }

type Shortcut = undo | redo | let_go

view Page() {
  var listener = shortcuts.Listener()
  live commands: List<Command<Shortcut>> = if carrying.held is none {
    [
      Command { id: :undo, label: "Undo", keys: "mod+z" },
      Command { id: :redo, label: "Redo", keys: "mod+shift+z" },
    ]
  } else {
    [Command { id: :let_go, label: "Put the tire back", keys: "escape" }]
  }

  <div
    class="app"
    on.keydown={if @listener.press(event, @commands) is some(shortcut) { run(shortcut) }}
  >
    <header class="top-bar dark screen-only">
      <h1><Icon name={icons.disc_3}/>"Tire Bay"</h1>
      <Navigation/>
      <Tools/>
    </header>
    <main>
      if store.is_unreadable { <UnreadableWarning/> }
      if store.is_dated_ahead { <DateWarning/> }
      if store.outdated_number is some(number) { <CardWarning number={number}/> }
      <tabs.Panel id="screens">
        match screens.screen {
          :board => <Board/>
          :tire_life => <TireLife/>
          :job_card => <JobSheet/>
        }
      </tabs.Panel>
    </main>
    if screens.overlay is some(overlay) { <OpenOverlay overlay={overlay}/> }
    <dialog.ConfirmDialog/>
    <toasts.ToastList/>
    <tooltips.Tooltips/>
  </div>
}

fn run(shortcut: Shortcut) {
  match shortcut {
    :undo => store.undo()
    :redo => store.redo()
    :let_go => carrying.let_go()
  }
}

view UnreadableWarning() {
  <p class="alert danger" role="alert">
    <span>
      "The board that was saved in this browser couldn't be read, so this is the example. "
      <button
        class="link screen-only"
        on.click={if store.unreadable_text() is some(text) { files.save_unreadable(text) }}
      >
        "Download the saved text"
      </button>
    </span>
  </p>
}

// The page can't tell whether the clock is wrong now or was wrong before, so the planner decides.
view DateWarning() {
  <p class="alert danger" role="alert">
    <span>
      "This board is dated {locale.date(store.shop.day)}, which is later than this computer's date, so no wear is being counted. "
      "If the computer is right, use its date. Any later readings and sign-offs will be dated today. "
      <button
        class="link screen-only"
        on.click={store.change(shop => shop.turn_back_to(store.today))}
      >
        "Use today's date"
      </button>
    </span>
  </p>
}

view CardWarning(number: Int) {
  <p class="alert danger" role="alert">
    <span>"Card {number} is out of date. Take it back from the fitters."</span>
    <button class="link end screen-only" on.click={store.dismiss_warning(number)}>"Dismiss"</button>
  </p>
}

view OpenOverlay(overlay: Overlay) {
  match overlay {
    :details(serial) => <TireDetails serial={serial}/>
    :new_tire(place) => <NewTireForm place={place}/>
    :edit_tire(serial) => <EditTireForm serial={serial}/>
    :inspection(id) => <InspectionForm truck={id}/>
    :files => <FilesDialog/>
    :new_truck => <TruckForm id={none}/>
    // These two start over if another tab changes what they show, so they can't save stale values.
    :edit_truck(id) => <TruckForm key={store.shop.trucks.get(id)} id={id}/>
    :site_rules => <RulesForm key={store.shop.rules}/>
  }
}

view Navigation() {
  <tabs.Tabs
    id="screens"
    class="screens"
    aria-label="Screens"
    items={Screen.all}
    selected={screens.screen}
    on.select={screens.show(value)}
  >
    view label(screen) {
      {screen.label}
      if screen == :job_card and store.steps_left > 0 {
        <span class="steps-left">"{store.steps_left}"</span>
      }
    }
  </tabs.Tabs>
}

view Tools() {
  <div class="tools">
    <button
      class="ghost icon"
      aria-label="Undo"
      data-tip="Undo"
      disabled={not store.can_undo}
      on.click={store.undo()}
    >
      <Icon name={icons.undo_2}/>
    </button>
    <button
      class="ghost icon"
      aria-label="Redo"
      data-tip="Redo"
      disabled={not store.can_redo}
      on.click={store.redo()}
    >
      <Icon name={icons.redo_2}/>
    </button>
    <button class="ghost" aria-label="Site rules" on.click={screens.open(:site_rules)}>
      <Icon name={icons.sliders_horizontal}/><span class="wide-only">"Site rules"</span>
    </button>
    <button class="ghost" aria-label="Files" on.click={screens.open(:files)}>
      <Icon name={icons.folder}/><span class="wide-only">"Files"</span>
    </button>
  </div>
}
