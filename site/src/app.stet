// A board on which a mine's tire planner matches tires to haul trucks.
import icons { Icon }
import ./views/board { Board }

view Page() {
  <div class="app">
    <header class="top-bar dark">
      <h1><Icon name={icons.disc_3}/>"Tire Bay"</h1>
    </header>
    <main><Board/></main>
  </div>
}
