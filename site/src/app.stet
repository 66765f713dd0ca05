// A board on which a mine's tire planner matches tires to haul trucks.
import icons { Icon }
import widgets/toasts
import ./carrying
import ./views/board { Board }

view Page() {
  <div class="app" on.keydown.escape={carrying.let_go()}>
    <header class="top-bar dark">
      <h1><Icon name={icons.disc_3}/>"Tire Bay"</h1>
    </header>
    <main><Board/></main>
    <toasts.ToastList/>
  </div>
}
