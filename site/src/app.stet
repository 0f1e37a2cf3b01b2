import icons { Icon }
import widgets/tooltips
import ./studio
import ./views/sidebar { Sidebar }
import ./views/stage { Stage }

view Page() {
  <div class="app" style.--paint={studio.design.paint.color}>
    <header class="top-bar">
      <h1><Icon name={icons.heart}/>"Shape That Fills"</h1>
    </header>
    <main class="workshop"><Stage/><Sidebar/></main>
    <tooltips.Tooltips/>
  </div>
}
