// Make the Sun Rise Twice: throw and spin a planet, and see what kind of day it has.
import ./views/controls { Controls }
import ./views/orbit_view { OrbitView }
import ./views/report { Report }
import ./views/sky_view { SkyView }
import ./views/timeline { Timeline }

view Page() {
  <div class="workshop dark">
    <header>
      <h1>"Make the Sun Rise " <em>"Twice"</em></h1>
    </header>
    <main>
      <OrbitView/>
      <SkyView/>
      <Report/>
      <Controls/>
      <Timeline/>
    </main>
  </div>
}
