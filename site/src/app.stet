// The page: a title, the frame of foam, and a toolbar.
import site
import widgets/tooltips { Tooltips }
import ./controls { Toolbar }
import ./readout { Figures, Legend }
import ./stage { Stage }

const config = site.Config { wasm: ["site/src/history"] }

view Page() {
  <main class="dark" on.keydown={controls.press_key(event)}>
    <header>
      <hgroup>
        <h1>"The Slow Life of Foam"</h1>
        <p>{controls.hint(controls.tool)}</p>
      </hgroup>
      if stage.latest_census is some(census) {
        <Legend census={census} tint={controls.tint}/>
        <Figures census={census}/>
      }
    </header>
    <Stage/>
    <Toolbar/>
    <Tooltips/>
  </main>
}
