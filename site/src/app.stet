// The page: a title, the frame of foam, and a toolbar.
import site
import widgets/tooltips { Tooltips }
import ./controls { Toolbar }
import ./stage { Stage }

const config = site.Config { wasm: ["site/src/world"] }

view Page() {
  <main class="dark" on.keydown={controls.press_key(event)}>
    <header>
      <hgroup>
        <h1>"The Slow Life of Foam"</h1>
        <p>{controls.hint(controls.tool)}</p>
      </hgroup>
    </header>
    <Stage/>
    <Toolbar/>
    <Tooltips/>
  </main>
}
