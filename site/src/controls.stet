// What the viewer has chosen, and the buttons and keys that choose it.
import icons { Drawing, Icon }
import widgets/shortcuts { Command, Listener }
import ./hand { Tool }
import ./looks { Tint }
import ./pace { Speed }
import ./playback
import ./scrubber { Scrubber }

type Choice =
  | use_tool(Tool)
  | tint_by(Tint)
  | run_at(Speed)
  | switch_straws
  | toggle_pause
  | go_back
  | go_on
  | show_last_burst
  | start_over

pub var tool = Tool.blow
pub var tint = Tint.dye
pub var seed: u32 = 1
var listener = Listener()

live commands: List<Command<Choice>> = [
  Command { id: :use_tool(:blow), label: "Blow", keys: "b" },
  Command { id: :use_tool(:pop), label: "Pop", keys: "p" },
  Command { id: :use_tool(:wet), label: "Wet", keys: "w" },
  Command { id: :tint_by(:dye), label: "Dye", keys: "1" },
  Command { id: :tint_by(:sides), label: "Sides", keys: "2" },
  Command { id: :tint_by(:pressure), label: "Pressure", keys: "3" },
  Command { id: :run_at(:quarter), label: "Quarter speed", keys: "s" },
  Command { id: :run_at(:normal), label: "Normal speed", keys: "d" },
  Command { id: :run_at(:four_times), label: "Four times speed", keys: "f" },
  Command { id: :switch_straws, label: "Straws", keys: "r" },
  Command {
    id: :toggle_pause,
    label: if playback.is_paused { "Play" } else { "Pause" },
    keys: "k",
  },
  Command { id: :go_back, label: "Earlier", keys: "left" },
  Command { id: :go_on, label: "Later", keys: "right" },
  Command { id: :show_last_burst, label: "Last burst", keys: "l" },
  Command { id: :start_over, label: "New foam", keys: "n" },
]

pub table hint(chosen: Tool) -> Str {
  :blow => "Hold on a bubble to inflate it, or drag to blow new ones."
  :pop  => "Tap a bubble to pop it, or drag through a row of them."
  :wet  => "Glowing red walls are thin enough to burst. Hold to soak them."
}

pub fn press_key(event: KeyEvent) {
  choice = @listener.press(event, @commands) else return
  if not event.repeat or choice is :go_back | :go_on { choose(choice) }
}

fn choose(choice: Choice) {
  match choice {
    :use_tool(chosen) => @tool = chosen
    :tint_by(chosen) => @tint = chosen
    :run_at(speed) => playback.choose_speed(speed)
    :switch_straws => playback.flip_switch()
    :toggle_pause => playback.toggle_pause()
    :go_back => playback.go_to(playback.timeline.stop_before())
    :go_on => playback.go_to(playback.timeline.stop_after())
    :show_last_burst => playback.show_last_burst()
    :start_over => {
      @seed = u32(Random.below(1 << 32))
      playback.start_over()
    }
  }
}

pub view Toolbar() {
  <footer>
    <div class="under-frame">
      <Scrubber/>
      <StrawsSwitch/>
    </div>
    <div class="segmented" role="group" aria-label="Tool">
      <Button choice={:use_tool(:blow)} icon={icons.wind} is_on={@tool == :blow}/>
      <Button choice={:use_tool(:pop)} icon={icons.pin} is_on={@tool == :pop}/>
      <Button choice={:use_tool(:wet)} icon={icons.droplets} is_on={@tool == :wet}/>
    </div>
    <div class="segmented" role="group" aria-label="Tint">
      <Button choice={:tint_by(:dye)} icon={icons.palette} is_on={@tint == :dye}/>
      <Button choice={:tint_by(:sides)} icon={icons.hexagon} is_on={@tint == :sides}/>
      <Button choice={:tint_by(:pressure)} icon={icons.gauge} is_on={@tint == :pressure}/>
    </div>
    <div class="segmented" role="group" aria-label="Speed">
      <Button choice={:run_at(:quarter)} caption="¼×" is_on={playback.speed == :quarter}/>
      <Button choice={:run_at(:normal)} caption="1×" is_on={playback.speed == :normal}/>
      <Button choice={:run_at(:four_times)} caption="4×" is_on={playback.speed == :four_times}/>
    </div>
    <div class="segmented playback" role="group" aria-label="Time">
      <Button
        choice={:toggle_pause}
        icon={if playback.is_paused { icons.play } else { icons.pause }}
      />
      <Button
        choice={:show_last_burst}
        icon={icons.sparkles}
        class="worded"
        disabled={playback.timeline.last_burst() is none}
      />
      <Button choice={:start_over} icon={icons.rotate_ccw}/>
    </div>
  </footer>
}

// A button that's `disabled` would lose the focus when an arrow key goes back.
view StrawsSwitch() {
  live is_on = playback.timeline.shown_switch(playback.newest_switch).is_on()

  <Button
    choice={:switch_straws}
    icon={if @is_on { icons.toggle_right } else { icons.toggle_left }}
    is_on={@is_on}
    class="straws"
    aria-disabled={playback.timeline.is_past()}
  />
}

view Button(
  choice: Choice,
  icon: Drawing? = none,
  caption: Str? = none,
  is_on: Bool? = none,
  ...button,
) {
  command = @commands.first_where(listed => listed.id == choice) else return

  <button
    aria-label={command.label}
    aria-pressed={is_on}
    data-tip={command.label}
    data-tip-keys={command.keys.upper_ascii()}
    on.click={choose(choice)}
    ...
  >
    if icon is some(drawing) { <Icon name={drawing}/> }
    <span>{caption else command.label}</span>
  </button>
}
