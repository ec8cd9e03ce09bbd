// The buttons, the keys and the help.
import icons { Icon }
import widgets/dialog { Dialog }
import widgets/shortcuts
import widgets/toasts { ToastList }
import widgets/tooltips { Tooltips }
import ./chimes
import ./game { Command }
import ./layout
import ./session

const keys: List<shortcuts.Command<Command>> = [
  shortcuts.Command { id: Command.tap, label: "Tap the lantern", keys: "space" },
  shortcuts.Command { id: Command.to_left, label: "Go to the next tree on the left", keys: "left" },
  shortcuts.Command { id: Command.to_right, label: "Go to the next on the right", keys: "right" },
  shortcuts.Command { id: Command.hold, label: "Hold the beat, or let it go", keys: "h" },
  shortcuts.Command { id: Command.faster, label: "Hold a faster beat", keys: "up" },
  shortcuts.Command { id: Command.slower, label: "Hold a slower beat", keys: "down" },
  shortcuts.Command { id: Command.lamp, label: "Hang a lamp, or take it back", keys: "l" },
  shortcuts.Command { id: Command.encore, label: "Call for an encore", keys: "e" },
]

var listener = shortcuts.Listener()

// A key that's kept down repeats far too quickly to be a rhythm, to work a switch or to call
// encores.
pub fn press(event: KeyEvent) {
  command = @listener.press(event, keys) else return
  if not (event.repeat and command is :tap | :hold | :lamp | :encore) {
    session.send(command, event.time_stamp)
  }
}

// Space taps the lantern even while a button has the focus, and Enter presses the button. After a
// click the focus goes back to the river, so that a stray Enter does nothing.
pub view Controls(is_holding: Bool, is_by_a_lamp: Bool, has_earned_encores: Bool) {
  var shows_help = false

  // The buttons close up on a phone, and in any narrow window to make room for the encore's.
  live is_tight = layout.width == :phone or (layout.width == :narrow and has_earned_encores)

  <div
    class="controls"
    class.tight={@is_tight}
    role="group"
    aria-label="Controls"
    on.pointerup={Window.focus("river")}
  >
    <Button label="Slower" icon={icons.minus} on.click={session.send(:slower, event.time_stamp)}/>
    <button
      class="ghost"
      aria-pressed={is_holding}
      on.click={session.send(:hold, event.time_stamp)}
    >
      "Hold the beat"
    </button>
    <Button label="Faster" icon={icons.plus} on.click={session.send(:faster, event.time_stamp)}/>
    <button class="ghost lamp" on.click={session.send(:lamp, event.time_stamp)}>
      if is_by_a_lamp { "Take lamp back" } else { "Hang a lamp" }
    </button>
    if has_earned_encores {
      <button class="ghost encore" on.click={session.send(:encore, event.time_stamp)}>
        "Encore"
      </button>
    }
    <Button
      label="Sound"
      icon={if chimes.is_on { icons.volume_2 } else { icons.volume_x }}
      aria-pressed={chimes.is_on}
      on.click={chimes.toggle()}
    />
    <Button
      label="Next night"
      icon={icons.moon_star}
      on.click={session.send(:next_night, event.time_stamp)}
    />
    <Button label="How to play" icon={icons.info} on.click={@shows_help = true}/>
  </div>
  <Tooltips/>
  <ToastList/>
  if @shows_help { <Help on.close={@shows_help = false}/> }
}

view Button(label: Str, icon: icons.Drawing, ...button) {
  <button class="ghost icon" aria-label={label} data-tip={label} ...><Icon name={icon}/></button>
}

view Help(on.close) {
  <Dialog aria-label="How to play" on.close={on.close()}>
    <div class="stack">
      // Otherwise the button gets the focus, and a short window scrolls down to it.
      <h2 tabindex="-1" autofocus>"Bring all nine trees to one beat"</h2>
      <p>
        "Each tree has a tempo, which its color and its tag show. Touch a tree to send the lantern "
        "there, and tap as the ring closes. Then speed up gently to gather the quicker trees."
      </p>
      <p>
        "Taps that stay near the ring hold your tempo. To change it, tap an even beat of your own "
        "that's slightly quicker or slower, and the ring will soon follow. If a tree keeps "
        "missing your taps, the ring closes early once to catch it awake."
      </p>
      <p>
        "Ferns and palms block the light, but the winged wanderers carry your beat across the gaps. "
        "Don't take too long: fireflies that follow you forget to feed, and go dark."
      </p>
      <p>
        "You have five lamps. Hang one in a gold tree, and it flashes with your lantern for as long "
        "as it can see the lantern or another lit lamp. It sees about a third of the way across the "
        "river. Threads show which are joined. Go back to its tree to take a lamp back."
      </p>
      <p>
        "A gold tree that flashes right on your beat is in step, and its tag gets a star. Keep all "
        "nine in step for three beats running to earn the great flash. Lamps in the big trees help most."
      </p>
      <p>
        "After the great flash, call for an encore as often as you like, and the whole river flashes "
        "at once. It isn't a beat, but it costs energy as any flash does. Fireflies that are empty or "
        "have only just flashed sit it out, so call midway between two beats."
      </p>
      <shortcuts.Sheet commands={keys}/>
      <button class="primary" on.click={on.close()}>"Back to the river"</button>
    </div>
  </Dialog>
}
