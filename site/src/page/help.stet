// The keyboard's shortcuts, and the dialog that explains the world.
import widgets/dialog
import widgets/shortcuts { Command }
import ./hand { Tool }
import ./settings { Pace }

type Shortcut = pick_up(Tool) | toggle(Pace) | explain

const all_commands: List<Command<Shortcut>> = [
  Command { id: :pick_up(:lava), label: "Pour lava", keys: "1" },
  Command { id: :pick_up(:dig), label: "Dig", keys: "2" },
  Command { id: :pick_up(:sand), label: "Heap up sand", keys: "6" },
  Command { id: :pick_up(:storm), label: "Send a storm", keys: "3" },
  Command { id: :pick_up(:slice), label: "Slice", keys: "4" },
  Command { id: :pick_up(:look), label: "Look around", keys: "5" },
  Command { id: :toggle(:paused), label: "Pause or play", keys: "p" },
  Command { id: :toggle(:fast), label: "Fast or slow", keys: "f" },
  Command { id: :explain, label: "Show this help", keys: "?" },
]

live commands = all_commands.filter(command => match command.id {
  :pick_up(tool) => hand.is_available(tool)
  :toggle(_) => settings.can_time_pass
  :explain => true
})

var listener = shortcuts.Listener()
var is_open = false

pub fn open() { @is_open = true }

pub fn press(key: KeyEvent) {
  shortcut = @listener.press(key, @commands) else return
  match shortcut {
    :pick_up(tool) => hand.pick_up(tool)
    :toggle(pace) => settings.set_pace(if settings.pace == pace { :steady } else { pace })
    :explain => open()
  }
}

pub view Help() {
  if @is_open {
    <dialog.Dialog aria-label="How an atoll is made" on.close={@is_open = false}>
      <h3>"How an atoll is made"</h3>
      <p>
        "The island sinks eight centimeters a century. Coral grows only under water, within sixty "
        "meters of the surface, and where no sand smothers it. Surf breaks it into rubble and sand, "
        "and heaps those into islets. The lagoon drains by its deepest gaps, and keeps them open."
      </p>
      <h3>"Things to try"</h3>
      <ul>
        <li>"Pause at the start, and reshape the volcano. The atoll will keep its outline."</li>
        <li>"Drop the sea to strand the reef. Then raise it slowly, or all at once."</li>
        <li>"Turn up the swell, and watch the rim widen."</li>
        <li>"Fill a pass with sand. It's brought up from what has slid into the deep."</li>
        <li>"Pour lava on an old reef, wait until it's buried, and slice through it."</li>
        <li>"Choose a stop on the timeline, and go on from there with another sea."</li>
      </ul>
      <h3>"With the keyboard"</h3>
      <p>
        "Tab to the map, aim with the arrow keys, and hold Space as you would the mouse's button. On "
        "the sea's chart, left and right choose an age, and up and down move its sea. On the "
        "timeline, left and right choose a stop."
      </p>
      <shortcuts.Sheet commands={@commands}/>
      <button on.click={@is_open = false}>"Close"</button>
    </dialog.Dialog>
  }
}
