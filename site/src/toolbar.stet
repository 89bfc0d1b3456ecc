// The buttons, and the keys that do the same.
import icons { Icon }
import widgets/shortcuts { Command, Keys }
import ./controls
import ./ring
import ./sketchbook

table Choice  | label: Str        | keys: Keys | tip: Str {
  fine_rake   | "Fine rake"       | "1"        | "Four close tines, which suit calm waves"
  medium_rake | "Medium rake"     | "2"        | "Two tines, which suit gentle waves"
  broad_hoe   | "Broad hoe"       | "3"        | "One wide furrow, which suits lively waves"
  stone       | "Stone"           | "4"        | "Set down a stone to shelter the sand behind it, or lift one"
  undo        | "Undo"            | "u"        | "Take back your latest stroke, at low tide"
  artist      | "Artist"          | "a"        | "Without the artist, the sea waits until you call it"
  calm        | "Calm"            | "c"        | "Fine ripples. Too weak to move black grains"
  gentle      | "Gentle"          | "g"        | "Middling ripples"
  lively      | "Lively"          | "l"        | "Broad ripples, made quickly"
  outline     | "Outline"         | "o"        | "Show the lines that were raked: gold if they survive, blue if not, white if they wait for the tide"
  tide        | "Call the tide"   | "t"        | "Bring the tide in now"
  storm       | "Smooth the sand" | "s"        | "Bring on the night's storm, and a new day"
  keep        | "Keep"            | "k"        | "Save today's drawing in the sketchbook"
  book        | "Sketchbook"      | "b"        | "See the drawings that you've kept, and try them under other waves"
}

fn choose(choice: Choice) {
  match choice {
    :fine_rake => controls.choose_tool(:rake(:fine))
    :medium_rake => controls.choose_tool(:rake(:medium))
    :broad_hoe => controls.choose_tool(:rake(:broad))
    :stone => controls.choose_tool(:stone)
    :undo => if not sketchbook.is_open { controls.send(:undo) }
    :artist => controls.toggle_artist()
    :calm => controls.choose_swell(:calm)
    :gentle => controls.choose_swell(:gentle)
    :lively => controls.choose_swell(:lively)
    :outline => controls.toggle_outline()
    :tide => controls.send(:call_tide)
    :storm => controls.send(:call_storm)
    :keep => controls.send(:keep)
    :book => {
      if controls.holder is some(holder) { controls.let_go(holder) }
      sketchbook.toggle()
    }
  }
}

var listener = shortcuts.Listener()

pub fn press_key(event: KeyEvent) {
  if ring.is_arrow(event.key) and not (event.alt or event.ctrl or event.meta) {
    event.prevent_default()
    ring.press_arrow(event.key)
    return
  }

  press_shortcut(event, Choice.all)
}

// The sea isn't called from inside the book, and there the arrows scroll.
pub fn press_key_in_book(event: KeyEvent) {
  press_shortcut(event, Choice.all.filter(choice => choice is not :tide | :storm))
}

fn press_shortcut(event: KeyEvent, choices: [Choice]) {
  var commands =
    choices.map(choice => Command { id: choice, label: choice.label, keys: choice.keys })
  commands.push(Command { id: Choice.undo, label: Choice.undo.label, keys: "mod+z" })
  if @listener.press(event, commands) is some(choice) and not event.repeat { choose(choice) }
}

pub view Toolbar(is_low_tide: Bool) {
  <div class="bar bottom">
    <div class="cluster">
      <div class="panel" role="group" aria-label="Tools">
        <Button choice={:fine_rake} is_on={controls.tool == :rake(:fine)}>
          <Icon name={icons.tally_4}/>
        </Button>
        <Button choice={:medium_rake} is_on={controls.tool == :rake(:medium)}>
          <Icon name={icons.tally_2}/>
        </Button>
        <Button choice={:broad_hoe} is_on={controls.tool == :rake(:broad)}>
          <Icon name={icons.shovel}/>
        </Button>
        <Button choice={:stone} is_on={controls.tool == :stone}><Icon name={icons.stone}/></Button>
        <Button choice={:undo} disabled={not is_low_tide}><Icon name={icons.undo_2}/></Button>
      </div>
      <div class="panel">
        <Button choice={:artist} is_on={controls.has_artist}>
          <Icon name={icons.person_standing}/>
        </Button>
        <Button choice={:outline} is_on={controls.shows_outline}><Icon name={icons.eye}/></Button>
        <Button choice={:keep}><Icon name={icons.bookmark_plus}/></Button>
        <Button choice={:book} aria-haspopup="dialog"><Icon name={icons.book_open}/></Button>
      </div>
    </div>
    <div class="cluster">
      <div class="panel waves" role="group" aria-label="Waves">
        <Button choice={:calm} is_on={controls.swell == :calm}></Button>
        <Button choice={:gentle} is_on={controls.swell == :gentle}></Button>
        <Button choice={:lively} is_on={controls.swell == :lively}></Button>
      </div>
      <div class="panel calls">
        <Button choice={:tide} disabled={not is_low_tide}><Icon name={icons.waves}/></Button>
        <Button choice={:storm} disabled={not is_low_tide}><Icon name={icons.moon}/></Button>
      </div>
    </div>
  </div>
}

view Button(choice: Choice, is_on: Bool? = none, children: view(), ...button) {
  <button
    aria-label={choice.label}
    aria-pressed={is_on}
    data-tip={choice.tip}
    data-tip-keys={choice.keys.upper_ascii()}
    on.click={choose(choice)}
    ...
  >
    children()
    <span>{choice.label}</span>
  </button>
}
