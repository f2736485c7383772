import icons { Icon }
import storage
import widgets/menus
import ./waking

live sound = storage.slot("dropped-stitch.sound", true)
live symbols = storage.slot("dropped-stitch.symbols", false)

pub live has_sound = @sound.value
pub live has_symbols = @symbols.value

live _catch_up = waking.watch(on.wake: {
  @sound.read_again()
  @symbols.read_again()
})

pub view OptionsMenu() {
  <menus.Menu class="icon ghost" aria-label="Options">
    view label() { <Icon name={icons.settings}/> }
    <menus.CheckboxItem checked={@has_sound} on.click={@sound.set(not @has_sound)}>
      "Sound"
    </menus.CheckboxItem>
    <menus.CheckboxItem checked={@has_symbols} on.click={@symbols.set(not @has_symbols)}>
      "Mark colors with symbols"
    </menus.CheckboxItem>
  </menus.Menu>
}
