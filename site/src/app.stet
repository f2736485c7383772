import widgets/dialog
import widgets/toasts
import widgets/tooltips
import ./board { Board }
import ./casting_on { NewSweaterMenu }
import ./drawer { Drawer }
import ./help { Help }
import ./keys
import ./label { Label }
import ./options { OptionsMenu }
import ./panels
import ./picture/lettering { BrowserLettering, Lettering }
import ./session
import ./speaker { BrowserSpeaker, Speaker }
import ./tray { Tray }

with Speaker = BrowserSpeaker {}
with Lettering = BrowserLettering {}

view Page() {
  <div class="page dark" class.finished={session.game.is_over()} on.keydown={keys.press(event)}>
    <header class="masthead">
      <h1>"Dropped Stitch"</h1>
      <p>"Knit motifs for points. Hope the bag is kind."</p>
    </header>
    <div class="tools">
      <Help/>
      <NewSweaterMenu/>
      <Drawer/>
      <OptionsMenu/>
    </div>
    <panels.Score/>
    <main>
      <Board/>
      if session.game.is_over() { <Label/> } else { <Tray/> }
    </main>
    <panels.PatternBook/>
    <panels.BagContents/>
    <dialog.ConfirmDialog/>
    <toasts.ToastList/>
    <tooltips.Tooltips/>
  </div>
}
