import widgets/dialog
import ./board { Board }
import ./casting_on { NewSweaterMenu }
import ./panels
import ./tray { Tray }

view Page() {
  <div class="page dark">
    <header class="masthead">
      <h1>"Dropped Stitch"</h1>
      <p>"Knit motifs for points. Hope the bag is kind."</p>
    </header>
    <div class="tools"><NewSweaterMenu/></div>
    <panels.Score/>
    <main>
      <Board/>
      <Tray/>
    </main>
    <panels.PatternBook/>
    <panels.BagContents/>
    <dialog.ConfirmDialog/>
  </div>
}
