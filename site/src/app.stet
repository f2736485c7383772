import ./board { Board }
import ./panels
import ./tray { Tray }

view Page() {
  <div class="page dark">
    <header class="masthead">
      <h1>"Dropped Stitch"</h1>
      <p>"Knit motifs for points. Hope the bag is kind."</p>
    </header>
    <panels.Score/>
    <main>
      <Board/>
      <Tray/>
    </main>
    <panels.PatternBook/>
    <panels.BagContents/>
  </div>
}
