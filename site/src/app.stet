import ./board { Board }
import ./tray { Tray }

view Page() {
  <div class="page dark">
    <header class="masthead">
      <h1>"Dropped Stitch"</h1>
    </header>
    <main>
      <Board/>
      <Tray/>
    </main>
  </div>
}
