import ./board { Board }

view Page() {
  <main>
    <h1>"Dropped Stitch"</h1>
    <Board/>
  </main>
}
