// Two Geese and a Stick. This file lays out the page.
import ./board { Board }
import ./commentary { Commentary }
import ./controls { Controls }
import ./narrator { Narrator }

view Page() {
  <div class="page">
    <header>
      <h1>"Two Geese " <em>"and a"</em> " Stick"</h1>
    </header>
    <main>
      <Board/>
      <div class="panel">
        <Narrator/>
        <div class="log"><Commentary/></div>
        <Controls/>
      </div>
    </main>
  </div>
}
