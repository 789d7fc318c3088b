import ./art/craft { Emblem }
import ./session
import ./views/weekend { Weekend }

view Page() {
  <div class="page light">
    <header class="masthead">
      <Emblem balloon={:cow}/>
      <hgroup>
        <h1>"Weather Permitting"</h1>
        <p>"Every voucher is a flight you owe."</p>
      </hgroup>
    </header>
    <main>
      <Weekend/>
      <button class="primary" on.click={session.play(:fly)}>"Fly the weekend"</button>
    </main>
  </div>
}
