// How a bulletin is drawn. Every screen uses this, so none shows one without its drill label.
import ../../src/script { Wire }

pub view DrillTape() { <p class="tape"><span>"Drill · not a real event"</span></p> }

pub view WireCard(number: Int, wire: Wire, children: view()) {
  <article class="wire" aria-label="Wire {number}">
    <DrillTape/>
    <header>
      <h3>"Bulletin {number}"</h3>
      <span class="source">{wire.source}</span>
      if wire.time is some(clock) {
        <span class="clock">"{Int(clock.hour).zero_pad(2)}:{Int(clock.minute).zero_pad(2)}"</span>
      }
    </header>
    <p class="copy">{wire.body}</p>
    children()
  </article>
}
