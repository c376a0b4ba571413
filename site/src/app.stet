// Mind the Guy Ropes: pitch tents by naming them, and leave a clear path to the washroom.
import ./board { Board }
import ./game
import ./naming { NameForm }
import ./nightfall { Nightfall }
import ./report { Report }
import ./roster { Roster }

view Page() {
  <div
    class="app {if game.is_night { "dark" } else { "light" }}"
    on.keydown={naming.hear_key(event)}
  >
    <header class="masthead">
      <h1><img src="/icon.svg" alt=""/>"Mind the Guy Ropes"</h1>
    </header>
    <main>
      <Board/>
      <section class="panel">
        <hgroup>
          <h2>{game.site.title}</h2>
          <p>{game.site.blurb}</p>
        </hgroup>
        if game.is_night {
          <Report/>
        } else {
          <NameForm/>
          <Roster/>
          <Nightfall/>
        }
      </section>
    </main>
  </div>
}
