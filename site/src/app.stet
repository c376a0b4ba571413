// Mind the Guy Ropes: pitch tents by naming them, and leave a clear path to the washroom.
import ./board { Board }
import ./game
import ./naming { NameForm }
import ./roster { Roster }

view Page() {
  <div class="app light" on.keydown={naming.hear_key(event)}>
    <header class="masthead">
      <h1><img src="/icon.svg" alt=""/>"Mind the Guy Ropes"</h1>
    </header>
    <main>
      <Board/>
      <section class="panel">
        <hgroup>
          <h2>{game.site.title}</h2>
          <p>{game.site.blurb}</p>
        </hgroup>
        <NameForm/>
        <Roster/>
      </section>
    </main>
  </div>
}
