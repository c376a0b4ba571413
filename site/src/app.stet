// Mind the Guy Ropes: pitch tents by naming them, and leave a clear path to the washroom.
import icons { Icon }
import widgets/dialog
import widgets/toasts
import ./board { Board }
import ./custom { Custom }
import ./editor { EditorPanel }
import ./fence { FenceBar }
import ./game
import ./help { Help }
import ./naming { NameForm }
import ./nightfall { Nightfall }
import ./peg_list { PegList }
import ./picker { SitePicker }
import ./plot { Plot }
import ./report { Report }
import ./roster { Roster }
import ./saved
import ./sharing { Sharing }
import ./sound { SoundSwitch }
import ./stars { StarRow }
import ./whereabouts

view Page() {
  <div
    class="app {if game.is_night { "dark" } else { "light" }}"
    on.keydown={if not whereabouts.is_in_editor { naming.hear_key(event) }}
  >
    // Opening a link closes any dialog that would hide its site.
    <Masthead key={sharing.links_opened}/>
    <main>
      if whereabouts.place is :editor(id) {
        if whereabouts.kept is some(own) { <Editor key={id} id={id} own={own}/> }
      } else {
        <Board key={game.site.id}/>
        <Panel/>
      }
    </main>
    <dialog.ConfirmDialog/>
    <toasts.ToastList/>
  </div>
}

view Masthead() {
  var is_picking = false
  var is_reading_help = false

  <header class="masthead">
    <h1><img src="/icon.svg" alt=""/>"Mind the Guy Ropes"</h1>
    <button class="ghost" aria-label="Campsites" on.click={@is_picking = true}>
      <Icon name={icons.map}/><span class="wide-only">"Campsites"</span>
    </button>
    <button class="ghost" aria-label="How to play" on.click={@is_reading_help = true}>
      <Icon name={icons.circle_question_mark}/><span class="wide-only">"How to play"</span>
    </button>
    <SoundSwitch/>
  </header>
  if @is_reading_help { <Help on.close={@is_reading_help = false}/> }
  if @is_picking { <SitePicker on.close={@is_picking = false}/> }
}

view Editor(id: Text, own: Custom) {
  <div>
    <FenceBar plan={own.plan}/>
    <Plot plan={own.plan}/>
  </div>
  <section class="panel">
    <h2>{own.title}</h2>
    <EditorPanel id={id} own={own}/>
  </section>
}

view Panel() {
  live visit = saved.visit(game.site.id)

  <section class="panel">
    <div class="about">
      <h2>{game.site.title}</h2>
      if @visit.best_score > 0 and not game.is_night {
        <span class="best"><StarRow earned={@visit.stars}/>"Best {@visit.best_score}"</span>
      }
      <p class="muted">{game.site.blurb}</p>
      if whereabouts.kept is some(own) and not game.is_night {
        if own.is_received {
          <button class="small" on.click={whereabouts.make(own.plan)}>
            <Icon name={icons.copy_plus}/>"Make a copy"
          </button>
        } else {
          <button class="small" on.click={whereabouts.open(:editor(game.site.id))}>
            <Icon name={icons.pencil_ruler}/>"Edit map or title"
          </button>
        }
      }
    </div>
    if game.is_night {
      <Report/>
    } else {
      <NameForm/>
      <Roster/>
      <Nightfall/>
    }
    if whereabouts.kept is some(own) { <Sharing own={own}/> }
    <PegList/>
  </section>
}
