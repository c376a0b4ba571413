// One tab's play on one site: its moves, the name that's being tried, and whether it's night.
import ./camp { Attempt, Camp, Tent, ropes_of }
import ./forecast { Forecast }
import ./moves { Move }
import ./night { Stars, is_fair }
import ./sites { Site }
import ./words

pub type Play {
  pub readonly site: Site,
  pub readonly made: List<Move>,
  pub readonly camp: Camp,
  // The pitch whose tent is being named.
  pub readonly selected: Int,
  // This keeps the case that it was typed in, since rewriting a field would move its caret.
  pub readonly typed: Text = "",
  pub readonly is_night: Bool = false,
}
  // The tents are the ones that these moves would bring back after a reload.
  claim if moves.replay(@site.ground, @made) returns again { identical(@camp, again) }
  claim identical(@camp.ground, @site.ground)
  // Whatever moves were saved, the selected tent is one of the site's.
  claim 0 <= @selected < @site.ground.pitches.size
  // Night waits for a half-typed name, so that the ropes which count are the ones that were
  // showing.
  claim if @is_night { @camp.is_full() and @typed.is_empty() }
  // Nothing can be pitched, struck, undone or typed while it's night.
  claim every pub method except [wake_up] {
    if old @is_night { identical(self, old self) }
  }
  claim every pub method except [fall_asleep] { old @is_night or not @is_night }
  claim every pub method { identical(@site, old @site) }

pub fn Play.new(take site: Site, take made: List<Move>) -> Play {
  require not site.ground.pitches.is_empty()
  claim identical(result.site, old site) and result.made == old made and not result.is_night

  camp = moves.replay(site.ground, made)
  Play { site, made, selected: camp.next_empty(0), camp }
}

pub fn Play.draft(self) -> Text { words.tidy(@typed) }

pub fn Play.attempt(self) -> Attempt? {
  if @typed.is_empty() { none } else { @camp.attempt(@selected, @draft()) }
}

pub fn Play.can_pitch(self) -> Bool {
  claim result == (not @typed.is_empty() and @camp.attempt(@selected, @draft()).flaw is none)

  @attempt() is some(tried) and tried.flaw is none
}

pub fn Play.can_sleep(self) -> Bool {
  claim result
    == (@typed.is_empty()
      and every pitch in 0..@site.ground.pitches.size { @camp.tents.has(pitch) })

  @camp.is_full() and @typed.is_empty()
}

// The tents as they're shown, with the name that's being tried in place of the one it would
// replace.
pub fn Play.shown_tents(self) -> Map<Int, Tent> {
  var shown = @camp.tents
  if @attempt() is some(trial) { shown[@selected] = trial.tent }
  shown
}

// How the night would go with the tents that are shown.
pub fn Play.outlook(self) -> Forecast {
  claim identical(result, forecast.with_ropes(@site.ground, ropes_of(@site.ground, @shown_tents())))
  claim if @is_night and @camp.ropes() returns ropes { is_fair(result.tally, @site.ground, ropes) }

  forecast.with_ropes(@site.ground, ropes_of(@site.ground, @shown_tents()))
}

pub fn Play.select(edit self, pitch: Int) {
  require 0 <= pitch < @site.ground.pitches.size
  claim @made == old @made

  if @is_night { return }
  if pitch != @selected { @typed = "" }
  @selected = pitch
}

pub fn Play.write(edit self, text: Str) {
  claim identical(self, Play { ..old self, typed: @typed })

  if @is_night { return }
  letters = words.tidy(text)
  @typed = if letters.size == text.size { text } else { letters }
}

// This and the next three return whether they changed the moves, which then have to be saved.
pub fn Play.pitch(edit self) -> Bool {
  claim result == (old self).can_pitch()
  claim if result {
    @made == old @made + [Move.pitch(old @selected, (old self).draft())]
  } else {
    identical(self, old self)
  }

  // The tent goes up just as it was shown.
  claim if result { @camp.tents == (old self).shown_tents() }

  if not @can_pitch() { return false }
  @make(:pitch(@selected, @draft()))
  @selected = @camp.next_empty(@selected)
  true
}

pub fn Play.strike(edit self, pitch: Int) -> Bool {
  require 0 <= pitch < @site.ground.pitches.size
  claim result == not old @is_night
  claim if result {
    @made == old @made + [Move.strike(pitch)] and not @camp.tents.has(pitch)
  }

  claim every other: Int {
    other == pitch or @camp.tents.get(other) == (old @camp.tents).get(other)
  }

  if @is_night { return false }
  @make(:strike(pitch))
  @selected = pitch
  true
}

pub fn Play.strike_all(edit self) -> Bool {
  claim result == not old @is_night
  claim if result {
    @made == old @made + [Move.strike_all] and @camp.tents.is_empty()
  }

  if @is_night { return false }
  @make(:strike_all)
  @selected = 0
  true
}

pub fn Play.undo(edit self) -> Bool {
  claim result == (not old @is_night and not (old @made).is_empty())
  claim if result {
    @made == (old @made)[..(old @made).size - 1]
  } else {
    identical(self, old self)
  }

  if @is_night { return false }
  last = @made.pop() else return false
  @camp = moves.replay(@site.ground, @made)
  @typed = ""

  // A saved move may name a tent that this site doesn't have.
  if last is :pitch(number, _) | :strike(number) and 0 <= number < @site.ground.pitches.size {
    @selected = number
  }

  true
}

// Takes up the moves that another tab has saved. The name that's being tried stays.
pub fn Play.catch_up(edit self, made: [Move]) {
  claim @is_night or @made == made
  claim @selected == old @selected and @typed == old @typed

  if @is_night or @made == made { return }
  @made = made
  @camp = moves.replay(@site.ground, @made)
}

// What a night earned. Only this file can make one, so no other score can be saved.
pub type Earnings { pub readonly site_id: Text, pub readonly score: Int, pub readonly stars: Stars }

// Returns none if it's night already, or if the camp isn't ready for it.
pub fn Play.fall_asleep(edit self) -> Earnings? {
  claim (result is not none) == (not old @is_night and (old self).can_sleep())
  claim identical(self, Play { ..old self, is_night: result is not none or old @is_night })

  // They're this site's, and come from the tally that's shown, which is that of the pitched tents.
  claim if result is some(earned) {
    earned.site_id == @site.id
      and earned.score == @outlook().tally.score()
      and earned.stars == @outlook().tally.stars(@site.par)
  }

  if @is_night or not @can_sleep() { return none }
  @is_night = true
  tally = @outlook().tally
  Earnings { site_id: @site.id, score: tally.score(), stars: tally.stars(@site.par) }
}

pub fn Play.wake_up(edit self) {
  claim identical(self, Play { ..old self, is_night: false })

  @is_night = false
}

fn Play.make(edit self, move: Move) {
  require not @is_night

  spec earlier = @made
  @made.push(move)
  @camp = moves.after(@camp, move)
  @typed = ""
  proof moves.replay_ends_with_the_last_move(@site.ground, earlier, @made)
}
