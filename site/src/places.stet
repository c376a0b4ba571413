// Where a tab can be, and what it finds when it goes there.
import time { Date }
import ./custom { Custom }
import ./sites { Site }
import ./wild

// Each holds a site's id.
pub type Place = play(id: Text) | editor(id: Text)

pub fn Place.id(self) -> Text {
  match self {
    :play(id) | :editor(id) => id
  }
}

const editor_prefix = "editing-"

// A place is only a text while it's in the browser's storage.
pub fn Place.text(self) -> Text {
  match self {
    :play(id) => id
    :editor(id) => "{editor_prefix}{id}"
  }
}

pub fn read(text: Str) -> Place {
  claim result.text() == text

  if text.strip_prefix(editor_prefix) is some(id) { :editor(id) } else { :play(text) }
}

// Back Garden stands in for a site that can't be opened.
pub type Opening = play(Site) | editor(id: Text) | back_garden(is_damaged: Bool)

pub const back_garden = sites.tour[0]

// `kept` is what's saved of this place's site, if that was made or received.
pub fn Place.opening(self, kept: Custom?, today: Date) -> Opening {
  // A received site is never edited, and a map that can't be played is never played.
  claim if result is :editor(id) { id == @id() and kept is some(own) and not own.is_received }
  claim if result is :play(site) and kept is some(own) {
    site.id == @id() and own.plan.is_playable()
  }

  // A maker is never shut out of their own site.
  claim if kept is some(own) and not own.is_received { result is not :back_garden(_) }

  match (self, kept) {
    (:play(id), some(own)) if own.plan.is_playable() => :play(own.site(id))
    (:play(id) | :editor(id), some(own)) if not own.is_received => :editor(id)
    (:play(_), some(_)) => :back_garden(is_damaged: true)
    // Yesterday's wild site has gone, so someone who left off there gets today's.
    (:play(id), none) if wild.is_id(id) => :play(wild.site_for(today))
    (:play(id), none) if sites.find(id) is some(site) => :play(site)
    else => :back_garden(is_damaged: false)
  }
}

pub fn Opening.place(self) -> Place {
  match self {
    :play(site) => :play(site.id)
    :editor(id) => :editor(id)
    :back_garden(_) => :play(back_garden.id)
  }
}
