// The one text in which earlier versions of the page saved everything.
import json { Json }
import ./visits { Visit }

// The visits are kept by their site's id, oldest first.
pub data OldSave {
  // The text of a Place.
  last_place: Text = "",
  visits: Map<Text, Visit> = Map(),
  is_muted: Bool = false,
  // Text that couldn't all be read, and has yet to be copied to a key of its own.
  unreadable: Text? = none,
}

pub OldSave is Json {
  is_saved = true
  last_place as "last_site"
  unreadable as "unread"
}

// Keeps each setting and each site's record that can be read by itself.
pub fn read(text: Str) -> OldSave {
  claim if json.try_decode<OldSave>(text) is some(whole) {
    result == whole
  } else {
    // What becomes of a site depends on its own record, and on no other.
    result.unreadable == text and every site, record in records_in(text) {
      result.visits.get(site) == json.try_decode<Visit>(record)
    }
  }

  if json.try_decode<OldSave>(text) is some(whole) { return whole }
  parts = members_of(text)
  OldSave {
    last_place: json.try_decode<Text>(parts.get("last_site") else "") else "",
    visits: readable_visits(records_in(text)),
    is_muted: parts.get("is_muted") == "true",
    unreadable: text,
  }
}

fn readable_visits(records: Map<Text, Text>) -> Map<Text, Visit> {
  claim every site, record in records { result.get(site) == json.try_decode<Visit>(record) }

  var visits = Map<Text, Visit>()
  for site, record in records {
    invariant every other, text in records {
      visits.get(other) == if _rest.has(other) { none } else { json.try_decode<Visit>(text) }
    }

    if json.try_decode<Visit>(record) is some(readable) { visits[site] = readable }
  }

  visits
}

fn records_in(text: Str) -> Map<Text, Text> { members_of(members_of(text).get("visits") else "") }

// The JSON of each member of an object, whatever is in it. Any other text has no members.
fn members_of(text: Str) -> Map<Text, Text> {
  options = json.Options { max_depth: 1, keep_deeper_raw: true, allow_duplicates: true }
  var members = Map<Text, Text>()
  {
    for member in json.parse_with(text, options).root().entries() {
      members[member.name] = member.value.json()
    }
  } catch _ {
    return Map()
  }

  members
}
