// The one sheet that's kept in the browser, which all of its tabs share.
import json
import storage
import ../rules/invention { Invention }
import ../rules/patent
import ../rules/samples { Sample }
import ./visit
import ./workshop

live slot = storage.slot<Text>(
  "invention",
  "",
  from_text: read_stored,
  on.outside_change: visit.follow_other_tab(),
)

internal live is_unreadable = @slot.is_unreadable

// The slot keeps a copy of whatever this refuses, before it saves over that.
fn read_stored(stored: Str) -> Text? {
  text = try json.try_decode<Text>(stored)
  if patent.parse(text) is none { none } else { text }
}

// With nothing saved, or nothing that can be read, this is a sample.
internal fn load() -> Invention {
  patent.parse(@slot.value) else Invention(Sample.snail.machine(), workshop.new_seed())
}

internal fn save(invention: Invention) { @slot.set(patent.write(invention)) }

internal fn read_again() { @slot.read_again() }
