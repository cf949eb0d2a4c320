// A child, their exclusions, and the names that are marked as fine for them. Whether they can have
// a dish also depends on the stock, so that's in household/exclusions.stet.
import json { Json }
import ./matching { can_be_marked, mentions }
import ./names { key_of }

pub type ChildId = distinct Int

// A name that one exclusion catches, and that the parent has said is fine.
pub data Mark { exclusion: Text, name: Text }

// No mark outlives its exclusion.
pub data Child { name: Text, excluded: List<Text> = [], marks: List<Mark> = [] }
  where marks.all(mark => excluded.has(mark.exclusion))

pub Child is Json

// The exclusion catches the name, and it isn't marked as fine.
pub fn Child.bars(self, name: Str, excluded: Str) -> Bool {
  mentions(name, excluded) and not @is_marked(name, excluded)
}

fn Mark.is_for(self, name: Str, excluded: Str) -> Bool {
  @exclusion == excluded and key_of(@name) == key_of(name)
}

// A copy may have been edited by hand, so a mark on the exclusion itself doesn't count.
pub fn Child.is_marked(self, name: Str, excluded: Str) -> Bool {
  @marks.any(mark => mark.is_for(name, excluded)) and can_be_marked(name, excluded)
}

pub fn Child.set_mark(edit self, name: Str, excluded: Str, is_fine: Bool) {
  claim @is_marked(name, excluded)
    == (is_fine and @excluded.has(excluded) and can_be_marked(name, excluded))

  // Every other name and exclusion still counts as it did.
  claim identical(self, Child { ..old self, marks: @marks })
  claim every mark: Mark {
    if mark.exclusion != excluded or key_of(mark.name) != key_of(name) {
      @marks.has(mark) == (old @marks).has(mark)
    }
  }

  @marks.retain(mark => not mark.is_for(name, excluded))
  if is_fine and @excluded.has(excluded) and can_be_marked(name, excluded) {
    @marks.push(Mark { exclusion: excluded, name })
  }
}

pub fn Child.set_excluded(edit self, take excluded: List<Text>) {
  claim @excluded == old excluded
  claim @marks == (old @marks).filter(mark => @excluded.has(mark.exclusion))

  @marks.retain(mark => excluded.has(mark.exclusion))
  @excluded = excluded
}
