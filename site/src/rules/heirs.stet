// Carries a map over to a changed mine. Each chamber's words and the players' start stay with their
// chamber, and each door with its doorway. A tag alone can't do that, since the pieces of a divided
// loop are counted afresh at each survey.
import ./document { Document, Note }
import ./doors { Opening }
import ./doorways { Sill }
import ./mine { Mine }
import ./players { start_in }
import ./rooms { Chamber, Tag, no_chamber }

// The chamber that the players started in, or so many doors.
pub type Loss = start | doors(Int)

// Moves all that's saved by a chamber or a doorway of `before` to its place in `after`, and returns
// what had nowhere to go. Anything new that's saved in that way has to be handed down here too.
pub fn carry_over(edit written: Document, before: Mine, after: Mine) -> List<Loss> {
  claim identical(written.plan, old written.plan) and written.title == old written.title
  claim written.notes.size == (old written.notes).size
  claim every i, note in old written.notes {
    is_handed_down(before.chambers, after, note, written.notes[i])
  }

  old_openings = doors.openings(before, written.doors)
  new_openings = hand_down_doors(old_openings, doors.openings(after, []))
  written.doors = doors.to_save(new_openings)
  written.notes = hand_down(written.notes, before.chambers, after)
  written.start = hand_down_start(written.start, before.chambers, after)

  var losses = List<Loss>()
  if written.start is none and not before.chambers.is_empty() { losses.push(:start) }
  gone = lost_doors(old_openings, new_openings)
  if gone > 0 { losses.push(:doors(gone)) }
  losses
}

// The notes as they should be once the chambers in `before` have become those of `after`.
fn hand_down(notes: [Note], before: [Chamber], after: Mine) -> List<Note> {
  // No words are lost or copied, and they never turn up in a chamber that they weren't written for.
  claim result.size == notes.size
  claim every i, note in notes { is_handed_down(before, after, note, result[i]) }

  notes.map(note => Note { ..note, tag: follow(note.tag, before, after) else no_chamber })
}

// The tag that takes this one's place, or none if its chamber has gone.
pub fn follow(tag: Tag, before: [Chamber], after: Mine) -> Tag? {
  claim match (home_of(before, tag), result) {
    (some(home), some(next)) => any it in after.chambers {
      reaches_core_of(home, it) and it.tags.has(next)
    }
    (some(home), none) => not any it in after.chambers { reaches_core_of(home, it) }
    (none, _) => result is none
  }

  heir_tag(try home_of(before, tag), tag, after)
}

// The players' start as it should be saved, or none if they had no chamber or it has gone.
fn hand_down_start(chosen: Tag?, before: [Chamber], after: Mine) -> Tag? {
  // Chosen or not, it stays with its chamber for as long as any of that is in a core.
  claim match (start_in(before, chosen), result) {
    (some(i), some(next)) => any it in after.chambers {
      reaches_core_of(before[i], it) and it.tags.has(next)
    }
    (some(i), none) => not any it in after.chambers { reaches_core_of(before[i], it) }
    (none, _) => result is none
  }

  home = before[try start_in(before, chosen)]
  heir_tag(home, home.tags.first_where(it => chosen == it) else home.tags[0], after)
}

// The notes that the key shows by themselves, since no chamber's entry does.
pub fn set_aside(notes: [Note], chambers: [Chamber]) -> List<Note> {
  claim every note in notes {
    result.has(note) == not (note.is_blank() or any it in chambers { it.tags.has(note.tag) })
  }

  notes.filter(note => not note.is_blank() and home_of(chambers, note.tag) is none)
}

fn home_of(chambers: [Chamber], tag: Tag) -> read Chamber? {
  chambers.first_where(it => it.tags.has(tag))
}

// The heir has most of the floor that the tag's own loop opened, or else most of the chamber's.
fn heir_tag(home: Chamber, tag: Tag, after: Mine) -> Tag? {
  claim match result {
    some(next) => any it in after.chambers { reaches_core_of(home, it) and it.tags.has(next) }
    none => not any it in after.chambers { reaches_core_of(home, it) }
  }

  layer = after.layer(home.level)
  floor = Set.of(home.cells)
  heirs =
    after.chambers.filter(it => it.level == home.level and it.core.any(cell => floor.has(cell)))
  heir = try heirs.max_by(it => {
    kept = home.cells.filter(cell => layer.region(cell) == it.seed)
    (kept.count(cell => layer.footprints.loop_at[cell] == tag.loop_number), kept.size)
  })

  heir.tags.first_where(it => it.loop_number == tag.loop_number) else heir.tags[0]
}

// Gives each opening in `after` the hardest door of those in `before` that it has come from.
fn hand_down_doors(before: [Opening], after: [Opening]) -> List<Opening> {
  claim result.size == after.size
  claim every i, later in after {
    result[i].level == later.level and result[i].doorway == later.doorway
  }

  // A doorway that keeps even one step of an old one keeps its door, or gets a harder one. So no
  // stroke bares a secret doorway by widening, narrowing, merging or dividing it.
  claim every later in result {
    every earlier in before {
      if earlier.door is some(kind) and shares_step(earlier, later) {
        doors.is_at_least(later.door, kind)
      }
    }
  }

  // No door comes from nowhere.
  claim every later in result {
    later.door is none
      or any earlier in before { earlier.door == later.door and is_near(earlier, later) }
  }

  shut = before.filter(it => it.door is not none)
  after.map(later => Opening {
    ..later,
    door: doors.hardest(shut.filter(it => lives_on(it, later)).filter_map(it => it.door)),
  })
}

// How many doors have no doorway left to go to.
fn lost_doors(before: [Opening], after: [Opening]) -> Int {
  before.count(it => it.door is not none and not after.any(later => lives_on(it, later)))
}

fn lives_on(earlier: Opening, later: Opening) -> Bool {
  earlier.level == later.level
    and earlier.doorway.sills.any(was => later.doorway.sills.any(now => is_same_step(was, now)))
}

// A narrow doorway can move in or out by a cell, when tidying gives that cell to the other side.
fn is_same_step(was: Sill, now: Sill) -> Bool {
  was == now or was.outside() == now.inside or was.inside == now.outside()
}

spec fn shares_step(earlier: Opening, later: Opening) -> Bool {
  earlier.level == later.level
    and any sill in earlier.doorway.sills { later.doorway.sills.has(sill) }
}

// They have a cell in common, on one side or the other.
spec fn is_near(earlier: Opening, later: Opening) -> Bool {
  earlier.level == later.level and any was in earlier.doorway.sills {
    any now in later.doorway.sills {
      was.inside == now.inside or was.inside == now.outside() or was.outside() == now.inside
    }
  }
}

// Some of the earlier one's floor is in the later one's core. So if backfill leaves a scrap of one
// chamber as an alcove of the next, the two haven't merged.
spec fn reaches_core_of(earlier: Chamber, later: Chamber) -> Bool {
  earlier.level == later.level and any cell in earlier.cells { later.core.has(cell) }
}

// It has the same words, on a chamber with some of the same floor in its core. If there's no such
// chamber, it has the tag that no chamber ever has.
spec fn is_handed_down(before: [Chamber], after: Mine, note: Note, heir: Note) -> Bool {
  heir.name == note.name and heir.text == note.text and match home_of(before, note.tag) {
    some(home) if after.chambers.any(it => reaches_core_of(home, it)) => any it in after.chambers {
      reaches_core_of(home, it) and it.tags.has(heir.tag)
    }
    else => heir.tag == no_chamber
  }
}
