// What has been seen of one key, and the group that this puts it in.
import ./keys

// Where a key's first digit is. `file` is the file's position in the order of reading. Lines and
// columns start at 1, and a column is a byte.
pub data Place { file: Size, line: Size, column: Size }

Place is Ordered

pub data Sighting { place: Place, is_before_watermark: Bool }

pub type Group = clean | duplicated | missing | early

// Sightings that don't overlap. `second` is none if there's only one.
pub data Copies { count: Size, first: Place, second: Place?, last: Place }
  where count >= 1 and (second is none) == (count == 1)

pub type Tally {
  pub readonly copies: Copies? = none,
  is_early: Bool = false,
  pub readonly history: ProofOnly<List<Sighting>> = proof_only([]),
}
  claim (@copies is none) == @history.is_empty()
  claim @is_early == any seen in @history { seen.is_before_watermark }
  claim if @copies is some(copies) {
    (any seen in @history { seen.place == copies.first })
      and if copies.count == 1 {
        copies.last == copies.first and every seen in @history {
          copies.first <= seen.place and share_a_byte(copies.first, seen.place)
        }
      } else {
        any seen in @history { not share_a_byte(copies.first, seen.place) }
      }
  }

pub spec fn share_a_byte(a: Place, b: Place) -> Bool {
  a.file == b.file and a.line == b.line and a.column < b.column + 32 and b.column < a.column + 32
}

pub spec fn has_two_apart(history: [Sighting]) -> Bool {
  any a in history {
    any b in history { not share_a_byte(a.place, b.place) }
  }
}

pub fn Tally.new() -> Tally {
  claim result.history.is_empty()

  Tally {}
}

// Sightings have to be recorded in the order of their places.
pub fn Tally.record(edit self, sighting: Sighting) {
  require if @copies is some(copies) { copies.last <= sighting.place }
  claim @history == old @history + [sighting]

  place = sighting.place
  @history = proof_only(@history + [sighting])
  if sighting.is_before_watermark { @is_early = true }
  @copies = match @copies {
    none => Copies { count: 1, first: place, second: none, last: place }
    some(had) if starts_inside(place, had.last) => had
    some(had) => Copies { ..had, count: had.count + 1, second: had.second else place, last: place }
  }
}

// A key can overlap itself, as 32 zeros do in a run of 33.
fn starts_inside(later: Place, earlier: Place) -> Bool {
  later.file == earlier.file
    and later.line == earlier.line
    and later.column - earlier.column < keys.digit_count
}

pub fn Tally.group(self) -> Group {
  claim (result is :missing) == @history.is_empty()
  claim (result is :duplicated) == has_two_apart(@history)
  claim (result is :early)
    == (not has_two_apart(@history) and any seen in @history { seen.is_before_watermark })

  // The harm: a key that was lost, written twice or written too soon is called clean.
  claim if result is :clean {
    @history.size > 0 and every a in @history {
      not a.is_before_watermark and every b in @history { share_a_byte(a.place, b.place) }
    }
  }

  copies = @copies else return :missing
  if copies.count > 1 { :duplicated } else if @is_early { :early } else { :clean }
}
