// Tells lobes and gaps from ripples, along a list of levels that starts at the strongest.
import ./cut { Level }
import ./units { Decibels }

// A rise or a fall that's smaller than this is a ripple.
pub type Depth = Decibels where 0 < it <= 1_000_000, "has to be above 0, and at most 1,000,000 dB"

pub type Kind = lobe | gap

// The top of a lobe or the bottom of a gap is at the position `at`. The positions `from` and `to`
// are the evidence that it's no ripple.
pub data Turn { kind: Kind, from: Size, at: Size, to: Size }

// The pattern falls by the whole depth on both sides of a lobe before it gets any stronger, and a
// gap is the reverse.
pub spec fn stands_out(levels: [Level], turn: Turn, depth: Depth) -> Bool {
  turn.from < turn.at < turn.to < levels.size and match turn.kind {
    :lobe => levels[turn.at] - levels[turn.from] >= depth
      and levels[turn.at] - levels[turn.to] >= depth
      and every k in turn.from..turn.to { levels[k] <= levels[turn.at] }
    :gap => levels[turn.from] - levels[turn.at] >= depth
      and levels[turn.to] - levels[turn.at] >= depth
      and every k in turn.from..turn.to { levels[k] >= levels[turn.at] }
  }
}

// A turn of this kind and level was found between two positions.
spec fn is_found(
  levels: [Level],
  turns: [Turn],
  kind: Kind,
  level: Level,
  from: Int,
  to: Int,
) -> Bool {
  any turn in turns {
    turn.kind == kind and from < turn.at < to <= levels.size and levels[turn.at] == level
  }
}

// The first half of standing out: the pattern has come the whole depth from `from` to `at`, and
// goes no further before `end`.
spec fn has_begun(levels: [Level], kind: Kind, from: Int, at: Int, end: Int, depth: Depth) -> Bool {
  0 <= from < at < end <= levels.size and match kind {
    :lobe => levels[at] - levels[from] >= depth and every k in from..end { levels[k] <= levels[at] }
    :gap => levels[from] - levels[at] >= depth and every k in from..end { levels[k] >= levels[at] }
  }
}

// Of equal tops that only a ripple separates, this takes the first.
pub fn find_turns(levels: [Level], depth: Depth) -> List<Turn> {
  require levels.size > 0, levels[0] == 0

  claim every turn in result { stands_out(levels, turn, depth) }

  // Nothing that stands out is missed.
  claim every real: Turn {
    if stands_out(levels, real, depth) {
      is_found(levels, result, real.kind, levels[real.at], real.from, real.to)
    }
  }

  // Gaps and lobes take turns, so nothing is counted twice.
  claim every n, turn in result { (turn.kind == :gap) == (n % 2 == 0) }
  claim every n in 1..result.size { result[n].from == result[n - 1].at }

  var turns = List<Turn>(), kind = Kind.gap, from: Size = 0, extreme: Size = 0
  for at in 1..levels.size {
    invariant from <= extreme < at
    invariant match kind {
      :lobe => levels[extreme] - levels[from] >= depth
        and every k in from..at { levels[k] <= levels[extreme] }
        and every k in extreme..at { levels[extreme] - levels[k] < depth }
      :gap => (from == 0 or levels[from] - levels[extreme] >= depth)
        and every k in from..at { levels[k] >= levels[extreme] }
        and every k in extreme..at { levels[k] - levels[extreme] < depth }
    }

    // Whatever has begun is already found, or else is the turn that's being followed.
    invariant every begun: Turn {
      if has_begun(levels, begun.kind, begun.from, begun.at, at, depth) {
        is_found(levels, turns, begun.kind, levels[begun.at], begun.from, at - 1)
          or (kind == begun.kind and begun.from < extreme and levels[extreme] == levels[begun.at])
      }
    }

    retreat = match kind {
      :lobe => levels[extreme] - levels[at]
      :gap => levels[at] - levels[extreme]
    }

    if retreat < 0 {
      extreme = at
    } else if retreat >= depth {
      turns.push(Turn { kind, from, at: extreme, to: at })
      kind = if kind == :gap { :lobe } else { :gap }
      from = extreme
      extreme = at
    }
  }

  turns
}
