// Spreads the samples' dates through the order. Each deposit is taken to have one date, which is no
// earlier than that of anything under it.
import json { Json }
import ./chains { has_chain }
import ./links { Link }
import ./order { Order }
import ./wall { Number }
import ./years { Range, Year }

// What the user makes of a sample. A residual one was already old when it was buried, and an
// intrusive one got in afterward, so each of those still limits its deposit on one side.
pub table Verdict | sets_earliest: Bool | sets_latest: Bool {
  trusted         | true                | true
  residual        | true                | false
  intrusive       | false               | true
  set_aside       | false               | false
}

pub Verdict is Json

// A sample, with the deposit that it's pinned in.
pub data Find { key id: Number, deposit: Number, range: Range, verdict: Verdict }

// The years in which a deposit can have formed, as the samples that set its two limits.
pub data Limits { floor: Find?, ceiling: Find? }

pub fn Limits.earliest(self) -> Year? {
  claim if @floor is some(find) { result == find.range.earliest } else { result is none }

  @floor?.range.earliest
}

pub fn Limits.latest(self) -> Year? {
  claim if @ceiling is some(find) { result == find.range.latest } else { result is none }

  @ceiling?.range.latest
}

pub fn Limits.is_impossible(self) -> Bool {
  claim result == not any year: Year { (@earliest() else year) <= year <= (@latest() else year) }

  @earliest() is some(earliest) and @latest() is some(latest) and latest < earliest
}

pub spec fn holds_up(links: [Link], find: Find, number: Number) -> Bool {
  find.verdict.sets_earliest and has_chain(links, number, find.deposit)
}

pub spec fn holds_down(links: [Link], find: Find, number: Number) -> Bool {
  find.verdict.sets_latest and has_chain(links, find.deposit, number)
}

pub fn limits_of(order: Order, finds: [Find], number: Number) -> Limits {
  // Each limit comes from a sample that's in the deposit, or has a chain to it.
  claim if result.floor is some(floor) { finds.has(floor) and holds_up(order.links, floor, number) }
  claim if result.ceiling is some(ceiling) {
    finds.has(ceiling) and holds_down(order.links, ceiling, number)
  }

  // No such sample gives a tighter one.
  claim every find in finds {
    if holds_up(order.links, find, number) {
      result.earliest() is some(year) and year >= find.range.earliest
    }
  }

  claim every find in finds {
    if holds_down(order.links, find, number) {
      result.latest() is some(year) and year <= find.range.latest
    }
  }

  under = finds.filter(find => find.verdict.sets_earliest and order.reaches(number, find.deposit))
  over = finds.filter(find => find.verdict.sets_latest and order.reaches(find.deposit, number))
  Limits {
    floor: under.max_by(find => find.range.earliest),
    ceiling: over.min_by(find => find.range.latest),
  }
}

// Two samples that can't both be right. The range of `older` ends before that of `younger` begins,
// though `older` lies over it or in the same deposit.
pub data Conflict { older: Find, younger: Find }

fn Conflict.involves(self, find: Find) -> Bool { @older == find or @younger == find }

pub fn find_conflicts(order: Order, finds: [Find]) -> List<Conflict> {
  claim every conflict: Conflict {
    result.has(conflict)
      == (finds.has(conflict.older)
        and finds.has(conflict.younger)
        and conflict.older.verdict.sets_latest
        and holds_up(order.links, conflict.younger, conflict.older.deposit)
        and conflict.older.range.latest < conflict.younger.range.earliest)
  }

  // A conflict that was listed twice would count twice in naming the suspect.
  claim if finds.all_distinct(find => find.id) { result.all_distinct(conflict => conflict) }

  var conflicts = List<Conflict>()
  for at, older in finds {
    for index, younger in finds {
      invariant every it: Conflict {
        conflicts.has(it)
          == (clash(order, it.older, it.younger)
            and ((finds[..at].has(it.older) and finds.has(it.younger))
              or (it.older == older and finds[..index].has(it.younger))))
      }

      invariant if finds.all_distinct(find => find.id) { conflicts.all_distinct(it => it) }

      if clash(order, older, younger) { conflicts.push(Conflict { older, younger }) }
    }
  }

  conflicts
}

fn clash(order: Order, older: Find, younger: Find) -> Bool {
  older.range.latest < younger.range.earliest
    and older.verdict.sets_latest
    and younger.verdict.sets_earliest
    and order.reaches(older.deposit, younger.deposit)
}

// The conflict that leaves a deposit with no possible date is always among those reported.
pub proof fn impossible_dates_are_reported(order: Order, finds: [Find], number: Number) {
  spec limits = limits_of(order, finds, number)
  claim if limits.is_impossible()
      and limits.floor is some(younger)
      and limits.ceiling is some(older) {
    find_conflicts(order, finds).has(Conflict { older, younger })
  }

  if limits.floor is some(younger) and limits.ceiling is some(older) {
    chains.joins(order.links, older.deposit, number, younger.deposit)
  }
}

pub type Oddity = too_old | too_young
pub data Suspect { find: Find, seems: Oddity }

// Files each conflict under the sample that's in more of them. A tie goes to the older sample,
// since old things are often dug up and buried again. This only arranges the conflicts for reading.
pub fn by_suspect(conflicts: [Conflict]) -> Map<Suspect, List<Conflict>> {
  claim every conflict in conflicts {
    any _, filed in result { filed.has(conflict) }
  }

  claim if conflicts.all_distinct(conflict => conflict) {
    every _, filed in result { filed.all_distinct(conflict => conflict) }
  }

  // No sample is accused without a conflict of its own, or the wrong way round.
  claim every suspect, filed in result {
    not filed.is_empty() and every conflict in filed {
      conflicts.has(conflict) and is_blamed(conflicts, conflict, suspect)
    }
  }

  conflicts.group_by(conflict => likelier_suspect(conflicts, conflict))
}

spec fn is_blamed(conflicts: [Conflict], conflict: Conflict, suspect: Suspect) -> Bool {
  with_older = conflicts.count(it => it.older == conflict.older or it.younger == conflict.older)
  with_younger =
    conflicts.count(it => it.older == conflict.younger or it.younger == conflict.younger)
  match suspect.seems {
    :too_old => suspect.find == conflict.older and with_older >= with_younger
    :too_young => suspect.find == conflict.younger and with_younger > with_older
  }
}

fn likelier_suspect(conflicts: [Conflict], conflict: Conflict) -> Suspect {
  against_older = conflicts.count(other => other.involves(conflict.older))
  against_younger = conflicts.count(other => other.involves(conflict.younger))
  if against_younger > against_older {
    Suspect { find: conflict.younger, seems: :too_young }
  } else {
    Suspect { find: conflict.older, seems: :too_old }
  }
}
