import ./sketches { Few, few, links_between, over, same }

fn find(deposit: Number, earliest: Year, latest: Year, verdict: Verdict = :trusted) -> Find {
  Find { id: deposit, deposit, range: Range { earliest, latest }, verdict }
}

fn dates(links: [Link], finds: [Find], number: Number) -> (Year?, Year?) {
  limits = limits_of(Order(links), finds, number)
  (limits.earliest(), limits.latest())
}

fn suspects(links: [Link], finds: [Find]) -> List<Text> {
  by_suspect(find_conflicts(Order(links), finds))
    .map((suspect, conflicts) => "{suspect.find.id} {suspect.seems.name} {conflicts.size}")
}

const stack: List<Link> = [over(1, 2), over(2, 3)]

test "overlapping ranges narrow each other, and date the layer between them" {
  finds = [find(1, 100, 300), find(3, 200, 400)]
  for number in 1..=3 { expect dates(stack, finds, number) == (some(200), some(300)) }
}

test "dates don't cross between unordered deposits, unless they're the same" {
  links = [over(1, 2), over(1, 3)]
  finds = [find(2, -300, -100)]
  expect dates(links, finds, 1) == (some(-300), none)
  expect dates(links, finds, 3) == (none, none)
  expect dates(links + same(2, 3), finds, 3) == (some(-300), some(-100))
}

test "a verdict drops just the limit that it doubts" {
  expect dates(stack, [find(2, 100, 200, verdict: :residual)], 2) == (some(100), none)
  expect dates(stack, [find(2, 100, 200, verdict: :intrusive)], 2) == (none, some(200))
  expect dates(stack, [find(2, 100, 200, verdict: :set_aside)], 2) == (none, none)
}

test "ranges that share a single year don't conflict" {
  expect suspects(stack, [find(1, 100, 200), find(3, 200, 300)]) == []
  expect suspects(stack, [find(1, 100, 199), find(3, 200, 300)]) == ["1 too_old 1"]
}

test "the sample that disagrees with the most others is the suspect" {
  expect suspects(stack, [find(1, 1, 50), find(2, 300, 400), find(3, 100, 200)]) == ["1 too_old 2"]
  expect suspects(stack, [find(1, 300, 400), find(2, 100, 200), find(3, 900, 950)])
    == ["3 too_young 2"]
}

test "a sample's conflicts count against it whether it's the older or the younger in them" {
  // 2 and 3 are each in two conflicts, so the one between them goes to the older.
  expect suspects(stack, [find(1, 100, 100), find(2, 200, 200), find(3, 300, 300)])
    == ["1 too_old 2", "2 too_old 1"]
}

type Early = Int where 1 <= it <= 12

test "with no conflicts, the earliest dates are a history that fits everything" (
  pairs: List<(Few, Few)>,
  samples: List<(Few, Early, Early, Verdict)>,
) {
  links = links_between(pairs)
  finds = samples.map(it => find(it.0, min(it.1, it.2), max(it.1, it.2), verdict: it.3))
  years = List.filled_by(few, at => dates(links, finds, at + 1).0 else -1)
  expect links.all(link => years[link.later - 1] >= years[link.earlier - 1])

  fits = finds.all(it => not it.verdict.sets_latest or years[it.deposit - 1] <= it.range.latest)
  expect fits == find_conflicts(Order(links), finds).is_empty()
}
