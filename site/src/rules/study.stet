// Puts the rules together, to work out all that follows from a trench's record.
import ./boundaries { Pair, Stretch, Survey, do_touch, pair_of, survey_of }
import ./chains { has_chain }
import ./contacts { Contact }
import ./dating { Conflict, Find, Limits, find_conflicts, holds_down, holds_up, limits_of }
import ./linking { gather_links, is_settled, is_vouched_for, stretches_of }
import ./links { Correction, Link, Statement }
import ./order { Order }
import ./sequence { Group, Line, are_lines_of, head_of, is_in_a_circle }
import ./trench { Sample, Trench }
import ./wall { Number }
import ./years { Year }

pub type Study {
  pub readonly survey: Survey,
  // The rows that list every touching pair.
  pub readonly stretches: List<Stretch>,
  pub readonly order: Order,
  // The order without the links of its circles, which tells what's safe from what leans on a
  // circle.
  pub readonly firm_order: Order,
  pub readonly groups: List<Group>,
  pub readonly lines: Set<Line>,
  pub readonly finds: List<Find>,
  pub readonly conflicts: List<Conflict>,
  // The finds that are in no conflict.
  pub readonly firm_finds: List<Find>,
  // The samples that are in no deposit, and so date nothing.
  pub readonly strays: List<Number>,
  // The samples that are in a deposit, but whose pins lie on another or on bare wall.
  pub readonly displaced: List<Number>,
  // The pairs that touch but have no order, which the user is asked about.
  pub readonly questions: List<Pair>,
}
  claim are_lines_of(@order, @lines.keys())
  claim every group in @groups {
    group.circle == sequence.circle_links(@order, group.head)
      and every member in group.members { head_of(@order, member) == group.head }
  }
  claim @groups.all_distinct(group => group.head)
  // Every line ends at two groups, and both ends of every link are in a group.
  claim every line in @lines {
    @groups.any(group => group.head == line.later)
      and @groups.any(group => group.head == line.earlier)
  }
  claim every link in @order.links {
    @groups.any(group => group.members.has(link.later))
      and @groups.any(group => group.members.has(link.earlier))
  }
  claim every link: Link {
    @firm_order.links.has(link) == (@order.links.has(link) and not is_in_a_circle(@order, link))
  }
  claim every find: Find {
    @firm_finds.has(find) == (@finds.has(find) and not is_among(@conflicts, find.id))
  }

pub fn Study.new(record: Trench) -> Study {
  // However the links go round, following them comes to an end.
  claim terminates
  claim every contact: Contact {
    result.survey.contacts.has(contact) == contacts.is_painted(record.wall, contact)
  }

  claim every link: Link {
    result.order.links.has(link) == is_vouched_for(link, result.survey, record)
  }

  // A pair is asked about, and just once, exactly when it touches, has no chain either way, has no
  // reading, and has no painted contact that's set aside.
  claim every pair: Pair {
    result.questions.has(pair)
      == (do_touch(record.wall, pair)
        and not has_chain(result.order.links, pair.low, pair.high)
        and not has_chain(result.order.links, pair.high, pair.low)
        and not (any it in record.readings { it.pair() == pair })
        and not has_a_contact_set_aside(record, pair))
  }

  claim result.questions.all_distinct(pair => pair)

  // Every sample is either weighed against the others, with its own dates, or listed as a stray.
  claim every id, sample in record.samples {
    if sample.deposit is some(deposit) {
      result.finds.has(Find { id, deposit, range: sample.range, verdict: sample.verdict })
    } else {
      result.strays.has(id)
    }
  }

  claim every find in result.finds {
    record.samples.get(find.id) is some(sample)
      and (sample.range, sample.verdict) == (find.range, find.verdict)
      and sample.deposit == find.deposit
  }

  // No sample is counted twice, and none is both weighed and listed as a stray.
  claim result.finds.all_distinct(find => find.id) and result.strays.all_distinct(id => id)
  claim every id in result.strays {
    record.samples.get(id) is some(sample) and sample.deposit is none
  }

  // A sample is listed, and just once, exactly when its pin isn't on a deposit that's its own.
  claim every id, sample in record.samples {
    is_at_home =
      record.wall.at(sample.place.x, sample.place.y) is some(paint) and sample.deposit == paint
    (result.strays.has(id) or result.displaced.has(id)) == not is_at_home
  }

  claim result.displaced.all_distinct(id => id)
  claim every id in result.displaced { record.samples.has(id) and not result.strays.has(id) }

  // Every deposit is in just one box, and no box holds a deposit that doesn't exist.
  claim every number: Number {
    record.deposits.has(number) == any group in result.groups { group.members.has(number) }
  }

  claim every at, group in result.groups {
    group.members.all_distinct(member => member) and every other in result.groups[..at] {
      every member in group.members { not other.members.has(member) }
    }
  }

  claim result.survey == survey_of(record.wall)
  claim result.stretches == stretches_of(result.survey, record)
  claim result.groups == sequence.groups(result.order, record.deposits.keys())
  claim result.conflicts == find_conflicts(result.order, result.finds)
  claim result.lines == sequence.lines_to_draw(result.order)

  survey = survey_of(record.wall)
  found = Order(gather_links(survey, record))
  prove every link in found.links {
    record.deposits.has(link.later) and record.deposits.has(link.earlier)
  }

  ids = record.samples.keys().sorted()
  finds = finds_for(record, ids)
  conflicts = find_conflicts(found, finds)
  Study {
    firm_order: Order(found.links.filter(link => not is_in_a_circle(found, link))),
    groups: sequence.groups(found, record.deposits.keys()),
    lines: sequence.lines_to_draw(found),
    firm_finds: finds.filter(find => not is_among(conflicts, find.id)),
    strays: ids.filter(id => find_for(record, id) is none),
    displaced: ids.filter(id => is_displaced(record, id)),
    questions: questions_for(survey, record, found),
    stretches: stretches_of(survey, record),
    survey,
    order: found,
    finds,
    conflicts,
  }
}

spec fn has_a_contact_set_aside(record: Trench, pair: Pair) -> Bool {
  any contact in [pair.low_over_high(), pair.high_over_low()] {
    contacts.is_painted(record.wall, contact)
      and record.corrections.get(contact) == Correction.set_aside
  }
}

fn questions_for(survey: Survey, record: Trench, order: Order) -> List<Pair> {
  survey.pairs()
    .filter(
      it => order.standing(it.low, it.high) == :unordered and not is_settled(survey, record, it)
    )
    .sorted_by(it => (it.low, it.high))
}

fn finds_for(record: Trench, ids: [Number]) -> List<Find> {
  claim if ids.all_distinct(id => id) { result.all_distinct(find => find.id) }

  ids.filter_map(id => find_for(record, id))
}

fn find_for(record: Trench, id: Number) -> Find? {
  sample = try record.samples.get(id)
  deposit = try sample.deposit
  Find { id, deposit, range: sample.range, verdict: sample.verdict }
}

fn is_displaced(record: Trench, id: Number) -> Bool {
  sample = record.samples.get(id) else return false
  sample.deposit is not none and sample.deposit != record.wall.under(sample.place)
}

// Two deposits that touch are never left unordered, unless the user said so or is asked about them.
pub proof fn no_pair_is_quietly_unordered(record: Trench, pair: Pair) {
  require do_touch(record.wall, pair)

  spec found = Study(record)
  claim found.order.standing(pair.low, pair.high) != :unordered
    or found.questions.has(pair)
    or has_a_contact_set_aside(record, pair)
    or any it in record.readings { it.pair() == pair and it.verb == :no_order }

  // Any other reading is a link, and so a chain.
  prove found.survey.touches(pair)
  if record.reading_of(pair) is some(it) and it.verb != :no_order {
    link = Link { later: it.first, earlier: it.second, source: :read(it.verb) }
    prove is_vouched_for(link, found.survey, record)
    chains.has_empty_chain(found.order.links, link.later)
    chains.extends(found.order.links, link.later, link)
  }
}

// Every link is between deposits that touch on the wall, or that the user made a statement about.
pub proof fn no_link_comes_from_nowhere(record: Trench, link: Link) {
  require Study(record).order.links.has(link)

  spec pair = pair_of(link.later, link.earlier)
  claim do_touch(record.wall, pair)
    or any it in record.statements { pair_of(it.first, it.second) == pair }

  survey = survey_of(record.wall)
  prove is_vouched_for(link, survey, record)
  prove link.stretch() is none or survey.touches(pair)
}

// Every touching pair has a row, and no other has. One with a row for its boundary has no second.
pub proof fn every_pair_is_listed(record: Trench, pair: Pair) {
  spec listed = Study(record).stretches
  claim do_touch(record.wall, pair) == any it in listed { it.pair() == pair }
  claim if listed.has(:boundary(pair)) {
    every it in listed { it.pair() != pair or it is :boundary(_) }
  }

  survey = survey_of(record.wall)
  prove survey.touches(pair)
    == (listed.has(:boundary(pair))
      or listed.has(:contact(pair.low_over_high()))
      or listed.has(:contact(pair.high_over_low())))
}

// A wall with nothing dug and no readings, as every older one is, has the links that it always had:
// its contacts as they're painted or corrected, and its statements.
pub proof fn older_walls_keep_their_links(record: Trench, link: Link) {
  require record.readings.is_empty() and every _, it in record.deposits { not it.is_dug }

  spec upright = Contact { upper: link.later, lower: link.earlier }
  spec upside_down = Contact { upper: link.earlier, lower: link.later }
  claim Study(record).order.links.has(link) == match link.source {
    :painted => contacts.is_painted(record.wall, upright) and not record.corrections.has(upright)
    :reversed => contacts.is_painted(record.wall, upside_down)
      and record.corrections.get(upside_down) == Correction.reversed
    :stated => record.has_stated(Statement {
      first: link.later,
      relation: :later_than,
      second: link.earlier,
    })
    :equated =>
      record.has_stated(Statement { first: link.later, relation: :same_as, second: link.earlier })
    :cutting | :sealing | :read(_) => false
  }
}

// The two records may differ in what's left out of the diagram, and in how deposits are described.
spec fn have_the_same_evidence(one: Trench, other: Trench) -> Bool {
  identical(
    (one.wall, one.corrections, one.statements),
    (other.wall, other.corrections, other.statements),
  )
    and identical((one.samples, one.readings), (other.samples, other.readings))
    and every number: Number {
      one.deposits.has(number) == other.deposits.has(number)
        and one.is_dug(number) == other.is_dug(number)
    }
}

// Leaving deposits out, or putting them back, changes no link and no year.
pub proof fn ticks_change_no_date(one: Trench, other: Trench, number: Number) {
  require have_the_same_evidence(one, other)

  spec before = Study(one)
  spec after = Study(other)
  claim every link: Link { before.order.links.has(link) == after.order.links.has(link) }
  claim before.limits(number).earliest() == after.limits(number).earliest()
  claim before.limits(number).latest() == after.limits(number).latest()

  prove every link: Link { before.order.links.has(link) == after.order.links.has(link) }
  prove every find: Find { before.finds.has(find) == after.finds.has(find) }
  same_evidence_gives_same_years(before, after, number)
}

proof fn same_evidence_gives_same_years(one: Study, other: Study, number: Number) {
  require every link: Link { one.order.links.has(link) == other.order.links.has(link) }
  require every find: Find { one.finds.has(find) == other.finds.has(find) }
  claim one.limits(number).earliest() == other.limits(number).earliest()
  claim one.limits(number).latest() == other.limits(number).latest()

  chains.more_links_keep_every_chain(one.order.links, other.order.links)
  chains.more_links_keep_every_chain(other.order.links, one.order.links)
  (first, second) =
    (limits_of(one.order, one.finds, number), limits_of(other.order, other.finds, number))
  prove first.earliest() == second.earliest() and first.latest() == second.latest()
}

// The links that a date mustn't lean on are just those that the user is asked to choose among.
pub proof fn firm_links_are_in_no_circle(found: Study, link: Link) {
  require found.order.links.has(link)
  claim found.firm_order.links.has(link)
    == every group in found.groups { not group.circle.has(link) }

  prove every group in found.groups {
    group.circle.has(link)
      == (is_in_a_circle(found.order, link)
        and head_of(found.order, link.later) == head_of(found.order, group.head))
  } by {
    sequence.circles_list_their_own(found.order, group.head, link)
  }

  prove every group in found.groups {
    if group.members.has(link.later) {
      head_of(found.order, link.later) == head_of(found.order, group.head)
    }
  } by {
    sequence.heads_tell_groups_apart(found.order, link.later, group.head)
  }
}

// The link that a stretch of the wall gives, if it gives one.
pub fn Study.link_at(self, stretch: Stretch) -> Link? {
  @order.links.first_where(link => link.stretch() == stretch)
}

// The two deposits of a stretch, in the order that its row names them.
pub fn Study.ends_of(self, stretch: Stretch) -> (Number, Number) {
  match stretch {
    :contact(contact) => (contact.upper, contact.lower)
    :boundary(pair) =>
      @link_at(stretch).map(it => (it.later, it.earlier)) else (pair.low, pair.high)
  }
}

pub fn Study.circles(self) -> List<Group> {
  claim every group: Group {
    result.has(group) == (@groups.has(group) and not group.circle.is_empty())
  }

  @groups.filter(group => not group.circle.is_empty())
}

pub fn Study.is_disputed(self, id: Number) -> Bool {
  claim result
    == any conflict in @conflicts { conflict.older.id == id or conflict.younger.id == id }

  is_among(@conflicts, id)
}

fn is_among(conflicts: [Conflict], id: Number) -> Bool {
  conflicts.any(conflict => conflict.older.id == id or conflict.younger.id == id)
}

// Where several samples give the same limit, this names one that's in no doubt, if there is one.
pub fn Study.limits(self, number: Number) -> Limits {
  claim result.earliest() == limits_of(@order, @finds, number).earliest()
  claim result.latest() == limits_of(@order, @finds, number).latest()
  claim if result.floor is some(floor) {
    @finds.has(floor)
      and holds_up(@order.links, floor, number)
      and @holds_up_firmly(floor, number) == @is_firm_floor(number, floor.range.earliest)
  }

  claim if result.ceiling is some(ceiling) {
    @finds.has(ceiling)
      and holds_down(@order.links, ceiling, number)
      and @holds_down_firmly(ceiling, number) == @is_firm_ceiling(number, ceiling.range.latest)
  }

  proof chains.more_links_keep_every_chain(@firm_order.links, @order.links)
  whole = limits_of(@order, @finds, number)
  firm = limits_of(@firm_order, @firm_finds, number)
  Limits {
    floor: if firm.earliest() == whole.earliest() { firm.floor } else { whole.floor },
    ceiling: if firm.latest() == whole.latest() { firm.ceiling } else { whole.ceiling },
  }
}

// Whether a deposit's dates rest on a sample that's in a conflict, or come by way of a circle.
pub fn Study.is_in_doubt(self, number: Number) -> Bool {
  spec shown = limits_of(@order, @finds, number)
  claim result
    == ((shown.earliest() is some(earliest) and not @is_firm_floor(number, earliest))
      or (shown.latest() is some(latest) and not @is_firm_ceiling(number, latest)))

  limits = @limits(number)
  if limits.floor is some(find)
      and (@is_disputed(find.id) or not @firm_order.reaches(number, find.deposit)) {
    return true
  }

  limits.ceiling is some(find)
    and (@is_disputed(find.id) or not @firm_order.reaches(find.deposit, number))
}

// A box shows one range for all its members, so that's in doubt if it is for any of them.
pub fn Study.is_box_in_doubt(self, group: Group) -> Bool {
  claim result == any member in group.members { @is_in_doubt(member) }

  group.members.any(member => @is_in_doubt(member))
}

// The years that a box shows are its head's, and they're right for each of its members.
pub proof fn members_share_their_dates(found: Study, group: Group, member: Number) {
  require found.groups.has(group) and group.members.has(member)
  claim found.limits(member).earliest() == found.limits(group.head).earliest()
  claim found.limits(member).latest() == found.limits(group.head).latest()

  sequence.stands_for(found.order.links, member, head_of(found.order, member))
}

// A limit is firm if any sample that's in no conflict gives it, by a chain that avoids the circles.
// So it doesn't matter which sample was pinned first.
pub spec fn Study.is_firm_floor(self, number: Number, year: Year) -> Bool {
  any find in @finds {
    find.range.earliest == year and @holds_up_firmly(find, number)
  }
}

pub spec fn Study.is_firm_ceiling(self, number: Number, year: Year) -> Bool {
  any find in @finds {
    find.range.latest == year and @holds_down_firmly(find, number)
  }
}

pub spec fn Study.holds_up_firmly(self, find: Find, number: Number) -> Bool {
  not @is_disputed(find.id) and holds_up(@firm_order.links, find, number)
}

pub spec fn Study.holds_down_firmly(self, find: Find, number: Number) -> Bool {
  not @is_disputed(find.id) and holds_down(@firm_order.links, find, number)
}
