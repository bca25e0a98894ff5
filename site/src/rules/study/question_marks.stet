// Each deposit's dates, and whether they have a question mark. They do if they can only be had from
// a sample that's in a conflict, or by way of a circle.
part of study

// Where several samples give the same limit, this names one that's in no doubt, if there is one.
pub fn Study.limits(self, number: Number) -> Limits {
  claim result.earliest() == limits_of(@order, @finds, number).earliest()
  claim result.latest() == limits_of(@order, @finds, number).latest()
  claim if result.floor is some(floor) {
    @finds.has(floor)
      and holds_up(@order.links, floor, number)
      and @holds_up_firmly(floor, number) == @is_firm_floor(number, floor.range.earliest)
  }

  claim if result.ceiling is some(ceiling) {
    @finds.has(ceiling)
      and holds_down(@order.links, ceiling, number)
      and @holds_down_firmly(ceiling, number) == @is_firm_ceiling(number, ceiling.range.latest)
  }

  proof chains.more_links_keep_every_chain(@firm_order.links, @order.links)
  whole = limits_of(@order, @finds, number)
  firm = limits_of(@firm_order, @firm_finds, number)
  Limits {
    floor: if firm.earliest() == whole.earliest() { firm.floor } else { whole.floor },
    ceiling: if firm.latest() == whole.latest() { firm.ceiling } else { whole.ceiling },
  }
}

// Whether a deposit's dates rest on a sample that's in a conflict, or come by way of a circle.
pub fn Study.is_in_doubt(self, number: Number) -> Bool {
  spec shown = limits_of(@order, @finds, number)
  claim result
    == ((shown.earliest() is some(earliest) and not @is_firm_floor(number, earliest))
      or (shown.latest() is some(latest) and not @is_firm_ceiling(number, latest)))

  limits = @limits(number)
  if limits.floor is some(find)
      and (@is_disputed(find.id) or not @firm_order.reaches(number, find.deposit)) {
    return true
  }

  limits.ceiling is some(find)
    and (@is_disputed(find.id) or not @firm_order.reaches(find.deposit, number))
}

// A group has one range for all its members, so that's in doubt if it is for any of them.
pub fn Study.is_group_in_doubt(self, group: Group) -> Bool {
  claim result == any member in group.members { @is_in_doubt(member) }

  group.members.any(member => @is_in_doubt(member))
}

// The years that are shown for a group are its head's, and they're right for each of its members.
pub proof fn members_share_their_dates(found: Study, group: Group, member: Number) {
  require found.groups.has(group) and group.members.has(member)
  claim found.limits(member).earliest() == found.limits(group.head).earliest()
  claim found.limits(member).latest() == found.limits(group.head).latest()

  sequence.stands_for(found.order.links, member, head_of(found.order, member))
}

// A limit is firm if any sample that's in no conflict gives it, by a chain that avoids the circles.
// So it doesn't matter which sample was pinned first.
pub spec fn Study.is_firm_floor(self, number: Number, year: Year) -> Bool {
  any find in @finds {
    find.range.earliest == year and @holds_up_firmly(find, number)
  }
}

pub spec fn Study.is_firm_ceiling(self, number: Number, year: Year) -> Bool {
  any find in @finds {
    find.range.latest == year and @holds_down_firmly(find, number)
  }
}

pub spec fn Study.holds_up_firmly(self, find: Find, number: Number) -> Bool {
  not @is_disputed(find.id) and holds_up(@firm_order.links, find, number)
}

pub spec fn Study.holds_down_firmly(self, find: Find, number: Number) -> Bool {
  not @is_disputed(find.id) and holds_down(@firm_order.links, find, number)
}

// The links that a date mustn't lean on are just those that the user is asked to choose among.
pub proof fn firm_links_are_in_no_circle(found: Study, link: Link) {
  require found.order.links.has(link)
  claim found.firm_order.links.has(link)
    == every group in found.groups { not group.circle.has(link) }

  prove every group in found.groups {
    group.circle.has(link)
      == (is_in_a_circle(found.order, link)
        and head_of(found.order, link.later) == head_of(found.order, group.head))
  } by {
    sequence.circles_list_their_own(found.order, group.head, link)
  }

  prove every group in found.groups {
    if group.members.has(link.later) {
      head_of(found.order, link.later) == head_of(found.order, group.head)
    }
  } by {
    sequence.heads_tell_groups_apart(found.order, link.later, group.head)
  }
}
