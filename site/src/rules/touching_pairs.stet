// Proofs that links come only from the wall and the user's word, and that no two deposits that
// touch are overlooked. None of this file runs.
import ./boundaries { Pair, do_touch, pair_of, survey_of }
import ./chains
import ./linking { is_vouched_for }
import ./links { Link }
import ./study { Study, has_a_contact_set_aside }
import ./trench { Trench }

// Two deposits that touch are never left unordered, unless the user said so or is asked about them.
pub proof fn no_pair_is_quietly_unordered(record: Trench, pair: Pair) {
  require do_touch(record.wall, pair)

  spec found = Study(record)
  claim found.order.standing(pair.low, pair.high) != :unordered
    or found.questions.has(pair)
    or has_a_contact_set_aside(record, pair)
    or any it in record.readings { it.pair() == pair and it.verb == :no_order }

  // Any other reading is a link, and so a chain.
  prove found.survey.touches(pair)
  if record.reading_of(pair) is some(it) and it.verb != :no_order {
    link = Link { later: it.first, earlier: it.second, source: :read(it.verb) }
    prove is_vouched_for(link, found.survey, record)
    chains.has_empty_chain(found.order.links, link.later)
    chains.extends(found.order.links, link.later, link)
  }
}

// Every link is between deposits that touch on the wall, or that the user made a statement about.
pub proof fn no_link_comes_from_nowhere(record: Trench, link: Link) {
  require Study(record).order.links.has(link)

  spec pair = pair_of(link.later, link.earlier)
  claim do_touch(record.wall, pair)
    or any it in record.statements { pair_of(it.first, it.second) == pair }

  survey = survey_of(record.wall)
  prove is_vouched_for(link, survey, record)
  prove link.stretch() is none or survey.touches(pair)
}

// Every touching pair has a row, and no other has. One with a row for its boundary has no second.
pub proof fn every_pair_is_listed(record: Trench, pair: Pair) {
  spec listed = Study(record).stretches
  claim do_touch(record.wall, pair) == any it in listed { it.pair() == pair }
  claim if listed.has(:boundary(pair)) {
    every it in listed { it.pair() != pair or it is :boundary(_) }
  }

  survey = survey_of(record.wall)
  prove survey.touches(pair)
    == (listed.has(:boundary(pair))
      or listed.has(:contact(pair.low_over_high()))
      or listed.has(:contact(pair.high_over_low())))
}
