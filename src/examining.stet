// From a check's statistics to its outcome, whether they're fresh or stored, and what's proved of
// that whole path.

import parallel
import ./batches { Entry }
import ./findings { JudgedCheck }
import ./report { Outcome }
import ./statistics { MeasuredCheck }
import ./verdicts { Criteria, FieldRules, Thresholds }

pub fn judge_check(check: MeasuredCheck, thresholds: Thresholds) -> JudgedCheck {
  JudgedCheck { grid: check.grid, thresholds, verdicts: verdicts.judge_all(check, thresholds) }
}

pub fn examine(check: MeasuredCheck, criteria: Criteria) -> Outcome {
  judged = judge_check(check, criteria.thresholds)
  rules = criteria.field_rules else return :examined(judged.findings())
  writing = verdicts.find_writing(check, rules.ink)
  :examined(judged.findings() + judged.field_findings(rules.layout, writing))
}

pub fn review_entries(entries: [Entry], criteria: Criteria) -> List<(Text, Outcome)> {
  claim result.size == entries.size
  claim every index, entry in entries {
    result[index].0 == entry.name and result[index].1 == review_entry(entry, criteria)
  }

  parallel.map(entries, entry => (entry.name, review_entry(entry, criteria)))
}

pub fn review_entry(entry: Entry, criteria: Criteria) -> Outcome {
  // Any entry that decodes can be judged, whoever wrote it.
  claim never panics
  claim terminates

  match entry.content {
    :measured(stored) => examine(stored.load(), criteria)
    :rejected(reason) => :rejected(reason)
  }
}

pub proof fn a_review_finds_what_a_scan_would(
  name: Text,
  check: MeasuredCheck,
  criteria: Criteria,
) {
  claim review_entry(Entry { name, content: :measured(batches.store(check)) }, criteria)
    == examine(check, criteria)

  batches.storing_keeps_every_verdict(check, criteria.thresholds)
  if criteria.field_rules is some(rules) { batches.storing_keeps_all_writing(check, rules.ink) }
}

// So raising `--skew` never lets a torn check pass.
pub proof fn skew_has_no_say_in_tears(check: MeasuredCheck, first: Criteria, second: Criteria) {
  require Thresholds { ..first.thresholds, skew: second.thresholds.skew } == second.thresholds

  claim examine(check, first) is :examined(found)
    and examine(check, second) is :examined(others)
    and findings.tears_in(found) == findings.tears_in(others)

  skew_only_changes_edges(check, first.thresholds, second.thresholds)
  fields_add_no_tears(check, first)
  fields_add_no_tears(check, second)
}

pub proof fn a_layout_only_adds_findings(
  check: MeasuredCheck,
  thresholds: Thresholds,
  rules: FieldRules,
) {
  claim examine(check, Criteria { thresholds, field_rules: none }) is :examined(older)
    and examine(check, Criteria { thresholds, field_rules: rules }) is :examined(found)
    and found == older + findings.about_fields(found)
}

pub proof fn skew_has_no_say_in_fields(check: MeasuredCheck, first: Criteria, second: Criteria) {
  require Thresholds { ..first.thresholds, skew: second.thresholds.skew } == second.thresholds
  require first.field_rules == second.field_rules

  claim examine(check, first) is :examined(found)
    and examine(check, second) is :examined(others)
    and findings.about_fields(found) == findings.about_fields(others)

  skew_only_changes_edges(check, first.thresholds, second.thresholds)
  only_the_layout_finds_fields(check, first)
  only_the_layout_finds_fields(check, second)
}

proof fn skew_only_changes_edges(check: MeasuredCheck, first: Thresholds, second: Thresholds) {
  require Thresholds { ..first, skew: second.skew } == second

  claim judge_check(check, first).without_skew() == judge_check(check, second).without_skew()
}

proof fn fields_add_no_tears(check: MeasuredCheck, criteria: Criteria) {
  spec judged = judge_check(check, criteria.thresholds)
  claim examine(check, criteria) is :examined(found)
    and findings.tears_in(found) == findings.tears_in(judged.findings())
}

proof fn only_the_layout_finds_fields(check: MeasuredCheck, criteria: Criteria) {
  spec judged = judge_check(check, criteria.thresholds)
  claim examine(check, criteria) is :examined(found)
    and findings.about_fields(found)
      == if criteria.field_rules is some(rules) {
        judged.field_findings(rules.layout, verdicts.find_writing(check, rules.ink))
      } else {
        []
      }
}

// Neither being too dark nor seeming upside down lets a blank or obscured field through.
pub proof fn a_usable_check_has_readable_fields(
  check: MeasuredCheck,
  thresholds: Thresholds,
  rules: FieldRules,
) {
  claim if report.is_usable(examine(check, Criteria { thresholds, field_rules: rules })) {
    judge_check(check, thresholds)
      .is_readable(rules.layout, verdicts.find_writing(check, rules.ink))
  }
}
