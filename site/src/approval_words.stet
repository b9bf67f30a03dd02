// What the page says of whose approval a document has. While someone who has gone still objects, it
// speaks only of the remaining reviewers.
import ../../src/home { Summary }
import ../../src/overview { Overview }

pub data ApprovalWords {
  all_approved: Text,
  nothing_outstanding: Text,
  after_count: Text,  // This follows "3 of 5 paragraphs".
  after_count_in_table: Text,
  after_acceptance: Text,  // This follows "Accepted on" and the date.
}

const of_everyone = ApprovalWords {
  all_approved: "Everyone has approved every paragraph.",
  nothing_outstanding: "Every reviewer has approved every paragraph.",
  after_count: " approved by everyone",
  after_count_in_table: "",
  after_acceptance: ", with every reviewer's approval.",
}

const of_the_remaining = ApprovalWords {
  all_approved: "Every remaining reviewer has approved every paragraph.",
  nothing_outstanding: "Every remaining reviewer has approved every paragraph.",
  after_count: " approved by the remaining reviewers",
  after_count_in_table: ", by the remaining reviewers",
  after_acceptance: ", with the approval of the remaining reviewers, and over the objections below.",
}

fn choose(has_parting_objections: Bool) -> ApprovalWords {
  if has_parting_objections { of_the_remaining } else { of_everyone }
}

pub fn for_document(shown: Overview) -> ApprovalWords {
  choose(not shown.parting_objections.is_empty())
}

pub fn for_desk(summary: Summary) -> ApprovalWords { choose(summary.has_parting_objections) }
