// Tries a description on the replies that a finished case got, in place of typing the case again.
import ./clearing
import ./complaint { has_complaint }
import ./description { Description, Prompt, Step }
import ./evidence { Evidence, Page, Reply }
import ./pattern { Pattern }
import ./reply { MarkedLine }
import ./steps { Finding, prompt_before }

// The replies are to just these steps' keys, in this order.
spec fn was_typed(replies: [Reply], planned: [Step]) -> Bool {
  replies.size == planned.size and every at, step in planned {
    replies[at].pages.first() is some(page) and page.keys == step.keys
  }
}

pub spec fn has_same_keys(evidence: Evidence, planned: [Step], description: Description) -> Bool {
  evidence.start.size > 0
    and was_typed(evidence.start[1..], description.start)
    and was_typed(evidence.clear, description.clear)
    and was_typed(evidence.case, planned)
}

spec fn has_no_complaint(replies: [Reply], description: Description) -> Bool {
  every answered in replies { not is_complaint(answered, description) }
}

// No reply has a complaint, on any try, and nor does the opening, apart from its banner.
pub spec fn drew_no_complaint(evidence: Evidence, description: Description) -> Bool {
  evidence.start.size > 0
    and not is_complaint(evidence.start[0], description, description.banner)
    and has_no_complaint(evidence.start[1..], description)
    and has_no_complaint(evidence.clear, description)
    and has_no_complaint(evidence.case, description)
    and has_no_complaint(evidence.earlier_tries, description)
}

// Returns the case's results, if its steps have the keys that were typed and accept the replies.
pub fn results(evidence: Evidence, planned: [Step], description: Description) -> List<Finding>? {
  claim if result is not none {
    has_same_keys(evidence, planned, description) and drew_no_complaint(evidence, description)
  }

  opening = try evidence.start.first()
  if is_complaint(opening, description, description.banner)
      or not ends_at(opening, prompt_before(description.start, 0, description.home), description) {
    return none
  }

  _ = try follow(evidence.start[1..], description.start, description)
  _ = try follow(evidence.clear, description.clear, description, is_clearing: true)
  if evidence.earlier_tries.any(answered => is_complaint(answered, description)) { return none }
  if prompt_before(planned, 0, description.home) != description.home { return none }
  follow(evidence.case, planned, description)
}

// Asks of each reply what steps.follow asks of a new one.
fn follow(
  replies: [Reply],
  planned: [Step],
  description: Description,
  is_clearing: Bool = false,
) -> List<Finding>? {
  claim if result is not none {
    was_typed(replies, planned) and has_no_complaint(replies, description)
  }

  if replies.size != planned.size { return none }
  var findings = List<Finding>()
  for at, step in planned {
    answered = replies[at]
    if answered.pages.first()?.keys != step.keys
        or is_complaint(answered, description)
        or not ends_at(answered, prompt_before(planned, at + 1, description.home), description) {
      return none
    }

    lines = answered.pages.flat_map(page => reply.left_standing(page.lines))
    if is_clearing and clearing.find_doubt(lines, step.shows) is not none { return none }
    shown = steps.read_values(lines, step.shows, step.item) catch _ { return none }
    findings.append(shown)
  }

  findings
}

// Whether it ends at the prompt `name`, and each page on the way still calls for the keys that it
// got.
fn ends_at(answered: Reply, name: Str, description: Description) -> Bool {
  pages = answered.pages
  last = pages.last() else return false
  for at in 1..pages.size {
    asked = prompts_on(pages[at - 1], description)
    if not asked.any(prompt => description.standing_answers.get(prompt.name) == pages[at].keys) {
      return false
    }
  }

  prompts_on(last, description).any(prompt => prompt.name == name)
}

// A prompt that's been added since may fit too, but that doesn't make the earlier answer a guess.
fn prompts_on(page: Page, description: Description) -> List<Prompt> {
  lines = reply.left_standing(page.lines)
  description.prompts.filter(prompt => reply.ends_with(lines, prompt))
}

fn is_complaint(answered: Reply, description: Description, banner: [Pattern] = []) -> Bool {
  claim result == has_complaint(seen_in(answered, description, banner), description.complaints)

  complaint.find(seen_in(answered, description, banner), description.complaints) is not none
}

fn seen_in(answered: Reply, description: Description, banner: [Pattern]) -> List<MarkedLine> {
  answered.pages.flat_map(page => marked(page, description, banner))
}

fn marked(page: Page, description: Description, banner: [Pattern]) -> List<MarkedLine> {
  longest = prompts_on(page, description).map(prompt => prompt.lines.size).max() else 0
  reply.mark(page.lines, longest, banner)
}
