// What the Limits form and the Correct form have in common.
import ../rules/range { Range }
import ../rules/stand { Stand }
import ../rules/work { cuts_taken_back }
import ../session
import ./words

// `kind` is what the field takes, such as "a whole number".
pub view Refusal(kind: Str, range: Range) {
  <small class="danger" role="alert">"Enter {kind} {range.in_words()}."</small>
}

// The form's `subject`, such as "this tree", is no longer as it was when the form opened.
pub view ChangedElsewhere(subject: Str, pronoun: Str) {
  <p class="alert warning" role="alert">
    "Another tab has changed {subject}. Cancel, and look at {pronoun} again."
  </p>
}

// `after` is the stand that Apply would leave, and `lead` begins the sentence.
pub view CutsTakenBack(lead: Str, after: Stand) {
  live trees = cuts_taken_back(after.plot.trees, session.stand.marks, after.marks)

  if not @trees.is_empty() {
    <p class="alert warning" role="status">
      "{lead} {@trees.size.with_noun("cut")}: {words.tags(@trees)}."
    </p>
  }
}

pub view FormButtons(can_apply: Bool, on.cancel) {
  <footer>
    <button type="button" on.click={on.cancel()}>"Cancel"</button>
    <button class="primary" disabled={not can_apply}>"Apply"</button>
  </footer>
}
