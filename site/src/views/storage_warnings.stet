// Says so when the browser has lost the forester's work or won't keep it, or when cuts that it kept
// have been taken back.
import router
import ../downloads { download, plot_csv }
import ../session
import ./words

pub view StorageWarnings() {
  task guard_unsaved_work {
    run while session.is_unsaved

    await router.ask_before_leaving("Your latest work isn't saved. Leave anyway?")
  }

  if session.is_unsaved {
    <p class="alert danger screen-only" role="alert">
      <span>
        "This browser won't store your latest work, so it'll be lost if you reload or leave. "
        <button class="link" on.click={download(session.stand.plot.name, plot_csv(session.stand))}>
          "Save the plot and its marks to a file"
        </button>
      </span>
    </p>
  } else if session.is_unreadable {
    <p class="alert warning">
      "The work that was saved here couldn't be read, so this is the sample or an older copy."
    </p>
  }
  if not session.taken_back.is_empty() {
    <p class="alert warning taken-back" role="status">
      "Your limits no longer allow {session.taken_back.size.with_noun("cut")} that you made, "
      "now taken back: {words.tags(session.taken_back)}. Check for paint on each."
      if session.taken_back.any(tree => session.stand.plot.footing_of(tree) == :on_line) {
        " A line tree belongs to both owners, so no limits allow its cut."
      }
    </p>
  }
}
