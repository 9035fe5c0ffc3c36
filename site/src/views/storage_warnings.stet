// Says so when the browser has lost the forester's work, or won't keep it.
import router
import ../downloads { download, plot_csv }
import ../session

pub view StorageWarnings() {
  task guard_unsaved_work {
    run while session.is_unsaved

    await router.ask_before_leaving("Your latest work isn't saved. Leave anyway?")
  }

  if session.is_unsaved {
    <p class="alert danger screen-only" role="alert">
      <span>
        "This browser won't store your latest work, so it'll be lost if you reload or leave. "
        <button class="link" on.click={download(session.stand.plot.name, plot_csv(session.stand))}>
          "Save the plot and its marks to a file"
        </button>
      </span>
    </p>
  } else if session.is_unreadable {
    <p class="alert warning">
      "The work that was saved here couldn't be read, so this is the sample or an older copy."
    </p>
  }
}
