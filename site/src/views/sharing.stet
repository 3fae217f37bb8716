// Links that send a challenge to a friend.
import browser
import router
import widgets/toasts
import ../rules/challenge { Challenge }
import ../rules/pattern
import ../state/switching
import ../state/visit

fn page_path() -> Text { router.url.cut('#').0.cut('?').0 }

// Sets the challenge that the address holds, and returns whether it did.
pub fn open_link() -> Bool {
  trees = router.query("trees") else return false

  // With the trees gone from the address, a reload doesn't set them afresh.
  router.replace(Href.on_this_site(page_path()) else "/")
  set = pattern.read(trees, visit.spot) catch fault {
    toasts.show(
      "That link's challenge can't be set. {fault.in_words()}",
      kind: :warning,
      duration: 0s,
    )
    return false
  }

  switching.begin_own(set)
  true
}

pub view CopyLink(set: Challenge) {
  live link = "{window.origin}{page_path()}?trees={pattern.write(set)}"
  var offered: Text? = none
  var was_copied = false

  action copy_link() {
    skip if running

    @was_copied = await Clipboard.write(@link)
    @offered = @link
  }

  <button class="small primary" on.click={copy_link()}>"Copy link"</button>
  if @offered == @link {
    <label>
      if @was_copied {
        "Copied. Send it to a friend."
      } else {
        "This browser wouldn't copy it, so copy it from here."
      }
      <input id="link" readonly autofocus={not @was_copied} value={@link}/>
    </label>
  }
}
