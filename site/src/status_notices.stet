// Stet's status messages. A screen that's behind may clear a child who has to stay ashore, so that
// warning has no Dismiss.
import browser
import notices { Notice, Notices }
import ./contact { ContactCheck }

// They go in the open dialog, if there is one, since Stet would otherwise draw them there with a
// Dismiss. This finds the dialog by itself, because `dialog.confirm` takes no markup.
pub view StatusNotices() {
  var open_dialog: Element? = none

  task find_dialog {
    MutationObserver(_ => @open_dialog = document.query_selector("dialog[open]"))
      .observe(document, subtree: true, child_list: true, attribute_filter: ["open"])
  }

  task draw_in_dialog {
    run while @open_dialog is some(dialog)

    mount(dialog, NoticeList())
  }

  <ContactCheck/>
  if @open_dialog is none { <NoticeList/> }
}

view NoticeList() {
  <div class="status-notices">
    if contact.is_lost and not notices.all.any(notice => says_behind(notice)) {
      <div class="alert warning" role="alert">
        "This page couldn't be brought up to date. It will keep trying."
      </div>
    }
    <Notices status class="stack">
      view show(notice) {
        is_behind = says_behind(notice)
        offers = notice.choices.filter(offer => not (is_behind and offer.choice is :dismiss))
        <div class="alert" class.warning={is_behind}>
          <span>{notice.text}</span>
          if not notice.quote.is_empty() { <q class="note">{notice.quote}</q> }
          for offer in offers key offer.choice {
            <notices.Button notice={notice} choice={offer.choice}>{offer.label}</notices.Button>
          }
        </div>
      }
    </Notices>
  </div>
}

fn says_behind(notice: Notice) -> Bool { notice.kind is :out_of_date | :saved_but_out_of_date }
