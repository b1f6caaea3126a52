// Saves a review to a file and opens one, so that it can be passed to other members.
import browser
import format { Flat }
import json { Json }
import widgets/toasts
import ./rules/review { Review }
import ./state
import ./views/words

// Inside another type, a Review has no versions. So a file has to keep today's rules as it stands,
// and isn't upgraded as the browser's own copy is.
data ReviewFile is Json { review: Flat<Review> }

pub data Chosen { name: Text, review: Review }

// A file that the member is being asked about, since it would replace their work.
pub var waiting: Chosen? = none

pub fn save_review() {
  text = json.encode(ReviewFile { review: Flat(state.review) })
  Files.download(File([text], "shift-review-{state.review.year}.json"))
}

fn read_review(text: Str) -> Review? { json.try_decode<ReviewFile>(text)?.review.value }

pub action open_review(file: File) {
  queue if running

  if await Files.read_text(file) is some(text) and read_review(text) is some(review) {
    if not state.check_up_to_date() { return }
    chosen = Chosen { name: Files.name(file), review }
    if state.is_example or review == state.review {
      replace_review(chosen)
    } else {
      @waiting = chosen
    }
  } else {
    toasts.show(
      "{words.typed(Files.name(file))} isn’t a saved review, so nothing has changed.",
      kind: :error,
    )
  }
}

// If this tab was behind, the question stays, and is now about the latest review.
pub fn replace_review(chosen: Chosen) {
  if not state.save(chosen.review) { return }
  toasts.show("Opened {words.typed(chosen.name)}.", kind: :success)
  @waiting = none
}

pub fn save_and_replace_review(chosen: Chosen) {
  if not state.check_up_to_date() { return }
  save_review()
  replace_review(chosen)
}

pub fn cancel_opening() { @waiting = none }
