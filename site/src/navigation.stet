// Where she is on the page. That's kept in the address, so that Back and a reload both work.
import router

pub live chosen_id = (router.query("result") else "").to_int()

// Puts this result in front of her, or with none, whichever is first in the queue.
pub fn turn_to(id: Int?) {
  if id == @chosen_id { return }
  if id is some(chosen) {
    router.replace("?result={chosen}")
  } else {
    router.replace("?screen=queue")
  }
}
