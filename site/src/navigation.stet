// Where she is on the page. That's kept in the address, so that Back and a reload both work.
import router

pub table Screen | title: Str {
  queue          | "Queue"
  results        | "Results"
  claims         | "Claims"
  report         | "Report"
}

pub live screen = Screen.from_name(router.query("screen") else "") else :queue
pub live chosen_id = (router.query("result") else "").to_int()

// If she's at the queue, this puts a result in front of her. With none, that's whichever is first.
pub fn turn_to(id: Int?) {
  if @screen != :queue or id == @chosen_id { return }
  match id {
    some(chosen) => router.replace("?result={chosen}")
    none => start_over()
  }
}

pub fn start_over() { router.replace("?screen=queue") }
