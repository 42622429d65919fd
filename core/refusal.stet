// The reasons to refuse an event. A refused event changes nothing.
import ./threads { Thread }

pub type Refusal = not_running(Thread) | joins_itself(Thread) | too_many_threads

pub Refusal is Shown {
  fn text(self) -> Text {
    match self {
      :not_running(thread) => "{thread} has been joined, or belongs to another detector"
      :joins_itself(thread) => "{thread} can't join itself"
      :too_many_threads => "a timestamp has no room for another thread"
    }
  }
}
