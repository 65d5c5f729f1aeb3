// A job that she has been given, and is walking to.
import ./span { Span }
import ./strands { KnotId, is_connected }
import ./web { Web, perch }

pub type Chore = take_up | tighten

pub data Job { chore: Chore, span: Span }

// Its span is whole, and `post` is a ring from which she could get home without it.
pub spec fn Job.is_safe_from(self, post: KnotId, silk: Web) -> Bool {
  @span.is_in(silk)
    and silk.is_reachable_ring(post)
    and is_connected(@span.rest_of(silk.strands), [perch], post)
}

// The same job once the web has torn, unless its span has gone.
pub fn Job.found_in(self, silk: Web) -> Job? { Job { ..self, span: try @span.found_in(silk) } }
