// How things stood just before her last job, which is what undoing it goes back to.
import ./span { Span }
import ./spider { Spider }
import ./spool { Spool }
import ./web { Web }

// She's standing on the ring where she's about to work on `span`.
pub data Checkpoint { web: Web, spool: Spool, spider: Spider, span: Span }
