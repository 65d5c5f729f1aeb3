// What the line under the picture says. `Line.words` alone chooses what shows when, and the rest of
// this file only finds the sentences that it chooses from.
import ./event { Event, Haul }
import ./game { Game }
import ./insect { Species }
import ./web { perch }

// What there was to say when the last news came. It stands until there's more.
pub data Line {
  news: Text = "",
  // Whether the last thing to happen was that her thread stuck or missed.
  is_about_thread: Bool = false,
  advice: Text = "",
  empty_spool: Text? = none,
}

// The first of these that applies is shown.
pub fn Line.words(self, stay: Game) -> Text {
  // A request for dusk that's waiting hides everything else.
  if stay.is_dusk_due {
    return if stay.job is none { dusk_after_thread } else { dusk_after_job }
  }

  // An empty spool takes the place of the advice, and of news of her last thread.
  if @empty_spool is some(sentence) {
    return if @is_about_thread { sentence } else { "{@news} {sentence}" }
  }

  // The advice is on casting, so it's left out while she's reworking.
  if stay.is_reworking { @news } else { "{@news} {@advice}".trim() }
}

const dusk_after_thread = "Dusk will fall when this thread is down."

const dusk_after_job = "Dusk will fall when she has finished."

pub const opening = Line {
  advice: "Point just past a twig on the far tree, and click or tap to cast your first thread.",
}

pub fn morning(stay: Game) -> Line {
  if stay.web.has_cut_off_silk() {
    Line {
      news: "The faint silk is cut off from her perch.",
      advice: "Land a thread on it to win it back.",
    }
  } else {
    Line {
      news: "A new day, and the swarms have moved.",
      advice: "Mend the web, or reach out to them.",
    }
  }
}

// `stay` is the game as `happenings` have left it. This is none if they aren't news.
pub fn line_after(happenings: [Event], stay: Game) -> Line? {
  news = try news_of(happenings)
  last = try happenings.last()
  Line {
    news,
    is_about_thread: last is :stuck(_, _) | :missed(_, _),
    advice: advice_on(last),
    empty_spool: about_empty_spool(stay),
  }
}

// The last news of a tick takes the place of the rest, but how a job ended is always said.
fn news_of(happenings: [Event]) -> Text? {
  latest = try happenings.filter_map(about).last()
  for happening in happenings {
    if happening is not (:reworked(_, _, _) | :cannot_tighten(_) | :job_dropped) { continue }
    if about(happening) is some(words) and words != latest { return "{words} {latest}" }
  }

  latest
}

fn advice_on(happening: Event) -> Text {
  match happening {
    :stuck(_, true) =>
      "Pick any ring to cast from, and fill the dotted circles with silk before dusk."
    :stuck(_, false) => "That junction is a place to cast from."
    else => ""
  }
}

// What she can still do, if she's free but has nothing to cast.
fn about_empty_spool(stay: Game) -> Text? {
  if not stay.is_ready() or stay.spool.left > 0 { return none }
  if stay.web.has_silk_at(perch) {
    return "The spool is empty. Take up some silk, or wait for dusk."
  }

  // She has a job to undo. Without one, `Game.tick` would have begun dusk, and she wouldn't be
  // free.
  "The spool is empty. Undo her last job, or wait for dusk."
}

fn about(happening: Event) -> Text? {
  match happening {
    :stuck(_, true) => "Stuck fast."
    :stuck(_, false) => "Stuck to the silk."
    :missed(lengths, _) => "Missed. The wind took {lengths.with_noun("length", "lengths")} of silk."
    :torn(_, []) => "A strand snapped."
    :torn(_, _) => "The web tore, and a piece of it fell."
    :reworked(haul, _, _) => about_haul(haul)
    :cannot_tighten(true) => "She can't tighten a span that has a loose end."
    :cannot_tighten(false) => "She can't tighten that span. It has no strand to spare."
    :job_dropped => "The web tore before she got there, and she has dropped the job."
    :undone(_) => "She has put it back."
    :caught(:luna) => "A luna moth is in the web!"
    :caught(:beetle) => "A beetle! Will the silk hold?"
    :broke_free => "The beetle snapped a strand and got away."
    :eaten(:beetle, _) => "The silk held, and the beetle is supper."
    :dusk_fell => "The light is going, and here they come."
    :night_fell => "The clearing is quiet again."
    :caught(:moth) | :eaten(_, _) => none
  }
}

fn about_haul(haul: Haul) -> Text {
  verb = if haul.chore == :take_up { "Took up" } else { "Tightened by" }
  var words = "{verb} {haul.strands.with_noun("strand", "strands")}: "
  words += "{haul.lengths.with_noun("length", "lengths")} back"
  if haul.odd_strands > 0 {
    words += ", and {haul.odd_strands.with_noun("strand", "strands")} over"
  }

  if haul.lost > 0 { words += ". The spool had no room for {haul.lost} more" }
  words + "."
}

pub fn counted(count: Size, species: Species) -> Text {
  match species {
    :moth => count.with_noun("moth", "moths")
    :luna => count.with_noun("luna moth", "luna moths")
    :beetle => count.with_noun("beetle", "beetles")
  }
}
