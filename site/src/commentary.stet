// What the line under the picture says.
import ./event { Event, Haul }
import ./insect { Species }

// The advice is on casting, so it's left out while she's reworking.
pub data Line { news: Text = "", advice: Text = "" }

pub fn Line.words(self, is_reworking: Bool) -> Text {
  if is_reworking { @news } else { "{@news} {@advice}".trim() }
}

pub const opening = Line {
  advice: "Point just past a twig on the far tree, and click or tap to cast your first thread.",
}

pub const morning = Line {
  news: "A new day, and the swarms have moved.",
  advice: "Mend the web, or reach out to them.",
}

pub const cut_off = Line {
  news: "The faint silk is cut off from her perch.",
  advice: "Land a thread on it to win it back.",
}

pub const dusk_is_due = "Dusk will fall when this thread is down."

pub const dusk_after_job = "Dusk will fall when she has finished."

const take_up_or_wait = "The spool is empty. Take up some silk, or wait for dusk."

const undo_or_wait = "The spool is empty. Undo her last job, or wait for dusk."

pub fn counted(count: Size, species: Species) -> Text {
  match species {
    :moth => count.with_noun("moth", "moths")
    :luna => count.with_noun("luna moth", "luna moths")
    :beetle => count.with_noun("beetle", "beetles")
  }
}

// The last news of a tick takes the place of the rest, but how a job ended is always said.
pub fn news_of(happenings: [Event]) -> Text? {
  latest = try happenings.filter_map(about).last()
  for happening in happenings {
    if happening is not (:reworked(_, _, _) | :cannot_tighten(_) | :job_dropped) { continue }
    if about(happening) is some(words) and words != latest { return "{words} {latest}" }
  }

  latest
}

// With an empty spool, that's all that is said of her last thread. Other news comes before it.
pub fn with_empty_spool(news: Str, happenings: [Event], can_only_undo: Bool) -> Text {
  spool_is_empty = if can_only_undo { undo_or_wait } else { take_up_or_wait }
  if happenings.last() is some(:stuck(_, _) | :missed(_, _)) { return spool_is_empty }
  "{news} {spool_is_empty}"
}

pub fn advice_after(happenings: [Event]) -> Text {
  match happenings.last() {
    some(:stuck(_, true)) =>
      "Pick any ring to cast from, and fill the dotted circles with silk before dusk."
    some(:stuck(_, false)) => "That junction is a place to cast from."
    else => ""
  }
}

fn about(happening: Event) -> Text? {
  match happening {
    :stuck(_, true) => "Stuck fast."
    :stuck(_, false) => "Stuck to the silk."
    :missed(lengths, _) => "Missed. The wind took {lengths.with_noun("length", "lengths")} of silk."
    :torn(_, []) => "A strand snapped."
    :torn(_, _) => "The web tore, and a piece of it fell."
    :reworked(haul, _, _) => about_haul(haul)
    :cannot_tighten(true) => "She can't tighten a span that has a loose end."
    :cannot_tighten(false) => "She can't tighten that span. It has no strand to spare."
    :job_dropped => "The web tore before she got there, and she has dropped the job."
    :undone(_) => "She has put it back."
    :caught(:luna) => "A luna moth is in the web!"
    :caught(:beetle) => "A beetle! Will the silk hold?"
    :broke_free => "The beetle snapped a strand and got away."
    :eaten(:beetle, _) => "The silk held, and the beetle is supper."
    :dusk_fell => "The light is going, and here they come."
    :night_fell => "The clearing is quiet again."
    :caught(:moth) | :eaten(_, _) => none
  }
}

fn about_haul(haul: Haul) -> Text {
  verb = if haul.chore == :take_up { "Took up" } else { "Tightened by" }
  var words = "{verb} {haul.strands.with_noun("strand", "strands")}: "
  words += "{haul.lengths.with_noun("length", "lengths")} back"
  if haul.odd_strands > 0 {
    words += ", and {haul.odd_strands.with_noun("strand", "strands")} over"
  }

  if haul.lost > 0 { words += ". The spool had no room for {haul.lost} more" }
  words + "."
}
